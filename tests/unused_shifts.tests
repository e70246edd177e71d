// A shift that needs nobody, with nobody fixed or published on it, is as if it weren't listed.

import random { Rng }
import /roster
import /src/request { Assignment, Request, Shift, Span }
import /src/samples { on, until, working }
import ./stores
import ./tiny_stores

test "listing a Sunday that needs nobody opens no gap, wherever it's listed" {
  used = [
    until(0, 15),
    until(0, 18),
    until(1, 13, people_needed: 2),
    until(1, 18),
    until(2, 17),
    until(3, 12),
  ]
  sunday: List<Shift> = [until(6, 17, people_needed: 0)]
  (listed_before, listed_after) = each((0, 1), (1, 0), (0, 0))
  built = roster.build(Request {
    shifts: sunday[..listed_before] + used + sunday[..listed_after],
    staff: [working("Ann", 16), working("Bo", 4), working("Cy", 23)],
  })

  expect built.gaps == []
  expect built.assignments.map(each => on(each.shift - listed_before, each.person))
    == [on(0, 2), on(1, 0), on(2, 0), on(2, 1), on(3, 2), on(4, 2), on(5, 0)]
}

// Returns where the assignments are once a shift has been inserted at `at`.
fn moved_up(assignments: [Assignment], at: Size) -> List<Assignment> {
  assignments.map(each => Assignment { ..each, shift: each.shift + Int(each.shift >= at) })
}

fn check_unused_shifts(edit rng: Rng, take request: Request) {
  var expected = roster.build(request).assignments
  for _ in 0..rng.between(1, 20) {
    like = rng.choice(request.shifts) else return
    start = like.time.start + rng.between(-1, 1) * rng.below(like.time.minutes())
    time = Span { start, end: start + like.time.minutes() }
    at = rng.between(0, request.shifts.size)
    request.shifts.insert(at, Shift { ..like, time, people_needed: 0 })
    request.fixed = moved_up(request.fixed, at)
    request.published = moved_up(request.published, at)
    expected = moved_up(expected, at)
  }

  expect roster.build(request).assignments == expected
}

test "shifts that need nobody make no difference to who works what in a tiny store" {
  set_time_limit(120s)
  is_revision = each(false, true)
  for seed in 0..200 {
    var rng = random.new(seed)
    var request = tiny_stores.random_request_or_revision(edit rng, is_revision, 12, 6)

    if rng.chance(0.5) { request = tiny_stores.with_agency_workers(edit rng, request) }
    check_unused_shifts(edit rng, request)
  }
}

test "shifts that need nobody make no difference in a tight store of 18, or in its revision" {
  set_time_limit(120s)
  has_agency = each(false, true)
  for seed in 0..8 {
    var rng = random.new(seed)
    var request = if has_agency {
      stores.store_with_agency(seed, 18, 0)
    } else {
      stores.fillable_store(seed, 18, 0)
    }

    check_unused_shifts(edit rng, request)
    request.published = roster.build(request).assignments
    request.staff[0].availability = []
    check_unused_shifts(edit rng, request)
  }
}
