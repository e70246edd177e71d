// A shift that needs nobody, with nobody fixed or published on it, is as if it weren't listed.

import random { Rng }
import /roster
import /src/request { Assignment, Request, Shift, Span }
import ./stores
import ./tiny_stores

// Returns where the assignments are once a shift has been inserted at `at`.
fn moved_up(assignments: [Assignment], at: Size) -> List<Assignment> {
  assignments.map(each => Assignment { ..each, shift: each.shift + Int(each.shift >= at) })
}

fn check_unused_shifts(edit rng: Rng, take request: Request) {
  var expected = roster.build(request).assignments
  for _ in 0..rng.between(1, 20) {
    like = rng.choice(request.shifts) else return
    start = like.time.start + rng.between(-1, 1) * rng.below(like.time.minutes())
    time = Span { start, end: start + like.time.minutes() }
    at = rng.between(0, request.shifts.size)
    request.shifts.insert(at, Shift { ..like, time, people_needed: 0 })
    request.fixed = moved_up(request.fixed, at)
    request.published = moved_up(request.published, at)
    expected = moved_up(expected, at)
  }

  expect roster.build(request).assignments == expected
}

test "shifts that need nobody make no difference to who works what in a tiny store" {
  set_time_limit(120s)
  is_revision = each(false, true)
  for seed in 0..200 {
    var rng = random.new(seed)
    var request = tiny_stores.random_request_or_revision(edit rng, is_revision, 12, 6)

    if rng.chance(0.5) { request = tiny_stores.with_agency_workers(edit rng, request) }
    check_unused_shifts(edit rng, request)
  }
}

test "nor in a tight one of a real size, with or without agency workers, or in its revision" {
  set_time_limit(120s)
  has_agency = each(false, true)
  for seed in 0..8 {
    var rng = random.new(seed)
    var request = if has_agency {
      stores.store_with_agency(seed, 18, 0)
    } else {
      stores.fillable_store(seed, 18, 0)
    }

    check_unused_shifts(edit rng, request)
    request.published = roster.build(request).assignments
    request.staff[0].availability = []
    check_unused_shifts(edit rng, request)
  }
}
