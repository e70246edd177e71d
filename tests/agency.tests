// Calling in agency workers only as a last resort.

import random { Rng }
import /roster
import /src/changes { DropReason }
import /src/gaps { Obstacles }
import /src/request { PastShift, Person, Request, Shift }
import /src/samples {
  assign, hours, monday, on, on_contract, shift_at, tuesday, until, wednesday, worker, working, zed,
}
import ./model
import ./stores
import ./tiny_stores

const ann = on_contract("Ann", 8)
const bo = on_contract("Bo", 8)
const yan = Person { ..zed, name: "Yan" }

test "the store's own staff go over contract before an agency worker is called in" {
  shifts = [monday, tuesday, wednesday]
  built = roster.build(Request { shifts, staff: [ann, zed] })
  expect built.assignments == [on(0, 0), on(1, 0), on(2, 0)]
  expect built.hours[0].minutes_over_contract == 16 * 60

  unmarked = Person { ..zed, is_agency: false }
  expect assign(shifts, [ann, unmarked]).count(each => each.person == 1) == 1
}

test "an agency worker who's needed gets the shorter shift" {
  part_timer = Person { ..ann, contracted_minutes: 4 * 60, max_minutes: 8 * 60 }
  built = roster.build(Request { shifts: [monday, shift_at(33, 37)], staff: [part_timer, zed] })
  expect built.assignments == [on(0, 0), on(1, 1)]
  expect built.hours[1].scheduled_minutes == 4 * 60
}

test "an agency worker's contract doesn't get them a shift" {
  built = roster.build(Request {
    shifts: [monday],
    staff: [Person { ..ann, contracted_minutes: 0 }, Person { ..zed, contracted_minutes: 8 * 60 }],
  })

  expect built.assignments == [on(0, 0)]
  expect built.hours[1].minutes_under_contract == 8 * 60
}

test "an agency worker who's fixed on one shift gets no other to meet their contract" {
  built = roster.build(Request {
    shifts: [monday, tuesday],
    staff: [worker("Ann"), Person { ..zed, contracted_minutes: 16 * 60 }],
    fixed: [on(0, 1)],
  })

  expect built.assignments == [on(0, 1), on(1, 0)] and built.added == built.assignments
  expect built.hours[0].minutes_over_contract == 8 * 60
  expect built.hours[1].minutes_under_contract == 8 * 60
}

test "no agency worker is called in to share unpopular shifts" {
  last_monday = PastShift { time: hours(-159, -151), unpopularity: 9 }
  unlucky = Person { ..ann, contracted_minutes: 0, history: [last_monday] }
  expect assign([Shift { ..monday, unpopularity: 3 }], [unlucky, zed]) == [on(0, 0)]
}

test "no agency hours are added to spread the open places" {
  // Either the deli or the till will be one short. The till can bear it better, as it needs more
  // people, but Zed then has to work the long shift. Nobody has a contract to meet.
  var request = Request {
    shifts: [
      monday,
      Shift { ..shift_at(9, 13), skills: ["deli"], people_needed: 2 },
      Shift { ..shift_at(9, 13), skills: ["till"], people_needed: 3 },
    ],
    staff: List.filled(2, Person { ..worker("Cy"), skills: ["deli"] })
      + List.filled(2, Person { ..worker("Di"), skills: ["till"] })
      + [Person { ..zed, skills: ["till"] }],
    fixed: [on(1, 0), on(2, 2), on(2, 3)],
  }

  expect roster.build(request).added.filter(each => each.person == 4) == [on(2, 4)]
  request.staff[4].is_agency = false
  expect roster.build(request).added.filter(each => each.person == 4) == [on(0, 4)]
}

test "an agency worker gets a shift that only they have the skill for" {
  built = roster.build(Request {
    shifts: [Shift { ..monday, skills: ["keys"] }, shift_at(9, 13)],
    staff: [ann, Person { ..zed, skills: ["keys"] }],
  })

  expect built.assignments == [on(0, 1), on(1, 0)] and built.gaps == []
}

test "a gap says what ruled each agency worker out" {
  built = roster.build(Request {
    shifts: [Shift { ..monday, people_needed: 3 }],
    staff: [ann, zed, Person { ..yan, availability: [] }],
  })

  expect built.assignments == [on(0, 0), on(0, 1)]
  expect built.gaps.map(gap => gap.open_places) == [1]
  expect built.gaps[0].exclusions.map(exclusion => exclusion.obstacles) == [
    Obstacles { is_already_on_it: true },
    Obstacles { is_already_on_it: true },
    Obstacles { is_unavailable: true },
  ]
}

test "no hours are left open to save agency hours" {
  built = roster.build(Request { shifts: [monday, shift_at(9, 13)], staff: [zed] })
  expect built.assignments == [on(0, 0)]
  expect built.gaps.map(gap => gap.shift) == [1]
}

test "a shift that's lost in a revision goes to the store's own staff" {
  built = roster.build(Request {
    shifts: [monday, tuesday],
    staff: [ann, Person { ..bo, availability: [] }, Person { ..zed, contracted_minutes: 8 * 60 }],
    published: [on(0, 0), on(1, 1)],
  })

  expect built.assignments == [on(0, 0), on(1, 0)] and built.added == [on(1, 0)]
  expect built.dropped.map(each => each.assignment) == [on(1, 1)]
}

test "an agency worker keeps a shift that's fixed or published for them, closed or not" {
  store = Request { shifts: [monday], staff: [ann, zed], cutoff: each(0, 24 * 60) }
  expect roster.build(Request { ..store, fixed: [on(0, 1)] }).assignments == [on(0, 1)]
  expect roster.build(Request { ..store, published: [on(0, 1)] }).assignments == [on(0, 1)]
}

test "if a shift now needs fewer people than were published, it's the agency worker who goes" {
  built = roster.build(Request {
    shifts: [monday],
    staff: [Person { ..zed, contracted_minutes: 8 * 60 }, Person { ..ann, contracted_minutes: 0 }],
    published: [on(0, 0), on(0, 1)],
  })

  expect built.assignments == [on(0, 1)]
  expect built.dropped.map(each => each.reason) == [:shift_is_full]
}

test "an agency worker keeps a published shift, even if own staff have just lost theirs" {
  built = roster.build(Request {
    shifts: [Shift { ..monday, people_needed: 0 }, tuesday],
    staff: [ann, zed],
    published: [on(0, 0), on(1, 1)],
  })

  expect built.assignments == [on(1, 1)] and built.added == []
  expect built.dropped.map(each => (each.assignment, each.reason)) == [(on(0, 0), :shift_is_full)]
}

test "shifts that now need nobody are full, for own staff and agency workers alike" {
  built = roster.build(Request {
    shifts: [monday, tuesday].map(shift => Shift { ..shift, people_needed: 0 }),
    staff: [ann, zed],
    published: [on(0, 0), on(1, 1)],
  })

  expect built.assignments == [] and built.gaps == [] and built.added == []
  expect built.dropped.map(each => (each.assignment, each.reason))
    == [(on(0, 0), :shift_is_full), (on(1, 1), :shift_is_full)]
  expect built.hours[0].minutes_under_contract == 8 * 60
}

test "a revision calls in an agency worker sooner than drop a published assignment" {
  // Ann could take over Bo's office, and leave her till to Cy.
  keyholders = [ann, Person { ..bo, availability: [] }, zed].map(person => Person {
    ..person,
    skills: ["keys"],
  })

  store = Request {
    shifts: [Shift { ..monday, skills: ["keys"] }, monday],
    staff: keyholders + [worker("Cy")],
  }

  expect roster.build(store).assignments == [on(0, 0), on(1, 3)]
  expect roster.build(Request { ..store, published: [on(0, 1), on(1, 0)] }).assignments
    == [on(0, 2), on(1, 0)]
}

fn expect_no_less_cover(request: Request) {
  staff = request.staff.map(person => Person { ..person, is_agency: false })
  unmarked = roster.build(Request { ..request, staff }).assignments
  expect model.shortcomings(request, roster.build(request).assignments)
    <= model.shortcomings(request, unmarked)
}

test "marking people never costs a short-staffed store any cover, in a fresh build or a revision" {
  set_time_limit(120s)
  spare_minutes = each(120, 480)
  for seed in 0..20 {
    var request = stores.short_store_with_agency(seed, 18, spare_minutes)
    expect_no_less_cover(request)

    request.published = roster.build(request).assignments
    request.staff[9].availability = []
    expect_no_less_cover(request)
  }
}

// Till needed two people each day, and was published to Ann and Zed. Now Deli has one of them.
fn till_and_deli(days: Size) -> Request {
  var request = Request {
    shifts: [],
    staff: [
      Person { ..ann, skills: ["till", "deli"], contracted_minutes: 40 * 60 },
      Person { ..bo, skills: ["deli"], contracted_minutes: 0 },
      Person { ..zed, skills: ["till"] },
    ],
  }

  for day in 0..days {
    for skill in ["till", "deli"] {
      request.shifts.push(Shift { ..shift_at(day * 24 + 9, day * 24 + 17), skills: [skill] })
    }

    request.published += [on(2 * day, 0), on(2 * day, 2)]
  }

  request
}

test "Ann keeps her published till from an agency worker, as Bo can simply take the new deli" {
  days = each(5, 1)
  built = roster.build(till_and_deli(days))
  expect built.assignments == List.filled_by(2 * days, shift => on(shift, shift % 2))
  expect built.dropped.map(each => (each.assignment, each.reason))
    == List.filled_by(days, day => (on(2 * day, 2), DropReason.shift_is_full))
}

test "if Bo can't take the new deli, Ann is moved to it, and the agency worker keeps the till" {
  var request = till_and_deli(1)
  request.staff[1].availability = []
  built = roster.build(request)
  expect built.assignments == [on(0, 2), on(1, 0)] and built.gaps == []
  expect built.dropped.map(each => each.assignment) == [on(0, 0)]
}

test "Ann keeps her published till if several new shifts are in the way, by time or by maximum" {
  var request = till_and_deli(1)
  (first, second) = each((hours(9, 13), hours(25, 29)), (hours(33, 37), hours(57, 61)))
  request.shifts[1].time = first
  request.shifts.push(Shift { ..request.shifts[1], time: second })
  request.staff[0].max_minutes = 8 * 60
  request.staff[2].contracted_minutes = 8 * 60
  expect roster.build(request).assignments == [on(0, 0), on(1, 1), on(2, 1)]
}

test "listing an agency worker doesn't make a store pay for one" {
  built = roster.build(Request {
    shifts: [until(0, 13), until(1, 13), until(1, 17), until(3, 13), until(3, 15), until(4, 12)],
    staff: [working("Ann", 12), working("Bo", 4), working("Cy", 13), zed],
  })

  expect built.gaps == []
  expect built.hours.map(worked => worked.scheduled_minutes) == [12 * 60, 4 * 60, 13 * 60, 0]
}

// Lists agency workers anywhere among the staff of a store that has none, and nothing published.
// Returns false if there's nothing to check, because the store has a gap without them.
fn check_nobody_is_called_in(edit rng: Rng, take request: Request, workers: [Person]) -> Bool {
  if roster.build(request).gaps != [] { return false }

  for hired in workers {
    at = rng.between(0, request.staff.size)
    request.staff.insert(at, Person { ..hired, is_agency: true })
    for edit fixed in request.fixed { fixed.person += Int(fixed.person >= at) }
  }

  built = roster.build(request)
  expect built.gaps == [] and model.agency_minutes(request, built.assignments) == 0
  true
}

test "a tight store that's filled without agency workers calls in none when they're listed" {
  set_time_limit(120s)
  var filled_count = 0
  for seed in 0..40 {
    var rng = random.new(seed), request = stores.fillable_store(seed, 18, 0)
    if rng.chance(0.5) {
      request.fixed = rng.sample(roster.build(request).assignments, 3)
    }

    workers = rng.sample(stores.store_with_agency(seed, 18, 480).staff[15..], 3)
    filled_count += Int(check_nobody_is_called_in(edit rng, request, workers))
  }

  expect filled_count >= 25
}

test "a tiny store that's filled without agency workers calls in none when they're listed" {
  set_time_limit(120s)
  var filled_count = 0
  for seed in 0..300 {
    var rng = random.new(seed)
    store = tiny_stores.random_request(edit rng, 12, 6)
    request = tiny_stores.cut_to_fit(store, roster.build(store).assignments)
    workers = tiny_stores.random_request(edit rng, 0, 3).staff
    filled_count += Int(check_nobody_is_called_in(edit rng, request, workers))
  }

  expect filled_count >= 250
}
