import random
import /tests/model
import /tests/tiny_stores
import ./request { PastShift, Person, Request, Shift }
import ./samples { assign, hours, on, on_contract, shift_at, worker }

test "a shift gets as many people as it needs, counting the fixed ones" {
  shifts = [
    Shift { ..shift_at(9, 17), people_needed: 2 },
    Shift { ..shift_at(33, 41), people_needed: 0 },
  ]
  staff = [worker("Ann"), worker("Bo"), worker("Cy")]
  expect assign(shifts, staff, [on(0, 2)]) == [on(0, 0), on(0, 2)]
}

test "the only keyholder is saved for the shift that needs keys" {
  shifts = [shift_at(9, 17), Shift { ..shift_at(9, 17), skills: ["keys"] }]
  staff = [Person { ..on_contract("Ann", 40), skills: ["keys"] }, worker("Bo")]
  expect assign(shifts, staff) == [on(0, 1), on(1, 0)]
}

test "someone can work exactly their maximum, and no more" {
  shifts = [shift_at(9, 17), shift_at(33, 41)]
  expect assign(shifts, [Person { ..worker("Ann"), max_minutes: 960 }]).size == 2
  expect assign(shifts, [Person { ..on_contract("Ann", 40), max_minutes: 959 }]).size == 1
}

test "contracted hours are met before anyone works extra" {
  shifts = [shift_at(9, 17), shift_at(33, 41)]
  expect assign(shifts, [worker("Ann"), on_contract("Bo", 16)]) == [on(0, 1), on(1, 1)]
}

test "an unpopular shift goes to whoever has had the fewest lately" {
  ann = Person { ..worker("Ann"), history: [PastShift { time: hours(-34, -26), unpopularity: 1 }] }
  expect assign([Shift { ..shift_at(134, 142), unpopularity: 1 }], [ann, worker("Bo")])
    == [on(0, 1)]
}

test "unpopular shifts are traded until they're even, counting the history" {
  var shifts = List<Shift>()
  for day in 0..6 {
    shifts.push(Shift { ..shift_at(day * 24 + 9, day * 24 + 17), unpopularity: Int(day >= 2) })
  }

  bo = Person {
    ..on_contract("Bo", 24),
    history: [PastShift { time: hours(-34, -26), unpopularity: 2 }],
  }

  assignments = assign(shifts, [on_contract("Ann", 24), bo])
  expect assignments.count(each => each.person == 0 and each.shift >= 2) == 3
  expect assignments.count(each => each.person == 1) == 3
}

test "a fixed assignment stays, even when moving it would fill a gap" {
  shifts = [shift_at(9, 17), Shift { ..shift_at(9, 17), skills: ["keys"] }]
  staff = [Person { ..worker("Ann"), skills: ["keys"] }, on_contract("Bo", 8)]
  expect assign(shifts, staff, [on(0, 0)]) == [on(0, 0)]
}

test "if only one of two shifts can be covered, it's the longer" {
  expect assign([shift_at(9, 13), shift_at(9, 17)], [worker("Ann")]) == [on(1, 0)]
}

test "a chain of moves fills a gap that no single swap could" {
  // The first pass gives the stock, deli and till to Cy, Bo and Ann, and leaves nobody for keys.
  skills = ["keys", "till", "deli", "stock"]
  shifts = skills.map(skill => Shift { ..shift_at(9, 17), skills: [skill] })
  staff = [
    Person { ..on_contract("Ann", 8), skills: ["keys", "till"] },
    Person { ..on_contract("Bo", 16), skills: ["till", "deli"] },
    Person { ..on_contract("Cy", 24), skills: ["deli", "stock"] },
    Person { ..worker("Di"), skills: ["stock"] },
    Person { ..worker("Ed"), skills: ["keys"], max_minutes: 0 },
  ]

  expect assign(shifts.reversed(), staff) == [on(0, 3), on(1, 2), on(2, 1), on(3, 0)]
}

test "the one bad shift goes round the team, when each week becomes the next one's history" {
  shifts = [shift_at(9, 17), shift_at(33, 41), Shift { ..shift_at(134, 142), unpopularity: 1 }]
  var staff = [on_contract("Ann", 8), on_contract("Bo", 8), on_contract("Cy", 8)]
  var unlucky = List<Size>()
  for _ in 0..6 {
    person = assign(shifts, staff)[2].person
    unlucky.push(person)
    staff[person].history.push(PastShift { time: hours(-34, -26), unpopularity: 1 })
  }

  expect unlucky[..3].sorted() == [0, 1, 2] and unlucky[3..].sorted() == [0, 1, 2]
}

test "a new starter gets the unpopular shifts, unless an old shift gives them the average points" {
  shifts =
    List.filled_by(6, day => Shift { ..shift_at(day * 24 + 9, day * 24 + 17), unpopularity: 1 })
  with_points = [7, 8, 9].map(points => Person {
    ..worker("Ann"),
    history: [PastShift { time: hours(-500, -492), unpopularity: points }],
  })

  // Five shifts are as many as anyone's maximum allows.
  (new_starter, share) = each((worker("Bo"), 5), (with_points[1], 2))
  assignments = assign(shifts, [with_points[0], with_points[2], new_starter])
  expect assignments.count(each => each.person == 2) == share
}

// In a small store, the chains leave nothing for the swaps to do, so this goes without them.
test "swaps alone reach a roster that no single swap would improve" {
  is_revision = each(false, true)
  has_agency_workers = each(false, true)
  for seed in 0..300 {
    var rng = random.new(seed)
    var request = tiny_stores.random_request_or_revision(edit rng, is_revision, 10, 6)
    request.cutoff = none
    if has_agency_workers { request = tiny_stores.with_agency_workers(edit rng, request) }

    var schedule = Schedule(request)
    for fixed in request.fixed { expect schedule.add_immovable(fixed.person, fixed.shift) }

    var draft = Draft(schedule)
    settle(edit draft)
    expect model.better_neighbor(request, draft.schedule.assignments()) is none
  }
}
