// Revising a roster that's been published.

import /roster { Roster }
import /src/changes { DropReason }
import /src/gaps { Obstacles }
import /src/refusals { BadFixedAssignment, BadPublishedAssignment }
import /src/request { Assignment, Person, Request, Shift }
import /src/samples { hours, monday, on, on_contract, shift_at, tuesday, wednesday, worker }

fn away(take staying: Person) -> Person { Person { ..staying, availability: [] } }

fn keyholder(name: Str) -> Person { Person { ..on_contract(name, 8), skills: ["keys"] } }

const unavailable: DropReason = :ruled_out(Obstacles { is_unavailable: true })
const clashes_with_first: DropReason = :ruled_out(Obstacles { clashing_shifts: [0] })

fn drops(built: Roster) -> List<(Assignment, DropReason)> {
  built.dropped.map(each => (each.assignment, each.reason))
}

test "a shift is closed if it starts before the cutoff, but not if it starts at it" {
  request = Request { shifts: [monday, tuesday], staff: [on_contract("Ann", 8)] }
  expect roster.build(Request { ..request, cutoff: 9 * 60 }).assignments == [on(0, 0), on(1, 0)]
  expect roster.build(Request { ..request, cutoff: 9 * 60 + 1 }).assignments == [on(1, 0)]
}

test "a negative cutoff closes just the shifts that start before it" {
  request = Request {
    shifts: [shift_at(-6, -2)],
    staff: [Person { ..worker("Ann"), availability: [hours(-24, 0)] }],
  }

  expect roster.build(Request { ..request, cutoff: -6 * 60 }).assignments == [on(0, 0)]

  [gap] = roster.build(Request { ..request, cutoff: -6 * 60 + 1 }).gaps else panic("it's closed")
  expect gap.exclusions[0].explanation == "Ann can't be added, as the shift is closed"
}

test "a closed shift's gap says so, besides any other obstacles" {
  built = roster.build(Request {
    shifts: [Shift { ..monday, people_needed: 3 }],
    staff: [
      on_contract("Ann", 8),
      on_contract("Bo", 8),
      Person { ..on_contract("Cy", 8), availability: [hours(24, 48)] },
    ],
    fixed: [on(0, 0)],
    cutoff: 24 * 60,
  })

  [gap] = built.gaps else panic("there's one gap")
  expect gap.open_places == 2
  expect gap.exclusions.map(exclusion => exclusion.obstacles) == [
    Obstacles { is_already_on_it: true },
    Obstacles { is_closed: true },
    Obstacles { is_closed: true, is_unavailable: true },
  ]

  expect gap.exclusions[2].explanation
    == "Cy can't be added, as the shift is closed; is unavailable for some or all of it"
}

test "a closed shift keeps its published people, and gets nobody else" {
  built = roster.build(Request {
    shifts: [Shift { ..monday, people_needed: 2 }],
    staff: [on_contract("Ann", 8), on_contract("Bo", 8)],
    published: [on(0, 0)],
    cutoff: 24 * 60,
  })

  expect built.assignments == [on(0, 0)]
  expect built.gaps.map(gap => gap.open_places) == [1]
  expect built.gaps[0].exclusions.map(exclusion => exclusion.obstacles)
    == [Obstacles { is_already_on_it: true }, Obstacles { is_closed: true }]
}

test "someone can be fixed on a closed shift, and is added unless they were published there" {
  built = roster.build(Request {
    shifts: [Shift { ..monday, people_needed: 2 }],
    staff: [on_contract("Ann", 8), on_contract("Bo", 8)],
    fixed: [on(0, 1), on(0, 0)],
    published: [on(0, 0)],
    cutoff: 24 * 60,
  })

  expect built.gaps == [] and built.added == [on(0, 1)] and built.dropped == []
}

test "nobody leaves a closed shift, even to cover an empty one" {
  built = roster.build(Request {
    shifts: [Shift { ..monday, people_needed: 2 }, tuesday],
    staff: List.filled(2, Person { ..on_contract("Ann", 8), max_minutes: 8 * 60 }),
    published: [on(0, 0), on(0, 1)],
    cutoff: 24 * 60,
  })

  expect built.assignments == [on(0, 0), on(0, 1)]
}

// Bo is fixed on Monday, which needs one person.
fn overbooked() -> Request {
  Request {
    shifts: [monday],
    staff: [on_contract("Ann", 8), on_contract("Bo", 8)],
    fixed: [on(0, 1)],
    published: [on(0, 0), on(0, 0)],
  }
}

test "someone whose place has been fixed for another is dropped once, as the shift is full" {
  built = roster.build(overbooked())
  expect built.added == [on(0, 1)] and drops(built) == [(on(0, 0), :shift_is_full)]
  expect built.dropped[0].explanation
    == "Ann isn't needed, as the shift is full of fixed or published people"
}

test "a closed shift can't have more people than it needs" {
  expect roster.build(Request { ..overbooked(), cutoff: 24 * 60 }) fails BadPublishedAssignment {
    position: 0,
    fault: :too_many_people,
    ..,
  }
}

test "a published assignment has to name a shift and a person, even with no cutoff" {
  expect roster.build(Request {
    ..overbooked(),
    published: [on(0, 0), on(0, 9)],
  }) fails BadPublishedAssignment { position: 1, fault: :no_such_person, .. }

  expect roster.build(Request {
    ..overbooked(),
    published: [on(0, 0), on(1, 0)],
  }) fails BadPublishedAssignment { position: 1, fault: :no_such_shift, .. }
}

test "the fixed assignments are judged before the published ones" {
  request = Request { ..overbooked(), fixed: [on(0, 1), on(0, 0)], published: [on(9, 9)] }
  expect roster.build(request) fails BadFixedAssignment { position: 1, .. }
}

test "a published shift that's now over the maximum is dropped, or refused if it's closed" {
  request = Request {
    shifts: [Shift { ..monday, name: "Mon" }],
    staff: [Person { ..worker("Ann"), max_minutes: 4 * 60 }, worker("Bo")],
    published: [on(0, 0)],
  }

  built = roster.build(request)
  expect built.added == [on(0, 1)]
  expect built.dropped.map(each => (each.assignment, each.explanation))
    == [(on(0, 0), "Ann would be 4h over the maximum of 4h")]

  expect roster.build(Request { ..request, cutoff: 24 * 60 }) fails BadPublishedAssignment {
    position: 0,
    explanation: `"Mon" can't be fixed: Ann would be 4h over the maximum of 4h`,
    ..,
  }
}

// Ann has too little rest between her two shifts, and the first is closed.
fn late_then_early() -> Request {
  Request {
    shifts: [
      Shift { ..shift_at(14, 22), name: "Late" },
      Shift { ..shift_at(30, 38), name: "Early" },
    ],
    staff: [on_contract("Ann", 8), on_contract("Bo", 8)],
    published: [on(0, 0), on(1, 0)],
    cutoff: 23 * 60,
  }
}

test "a closed shift that clashes with a fixed one is refused, but not for being closed" {
  _ = roster.build(Request {
    ..late_then_early(),
    fixed: [on(1, 0)],
  }) catch BadPublishedAssignment(e) {
    expect e.position == 0 and e.fault == :ruled_out(Obstacles { clashing_shifts: [1] })
    return
  }

  expect false
}

test "if Late is closed and clashes with Early, someone else gets Early" {
  built = roster.build(late_then_early())
  expect built.assignments == [on(0, 0), on(1, 1)]
  expect built.added == [on(1, 1)] and drops(built) == [(on(1, 0), clashes_with_first)]
}

test "nobody loses a published shift just to meet a contract" {
  published = [on(0, 0), on(1, 0), on(2, 0)]
  built = roster.build(Request {
    shifts: [monday, tuesday, wednesday],
    staff: [on_contract("Ann", 8), on_contract("Bo", 8)],
    published,
  })

  expect built.assignments == published and built.hours[1].minutes_under_contract == 8 * 60
  expect built.added == [] and built.dropped == []
}

test "a colleague takes a sick person's shift, and nobody else moves" {
  bo = Person { ..on_contract("Bo", 8), availability: [hours(0, 24), hours(48, 168)] }
  built = roster.build(Request {
    shifts: [monday, tuesday, wednesday],
    staff: [on_contract("Ann", 8), bo, on_contract("Cy", 8), on_contract("Di", 8)],
    published: [on(0, 0), on(1, 1), on(2, 2)],
  })

  expect built.assignments == [on(0, 0), on(1, 3), on(2, 2)]
  expect built.added == [on(1, 3)] and drops(built) == [(on(1, 1), unavailable)]
}

test "someone is moved if that fills a gap" {
  built = roster.build(Request {
    shifts: [
      Shift { ..monday, name: "Office", skills: ["keys"] },
      Shift { ..monday, name: "Till" },
    ],
    staff: [away(keyholder("Ann")), keyholder("Bo"), on_contract("Cy", 8)],
    published: [on(0, 0), on(1, 1)],
  })

  expect built.assignments == [on(0, 1), on(1, 2)] and built.gaps == []
  expect built.added == built.assignments
  expect drops(built) == [(on(0, 0), unavailable), (on(1, 1), clashes_with_first)]
  expect built.dropped[1].explanation == `Bo is working "Office", which overlaps it`
}

test "nobody is moved just to leave fewer open hours" {
  built = roster.build(Request {
    shifts: [shift_at(9, 13), monday],
    staff: [on_contract("Ann", 8), away(on_contract("Bo", 8))],
    published: [on(0, 0), on(1, 1)],
  })

  expect built.assignments == [on(0, 0)] and built.gaps.map(gap => gap.shift) == [1]
  expect built.added == [] and drops(built) == [(on(1, 1), unavailable)]
}

// Only Ann could take Bo's Wednesday, and she'd have to give up Monday.
fn keys_on_wednesday(cutoff: Int) -> Request {
  Request {
    shifts: [monday, Shift { ..wednesday, skills: ["keys"] }],
    staff: [
      Person { ..keyholder("Ann"), max_minutes: 8 * 60 },
      away(keyholder("Bo")),
      on_contract("Cy", 8),
    ],
    published: [on(0, 0), on(1, 1)],
    cutoff,
  }
}

test "a shift that starts at the cutoff can be given up to fill a gap" {
  built = roster.build(keys_on_wednesday(9 * 60))
  expect built.assignments == [on(0, 2), on(1, 0)]
  expect drops(built)
    == [(on(0, 0), :ruled_out(Obstacles { minutes_over_max: 8 * 60 })), (on(1, 1), unavailable)]
}

test "a shift that starts a minute before the cutoff can't be given up to fill a gap" {
  built = roster.build(keys_on_wednesday(9 * 60 + 1))
  expect built.assignments == [on(0, 0)] and built.gaps.map(gap => gap.shift) == [1]
  expect drops(built) == [(on(1, 1), unavailable)]
  expect built.gaps[0].exclusions.map(exclusion => exclusion.obstacles) == [
    Obstacles { minutes_over_max: 8 * 60 },
    Obstacles { is_unavailable: true },
    Obstacles { missing_skills: ["keys"] },
  ]
}
