import ./src/gaps { Obstacles }
import ./src/request { PastShift, Span }
import ./src/samples { hours, on, shift_at, worker }

test "an empty request gives an empty roster" {
  roster = build(Request { shifts: [], staff: [] })
  expect roster.assignments == [] and roster.hours == [] and roster.gaps == []
}

test "fixed assignments are kept, and hours are set against each contract" {
  roster = build(Request {
    shifts: [shift_at(9, 17), shift_at(33, 37), shift_at(57, 63)],
    staff: [
      Person { ..worker("Ann"), contracted_minutes: 600 },
      Person { ..worker("Bo"), contracted_minutes: 600 },
    ],
    fixed: [on(2, 0), on(1, 1), on(0, 0)],
  })

  expect roster.assignments == [on(0, 0), on(1, 1), on(2, 0)]
  expect roster.hours == [
    Hours { scheduled_minutes: 840, minutes_under_contract: 0, minutes_over_contract: 240 },
    Hours { scheduled_minutes: 240, minutes_under_contract: 360, minutes_over_contract: 0 },
  ]
}

// Ann can work any one of the first three shifts, and Bo is away on Monday.
fn with_fixed(fixed: [Assignment]) -> Request {
  Request {
    shifts: [
      Shift { ..shift_at(14, 22), people_needed: 2 },
      shift_at(30, 32),
      shift_at(57, 65),
      Shift { ..shift_at(81, 83), skills: ["keys"] },
    ],
    staff: [
      Person { ..worker("Ann"), max_minutes: 15 * 60 },
      Person { ..worker("Bo"), availability: [hours(24, 168)] },
    ],
    fixed,
  }
}

test "a fixed assignment has to name a shift and a person" {
  expect build(with_fixed([on(4, 0)])) fails BadFixedAssignment {
    position: 0,
    fault: :no_such_shift,
    ..,
  }

  expect build(with_fixed([on(0, 2)])) fails BadFixedAssignment {
    position: 0,
    fault: :no_such_person,
    ..,
  }
}

test "a shift can't have more fixed people than it needs" {
  request = with_fixed([on(1, 0), on(1, 1)])
  expect build(request) fails BadFixedAssignment { position: 1, fault: :too_many_people, .. }
}

test "someone who's listed twice on a full shift isn't called one person too many" {
  expect build(with_fixed([on(1, 0), on(1, 0)])) fails BadFixedAssignment {
    position: 1,
    fault: :ruled_out(Obstacles { is_already_on_it: true, .. }),
    explanation: `"30-32" can't be fixed: Ann is already on this shift`,
  }
}

test "a fixed assignment that breaks a rule is refused, with the reason" {
  (second, obstacles) = each(
    (on(0, 0), Obstacles { is_already_on_it: true }),
    (on(0, 1), Obstacles { is_unavailable: true }),
    (on(1, 0), Obstacles { clashing_shifts: [0] }),
    (on(2, 0), Obstacles { minutes_over_max: 60 }),
    (on(3, 0), Obstacles { missing_skills: ["keys"] }),
  )

  _ = build(with_fixed([on(0, 0), second])) catch BadFixedAssignment(e) {
    expect e.position == 1 and e.fault == :ruled_out(obstacles)
    return
  }

  expect false
}

test "the largest numbers that a request can hold don't overflow" {
  limit = 2_147_483_647
  forever = Span { start: -limit, end: limit }
  shift = Shift { name: "", time: forever, people_needed: Int.max_value(), unpopularity: limit }
  past = PastShift { time: Span { start: -limit, end: -limit + 1 }, unpopularity: limit }
  ann = Person {
    name: "Ann",
    availability: [forever],
    contracted_minutes: limit,
    max_minutes: limit,
    rest_minutes: limit,
    history: List.filled(100, past),
  }

  roster = build(Request {
    shifts: [shift, shift, Shift { ..shift, time: Span { start: 1, end: limit } }],
    staff: [ann, ann],
  })

  expect roster.assignments == [on(2, 0), on(2, 1)]
  expect roster.gaps.map(gap => Int.max_value() - gap.open_places) == [0, 0, 2]
}

test "a store's availability can be sent a minute at a time" {
  minutes = List.filled_by(7 * 24 * 60, start => Span { start, end: start + 1 })
  shifts = List.filled_by(160, start => shift_at(start, start + 8))
  staff = List.filled(50, worker("Ann"))
  by_minute = staff.map(person => Person { ..person, availability: minutes })
  expect build(Request { shifts, staff: by_minute }) == build(Request { shifts, staff })
}
