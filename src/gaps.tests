import /roster
import ./request { PastShift, Person, Shift }
import ./samples { hours, on, shift_at, worker }

test "a gap says what ruled each person out" {
  keyholder = Person { ..worker(""), skills: ["keys"] }
  request = Request {
    shifts: [
      Shift { ..shift_at(6, 14), skills: ["keys"], people_needed: 3 },
      Shift { ..shift_at(13, 17), name: "Delivery" },
      Shift { ..shift_at(22, 30), name: "Night" },
    ],
    staff: [
      Person { ..keyholder, name: "Ann" },
      worker("Bo"),
      Person { ..keyholder, name: "Cy", availability: [hours(7, 168)] },
      Person { ..keyholder, name: "Di", max_minutes: 390 },
      Person { ..keyholder, name: "Ed" },
      Person { ..keyholder, name: "Flo" },
      Person { ..keyholder, name: "Gus", history: [PastShift { time: hours(-10, -2) }] },
    ],
    fixed: [on(1, 4), on(2, 5)],
  }

  [gap] = roster.build(request).gaps else panic("there's one gap")
  expect gap.shift == 0 and gap.open_places == 2
  expect gap.exclusions.map(exclusion => exclusion.explanation) == [
    "Ann is already on this shift",
    `Bo lacks the skill "keys"`,
    "Cy is unavailable for some or all of it",
    "Di would be 1h 30m over the maximum of 6h 30m",
    `Ed is working "Delivery", which overlaps it`,
    `Flo would get 8h of the required 11h rest before "Night"`,
    "Gus would get 8h of the required 11h rest after a shift in another roster",
  ]
}

test "every obstacle is named, and not just the first" {
  ann = Person {
    ..worker("Ann"),
    availability: [hours(17, 20)],
    max_minutes: 645,
    history: [PastShift { time: hours(-40, -30) }, PastShift { time: hours(-4, 0) }],
  }

  shifts = [Shift { ..shift_at(9, 17), skills: ["keys", "till"] }, shift_at(17, 20)]
  exclusion = roster.build(Request { shifts, staff: [ann] }).gaps[0].exclusions[0]
  expect exclusion.obstacles == Obstacles {
    missing_skills: ["keys", "till"],
    is_unavailable: true,
    minutes_over_max: 15,
    clashing_shifts: [1],
    clashing_history: [1],
  }

  expect exclusion.explanation.split_text("; ").list() == [
    `Ann lacks the skill "keys"`,
    `lacks the skill "till"`,
    "is unavailable for some or all of it",
    "would be 15m over the maximum of 10h 45m",
    `would get 0h of the required 11h rest before "17-20"`,
    "would get 9h of the required 11h rest after a shift in another roster",
  ]
}

test "with no staff, every shift that needs anyone is a gap" {
  shifts = [Shift { ..shift_at(9, 17), people_needed: 0 }, shift_at(9, 17)]
  expect roster.build(Request { shifts, staff: [] }).gaps
    == [Gap { shift: 1, open_places: 1, exclusions: [] }]
}
