// Revising a roster that's been published.

import /roster
import /src/gaps { Obstacles }
import /src/request { Person, Request, Shift }
import /src/samples { hours, on, shift_at, worker }

fn person(name: Str) -> Person { Person { ..worker(name), contracted_minutes: 8 * 60 } }

const monday = Shift { ..shift_at(9, 17), name: "Monday" }
const tuesday = Shift { ..shift_at(33, 41), name: "Tuesday" }

test "a shift is closed if it starts before the cutoff, but not if it starts at it" {
  request = Request { shifts: [monday, tuesday], staff: [person("Ann")] }
  expect roster.build(Request { ..request, cutoff: 9 * 60 }).assignments == [on(0, 0), on(1, 0)]
  expect roster.build(Request { ..request, cutoff: 9 * 60 + 1 }).assignments == [on(1, 0)]
}

test "a closed shift's gap says so, besides any other obstacles" {
  built = roster.build(Request {
    shifts: [Shift { ..monday, people_needed: 3 }],
    staff: [person("Ann"), person("Bo"), Person { ..person("Cy"), availability: [hours(24, 48)] }],
    fixed: [on(0, 0)],
    cutoff: 24 * 60,
  })

  [gap] = built.gaps else panic("there's one gap")
  expect gap.open_places == 2
  expect gap.exclusions.map(exclusion => exclusion.obstacles) == [
    Obstacles { is_already_on_it: true },
    Obstacles { is_closed: true },
    Obstacles { is_closed: true, is_unavailable: true },
  ]

  expect gap.exclusions[2].explanation
    == "Cy can't be added, as the shift is closed; is unavailable for some or all of it"
}
