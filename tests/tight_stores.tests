// Stores that can be filled, but whose people's maximums add up to just the hours of their shifts.

import /roster
import /src/request { Person, Request, Shift }
import /src/samples { hours, on, shift_at, worker }

// Returns a shift from 9:00 to the hour `end`. Monday is day 0.
fn until(day: Int, end: Int, people_needed: Int = 1) -> Shift {
  Shift { ..shift_at(day * 24 + 9, day * 24 + end), people_needed }
}

// Returns someone whose contract and maximum are the same.
fn working(name: Str, weekly_hours: Int) -> Person {
  Person { ..worker(name), contracted_minutes: weekly_hours * 60, max_minutes: weekly_hours * 60 }
}

test "being short of a baker opens no place on Tuesday" {
  built = roster.build(Request {
    shifts: [
      until(1, 12, people_needed: 2),
      until(1, 16),
      until(2, 12),
      until(2, 17),
      until(3, 13),
      until(3, 15),
      Shift { ..until(6, 13, people_needed: 2), skills: ["bake"] },
    ],
    staff: [
      working("Ann", 3),
      working("Bo", 19),
      working("Cy", 12),
      Person { ..working("Ed", 4), skills: ["bake"], availability: [hours(144, 168)] },
    ],
  })

  expect built.gaps.map(gap => (gap.shift, gap.open_places)) == [(6, 1)]
  expect built.assignments
    == [on(0, 0), on(0, 2), on(1, 1), on(2, 2), on(3, 1), on(4, 1), on(5, 2), on(6, 3)]
}
