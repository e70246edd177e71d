// Which hours count toward a person's maximum and their contract.

import /roster { Roster }
import /src/request { PastShift, Person, Request }
import /src/samples { hours, monday, on, on_contract, shift_at, wednesday, worker }

// Returns each gap's shift, and what it says about each person.
fn explained_gaps(built: Roster) -> List<(Size, List<Text>)> {
  built.gaps.map(gap => (gap.shift, gap.exclusions.map(exclusion => exclusion.explanation)))
}

test "all of a shift counts toward the maximum, even if it runs past the end of the week" {
  var request = Request {
    shifts: [shift_at(166, 174)],
    staff: [Person { ..worker("Ann"), availability: [hours(0, 174)], max_minutes: 8 * 60 }],
  }

  built = roster.build(request)
  expect built.assignments == [on(0, 0)] and built.hours[0].scheduled_minutes == 8 * 60

  request.staff[0].max_minutes = 7 * 60
  expect explained_gaps(roster.build(request)) == [(0, ["Ann would be 1h over the maximum of 7h"])]
}

test "a maximum wins over a higher contract, and the rest shows as hours under contract" {
  built = roster.build(Request {
    shifts: [monday, shift_at(33, 37)],
    staff: [on_contract("Ann", 16, max_hours: 8)],
  })

  expect built.assignments == [on(0, 0)] and built.hours[0].minutes_under_contract == 8 * 60
  expect explained_gaps(built) == [(1, ["Ann would be 4h over the maximum of 8h"])]
}

test "a history doesn't count toward the maximum, even if it's in this week" {
  history = [PastShift { time: hours(9, 17) }, PastShift { time: hours(33, 41) }]
  built = roster.build(Request {
    shifts: [wednesday],
    staff: [Person { ..worker("Ann"), max_minutes: 8 * 60, history }],
  })

  expect built.assignments == [on(0, 0)] and built.hours[0].scheduled_minutes == 8 * 60
}
