// Looks for a good roster.

import ./draft { Draft }
import ./schedule { Schedule }

// Fills the schedule's open places, as well as it can.
pub fn complete(take schedule: Schedule) -> Schedule {
  var draft = Draft(schedule)
  for shift in scarcest_first(draft) { _ = draft.fill(shift) }
  draft.schedule
}

// Orders the shifts so that those with the fewest people to spare get the first pick.
fn scarcest_first(draft: Draft) -> List<Size> {
  var shifts: List<Size> = List.filled_by(draft.candidates.size, shift => shift)
  shifts.sort_by(shift => draft.candidates[shift].size - draft.schedule.open_places(shift))
  shifts
}
