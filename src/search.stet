// Looks for a good roster.

import ./chains
import ./draft { Draft }
import ./schedule { Schedule }
import ./swaps

// Fills the schedule's open places, as well as it can.
pub fn complete(take schedule: Schedule) -> Schedule {
  var draft = Draft(schedule)
  for shift in scarcest_first(draft) { _ = draft.fill(shift) }
  chains.improve(edit draft)
  settle(edit draft)
  draft.schedule
}

// Makes swaps until none helps and nobody can be added. A swap can free someone for an open place,
// so filling comes last. This ends because each change is a gain.
fn settle(edit draft: Draft) {
  loop {
    has_swapped = swaps.make_all(edit draft)
    has_filled = fill_all(edit draft)
    if not has_swapped and not has_filled { return }
  }
}

// Returns whether it added anyone.
fn fill_all(edit draft: Draft) -> Bool {
  var has_added = false
  for shift in 0..draft.candidates.size {
    if draft.fill(shift) { has_added = true }
  }

  has_added
}

// Orders the shifts so that those with the fewest people to spare get the first pick.
fn scarcest_first(draft: Draft) -> List<Size> {
  var shifts: List<Size> = List.filled_by(draft.candidates.size, shift => shift)
  shifts.sort_by(shift => draft.candidates[shift].size - draft.schedule.open_places(shift))
  shifts
}
