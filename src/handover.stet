// The commonest revision, in which one published assignment has to go and a colleague takes it.
// Which one goes decides whether anyone can take it, so this tries them all.

import ./draft { Draft }
import ./published
import ./request { Assignment }
import ./schedule { Schedule, are_requested }

// Returns the best roster that drops at most one published assignment, adds people only to its
// shift, and fills all that could be filled. If there is one, no search could do better.
pub fn find(schedule: Schedule) -> Draft? {
  proved require schedule.is_all_fixed(), are_requested(schedule.request, schedule.fixed)

  if schedule.request.published.is_empty() { return none }

  var draft = Draft(schedule)
  _ = published.restore_all(edit draft)
  left_out = draft.schedule.dropped()
  if not left_out.is_empty() { return best_drop(draft, left_out) }

  if draft.open_shifts.is_empty() { draft } else { none }
}

// The draft has all of the fixed and published assignments, apart from those in `left_out`.
fn best_drop(take draft: Draft, left_out: [Assignment]) -> Draft? {
  var best: Draft? = none
  kept = draft.schedule.assignments()
  bookings = kept + left_out
  for lost in bookings {
    draft.keep()
    if drop_only(edit draft, lost, left_out) {
      if best is not some(other) or draft.cost_of_changes < other.cost_of_changes {
        best = copy draft
      }
    }

    draft.undo()
  }

  best
}

// Gives up `lost`, puts back the rest of those that were left out, and fills the place. Returns
// whether they all fit, and no gap is left that could be filled.
fn drop_only(edit draft: Draft, lost: Assignment, left_out: [Assignment]) -> Bool {
  _ = draft.remove(lost.person, lost.shift)
  for each in left_out {
    if each != lost and not draft.add(each.person, each.shift) { return false }
  }

  _ = draft.fill(lost.shift)
  draft.open_shifts.is_empty()
}
