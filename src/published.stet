// Puts people back on the shifts that were published for them.

part published_proofs

import ./draft { Draft, is_progress }
import ./promises
import ./request { Assignment, Request }
import ./schedule { Schedule, adding, is_free, leaving, reordering, shortening }

// Restores each published assignment whose person is free for it, unless its shift is full of fixed
// or published people. Returns whether it restored any.
pub fn restore_all(edit draft: Draft) -> Bool {
  spec before = (old draft).schedule

  claim is_progress(old draft, draft, result)
  claim draft.badness().new_work <= (old draft).badness().new_work
  claim result
    or (identical(draft.schedule, before) and nobody_is_displaced(before.request, before.listed))

  var has_restored = false
  dropped = draft.schedule.dropped()
  for at, each in dropped {
    invariant has_restored or identical(draft.schedule, before)
    invariant has_restored
      or every tried in dropped[..at] { not is_displaced(before.request, before.listed, tried) }

    if restore(edit draft, each.person, each.shift) { has_restored = true }
  }

  has_restored
}

fn restore(edit draft: Draft, person: Size, shift: Size) -> Bool {
  proved require draft.schedule.has_pair(person, shift), draft.schedule.booked[shift][person]
  spec before = (old draft).schedule

  claim is_progress(old draft, draft, result)
  claim draft.badness().new_work <= (old draft).badness().new_work
  claim result or identical(draft.schedule, before)
  claim result or not is_displaced(before.request, before.listed, Assignment { shift, person })

  if not draft.schedule.is_free_for(person, shift) { return false }

  proof adding(before.request, before.listed, Assignment { shift, person })
  if draft.schedule.open_places(shift) == 0 {
    stand_in = draft.movable[shift].first_where(other => not draft.schedule.booked[shift][other])
      else return false
    if not draft.remove(stand_in, shift) { panic("a movable person can be removed") }
    proof making_way(
      before,
      draft.schedule,
      Assignment { shift, person },
      Assignment { shift, person: stand_in },
    )
  }

  if not draft.add(person, shift) { panic("they're free, and the shift has a place") }
  true
}
