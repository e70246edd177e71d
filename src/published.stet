// Puts people back on the shifts that were published for them.

import ./draft { Draft, is_progress }

// Restores each published assignment whose person is free for it, unless its shift is full of fixed
// or published people. Returns whether it restored any.
pub fn restore_all(edit draft: Draft) -> Bool {
  claim is_progress(old draft, draft, result)

  var has_restored = false
  for each in draft.schedule.dropped() {
    if restore(edit draft, each.person, each.shift) { has_restored = true }
  }

  has_restored
}

fn restore(edit draft: Draft, person: Size, shift: Size) -> Bool {
  proved require draft.schedule.has_pair(person, shift), draft.schedule.booked[shift][person]
  claim is_progress(old draft, draft, result)

  if not draft.schedule.is_free_for(person, shift) { return false }

  if draft.schedule.open_places(shift) == 0 {
    stand_in = draft.movable[shift].first_where(other => not draft.schedule.booked[shift][other])
      else return false
    if not draft.remove(stand_in, shift) { panic("a movable person can be removed") }
  }

  if not draft.add(person, shift) { panic("they're free, and the shift has a place") }
  true
}
