// A detour is a run of steps that are judged together, and taken back unless they pay. It mends one
// thing in a roster that should otherwise stay as it is.

import random { Rng }
import ./chains { Goal, force, pick_shift, with_most_room }
import ./draft { Draft }
import ./request { Assignment }

// Spends `steps` on detours that begin by forcing someone into a gap.
pub fn fill_gaps(edit draft: Draft, edit rng: Rng, length: Size, steps: Int) {
  proved require draft.used_shifts.size > 0, length > 0

  // These matter most, and chance would seldom pick them in a store that has many gaps.
  empty_shifts = draft.gaps_in_reach.filter(shift => draft.schedule.staffed[shift] == 0)

  var left = steps
  while left > 0 {
    decreases left

    var shift = rng.choice(draft.gaps_in_reach) else return
    if rng.chance(0.5) and rng.choice(empty_shifts) is some(empty) {
      if draft.schedule.staffed[empty] == 0 { shift = empty }
    }

    person = rng.choice(draft.candidates[shift]) else return
    left -= detour(edit draft, edit rng, Assignment { shift, person }, length)
  }
}

// Spends `steps` on detours that begin by forcing someone back onto a published shift.
pub fn win_back_drops(edit draft: Draft, edit rng: Rng, length: Size, steps: Int) {
  proved require draft.used_shifts.size > 0, length > 0

  dropped =
    draft.schedule.dropped().filter(each => draft.schedule.eligible[each.person][each.shift])
  var left = steps
  while left > 0 {
    decreases left

    first = rng.choice(dropped) else return
    left -= detour(edit draft, edit rng, first, length)
  }
}

// Forces the first assignment, and goes on until cover has improved or fewer published assignments
// are dropped. After `length` steps it gives up, and takes back any loss. Returns the steps taken.
fn detour(edit draft: Draft, edit rng: Rng, first: Assignment, length: Size) -> Size {
  proved require first.shift < draft.candidates.size,
    draft.candidates[first.shift].has(first.person)
  proved require draft.used_shifts.size > 0, length > 0
  claim result > 0

  draft.keep()
  if not force(edit draft, edit rng, first.person, first.shift) {
    draft.undo()
    return 1
  }

  for taken in 1..length {
    if Goal.cover.part_of(draft.cost_of_changes).is_gain() { return taken }
    pass_gap_on(edit draft, edit rng)
  }

  if Goal.cover.part_of(draft.cost_of_changes).is_loss() { draft.undo() }
  length
}

// Takes one step of a detour, usually into the gap that it last left. The step may drop anything,
// and may leave one more shift empty than the detour found, but it mustn't add to the open places.
fn pass_gap_on(edit draft: Draft, edit rng: Rng) {
  proved require draft.used_shifts.size > 0

  shift = if rng.chance(0.8) and newest_gap(draft) is some(gap) {
    gap
  } else {
    pick_shift(draft, edit rng, gap_chance: 0.5)
  }

  var person = rng.choice(draft.candidates[shift]) else return
  if rng.chance(0.5) { person = with_most_room(draft, shift, person) }

  count = draft.changes.size
  before = draft.cost_of_changes
  if not force(edit draft, edit rng, person, shift)
      or draft.cost_of_changes.open_places > before.open_places
      or draft.cost_of_changes.empty_shifts > max(before.empty_shifts, 1) {
    draft.undo_to(count)
  }
}

// Returns the last shift that someone left, of those that could still get more people.
fn newest_gap(draft: Draft) -> Size? {
  claim if result is some(shift) { shift < draft.candidates.size }

  for change in reverse draft.changes {
    :removed(left) = change else continue
    if draft.schedule.staffed[left.shift] < draft.most_staffed[left.shift] { return left.shift }
  }

  none
}
