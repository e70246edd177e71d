// The swaps that a manager would think of: giving a shift to someone else, trading two shifts, and
// leaving one shift for another that's open.

import ./draft { Draft }

// Makes one swap for each assignment that has a good one. Returns whether it made any.
pub fn make_all(edit draft: Draft) -> Bool {
  var has_swapped = false
  for shift in 0..draft.movable.size {
    for person in copy draft.movable[shift] {
      if swap_with_colleague(edit draft, person, shift)
          or leave_for_open_shift(edit draft, person, shift) {
        has_swapped = true
      }
    }
  }

  has_swapped
}

fn swap_with_colleague(edit draft: Draft, person: Size, shift: Size) -> Bool {
  proved require draft.schedule.has_pair(person, shift)

  for at in 0..draft.candidates[shift].size {
    colleague = draft.candidates[shift][at]
    if colleague == person { continue }
    if hand_over(edit draft, person, shift, colleague) { return true }

    // A trade that's undone reorders the colleague's week, so this goes through a copy.
    for other in copy draft.schedule.weeks[colleague] {
      if trade(edit draft, person, shift, colleague, other) { return true }
    }
  }

  false
}

fn hand_over(edit draft: Draft, person: Size, shift: Size, colleague: Size) -> Bool {
  proved require draft.schedule.has_pair(person, shift)
  proved require draft.schedule.has_pair(colleague, shift)

  load = draft.shift_load(shift)
  price = draft.cost_of(person, load.negated()).plus(draft.cost_of(colleague, load))
  price.is_gain()
    and all_or_nothing(
      edit draft,
      (edit trial) => trial.remove(person, shift) and trial.add(colleague, shift),
    )
}

fn trade(edit draft: Draft, person: Size, shift: Size, colleague: Size, other: Size) -> Bool {
  proved require draft.schedule.has_pair(person, shift)
  proved require draft.schedule.has_pair(colleague, other)

  if not draft.schedule.eligible[person][other] { return false }

  change = draft.shift_load(other).plus(draft.shift_load(shift).negated())
  price = draft.cost_of(person, change).plus(draft.cost_of(colleague, change.negated()))
  price.is_gain() and all_or_nothing(edit draft, (edit trial) => {
    trial.remove(person, shift)
      and trial.remove(colleague, other)
      and trial.add(person, other)
      and trial.add(colleague, shift)
  })
}

fn leave_for_open_shift(edit draft: Draft, person: Size, shift: Size) -> Bool {
  proved require draft.schedule.has_pair(person, shift)

  for other in copy draft.open_shifts {
    if not draft.schedule.eligible[person][other] { continue }

    change = draft.shift_load(other).plus(draft.shift_load(shift).negated())
    if draft.cost_of(person, change).is_gain()
        and all_or_nothing(
          edit draft,
          (edit trial) => trial.remove(person, shift) and trial.add(person, other),
        ) {
      return true
    }
  }

  false
}

// Runs `steps`, and undoes what they did if they return false.
fn all_or_nothing(edit draft: Draft, steps: fn(edit Draft) -> Bool) -> Bool {
  draft.keep()
  is_done = steps(edit draft)
  if not is_done { draft.undo() }
  is_done
}
