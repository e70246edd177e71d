// The swaps that a manager would think of: giving a shift to someone else, trading two shifts, and
// leaving one shift for another that's open. Taking a published place back from an agency worker is
// a swap too, but it's in agency.stet.

import ./agency {
  could_relieve, is_needless, none_is_needless, relieving, reordering_keeps_relief, still_needless,
}
import ./badness
import ./draft { Draft, is_progress }
import ./promises
import ./request { Assignment }
import ./schedule { covering, reordering_adds_no_move, reordering_keeps_move, within_reach }

// Makes one swap for each assignment that has a good one. Returns whether it made any.
pub fn make_all(edit draft: Draft) -> Bool {
  spec before = (old draft).schedule

  claim is_progress(old draft, draft, result)
  claim result or before.can_spare_nobody()
  claim result or none_is_needless(before)

  var has_swapped = false
  for shift in 0..draft.movable.size {
    invariant is_progress(old draft, draft, has_swapped)
    invariant has_swapped or every each: Assignment {
      each.shift >= shift or not before.can_spare(each.person, each.shift)
    }

    invariant has_swapped
      or every each: Assignment { each.shift >= shift or not is_needless(before, each) }

    people = copy draft.movable[shift]
    for at, person in people {
      invariant has_swapped or every tried in people[..at] { not before.can_spare(tried, shift) }
      invariant has_swapped or every tried in people[..at] {
        not is_needless(before, Assignment { shift, person: tried })
      }

      proof still_needless(before, draft.schedule, Assignment { shift, person })
      proof reordering_adds_no_move(
        before.request,
        draft.schedule.listed,
        before.listed,
        Assignment { shift, person },
      )
      if make_one(edit draft, person, shift) { has_swapped = true }
    }
  }

  has_swapped
}

fn make_one(edit draft: Draft, person: Size, shift: Size) -> Bool {
  proved require draft.schedule.has_pair(person, shift)
  spec before = (old draft).schedule

  claim is_progress(old draft, draft, result)
  claim result or not before.can_spare(person, shift)
  claim result or not is_needless(before, Assignment { shift, person })

  if swap_with_colleague(edit draft, person, shift) { return true }

  proof reordering_adds_no_move(before.request, draft.schedule.listed, before.listed, Assignment {
    shift,
    person,
  })

  leave_for_gap(edit draft, person, shift)
}

fn swap_with_colleague(edit draft: Draft, person: Size, shift: Size) -> Bool {
  proved require draft.schedule.has_pair(person, shift)
  spec before = (old draft).schedule
  spec held = Assignment { shift, person }

  claim is_progress(old draft, draft, result)
  claim result or not is_needless(before, held)

  for at in 0..draft.candidates[shift].size {
    invariant is_progress(old draft, draft, false)
    invariant if before.is_movable(person, shift) {
      every tried in (old draft).candidates[shift][..at] {
        not could_relieve(before.request, before.listed, held, tried)
      }
    }

    colleague = draft.candidates[shift][at]
    if colleague == person { continue }

    proof reordering_keeps_relief(
      before.request, before.listed, draft.schedule.listed, held, colleague,
    )
    if give_away(edit draft, person, shift, colleague) { return true }

    // A trade that's undone reorders the colleague's week, so this goes through a copy.
    for other in copy draft.schedule.weeks[colleague] {
      if trade(edit draft, person, shift, colleague, other) { return true }
    }
  }

  // Anyone who could relieve them is a candidate, and so was tried.
  prove every colleague: Size {
    if could_relieve(before.request, before.listed, held, colleague) {
      before.eligible[colleague][shift] and (old draft).candidates[shift].has(colleague)
    }
  }

  false
}

fn give_away(edit draft: Draft, person: Size, shift: Size, colleague: Size) -> Bool {
  proved require draft.schedule.has_pair(person, shift)
  proved require draft.schedule.has_pair(colleague, shift)
  spec before = (old draft).schedule
  spec held = Assignment { shift, person }

  claim is_progress(old draft, draft, result)
  claim if before.is_movable(person, shift)
      and could_relieve(before.request, before.listed, held, colleague) {
    result
  }

  leaving = draft.cost_of(person, draft.shift_load(person, shift).negated())
  price = leaving.plus(draft.cost_of(colleague, draft.shift_load(colleague, shift)))
  if not price.is_gain() { return false }

  draft.keep()
  has_left = draft.remove(person, shift)
  proof relieving(before, draft.schedule, held, colleague)
  is_done = has_left and draft.add(colleague, shift)
  finish_swap(edit draft, is_done)
}

fn trade(edit draft: Draft, person: Size, shift: Size, colleague: Size, other: Size) -> Bool {
  proved require draft.schedule.has_pair(person, shift)
  proved require draft.schedule.has_pair(colleague, other)
  claim is_progress(old draft, draft, result)

  if not draft.schedule.eligible[person][other] { return false }

  price = draft.cost_of_exchanging(person, shift, other)
    .plus(draft.cost_of_exchanging(colleague, other, shift))
  if not price.is_gain() { return false }

  draft.keep()
  is_done = draft.remove(person, shift)
    and draft.remove(colleague, other)
    and draft.add(person, other)
    and draft.add(colleague, shift)
  finish_swap(edit draft, is_done)
}

fn leave_for_gap(edit draft: Draft, person: Size, shift: Size) -> Bool {
  proved require draft.schedule.has_pair(person, shift)
  spec before = (old draft).schedule
  spec given_up = Assignment { shift, person }

  claim is_progress(old draft, draft, result)
  claim result or not before.can_spare(person, shift)

  gaps_in_reach = copy draft.gaps_in_reach
  for at, other in gaps_in_reach {
    invariant is_progress(old draft, draft, false)
    invariant if before.is_movable(person, shift) {
      every tried in gaps_in_reach[..at] {
        not promises.could_cover(before.request, before.listed, given_up, tried)
      }
    }

    proof reordering_keeps_move(
      before.request, before.listed, draft.schedule.listed, given_up, other,
    )
    if move(edit draft, person, shift, other) { return true }
  }

  // Any empty shift that the person could cover is in reach, and so it was tried.
  prove every other: Size {
    if before.is_movable(person, shift)
        and promises.could_cover(before.request, before.listed, given_up, other) {
      gaps_in_reach.has(other)
    }
  } by {
    within_reach(before, given_up, other)
  }

  false
}

fn move(edit draft: Draft, person: Size, shift: Size, other: Size) -> Bool {
  proved require draft.schedule.has_pair(person, shift), draft.gaps_in_reach.has(other)
  spec before = (old draft).schedule
  spec given_up = Assignment { shift, person }

  claim is_progress(old draft, draft, result)
  claim if before.is_movable(person, shift)
      and promises.could_cover(before.request, before.listed, given_up, other) {
    result
  }

  if not draft.schedule.eligible[person][other] { return false }
  if draft.schedule.staffed[shift] == 0 { return false }  // There's nobody to move.

  price = draft.cost_of_exchanging(person, shift, other).plus(draft.cost_of_moving(shift, other))
  if not price.is_gain() { return false }

  draft.keep()
  has_left = draft.remove(person, shift)
  proof covering(before.request, before.listed, draft.schedule.listed, given_up, other)
  is_done = has_left and draft.add(person, other)
  finish_swap(edit draft, is_done)
}

// Undoes the changes since the last `keep`, unless they're a whole swap and a gain. Returns whether
// they stay. Only a swap that looks like a gain is tried, but it's this test that makes sure that
// swapping ends.
pub fn finish_swap(edit draft: Draft, is_done: Bool) -> Bool {
  spec before = badness.of((old draft).schedule.request, (old draft).kept())

  claim if is_done and (old draft).badness().is_plainly_less_than(before) { result }
  claim if result { draft.badness().is_less_than(before) } else { draft.badness() == before }
  claim result or is_permutation(draft.schedule.listed, (old draft).kept())

  if is_done and draft.cost_of_changes.is_gain() { return true }

  draft.undo()
  false
}
