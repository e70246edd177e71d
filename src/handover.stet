// The commonest revision, in which one published assignment has to go and a colleague takes it.
// Which one goes decides whether anyone can take it, so this tries them all.

part handover_proofs

import ./badness { Badness }
import ./changes { Dropped }
import ./draft { Draft }
import ./gaps { Gap }
import ./promises
import ./published
import ./request { Assignment, Request }
import ./schedule { Schedule, are_the_immovable, reordering, thinning, thinning_totals }

// Returns the best roster that drops at most one published assignment, adds people only to its
// shift, and fills all that could be filled. If there is one, no search could do better.
pub fn find(schedule: Schedule) -> Draft? {
  spec request = schedule.request

  proved require schedule.is_all_immovable(), are_the_immovable(request, schedule.immovable)

  claim if result is some(found) {
    found.schedule.request == request and found.schedule.immovable == schedule.immovable
  }

  claim if promises.one_drop_would_do(request) {
    result is some(found) and is_small_change(request, found.schedule.listed)
  }

  if schedule.request.published.is_empty() { return none }

  var draft = Draft(schedule)
  proof badness.of_bookings(request, draft.schedule.listed)
  _ = published.restore_all(edit draft)
  proof badness.is_never_negative(request, draft.schedule.listed)
  proof badness.of_bookings(request, draft.schedule.listed)
  left_out = draft.schedule.dropped()
  prove is_split(request, draft.schedule.listed, left_out)
  if not left_out.is_empty() { return best_drop(draft, left_out) }

  proof nothing_is_lost(request, draft.schedule.listed)
  proof no_gap_in_reach(draft)
  if draft.gaps_in_reach.is_empty() { draft } else { none }
}

// The draft has all of the fixed and published assignments, apart from those in `left_out`.
fn best_drop(take draft: Draft, left_out: [Assignment]) -> Draft? {
  spec start = old draft.schedule
  spec request = start.request

  proved require is_split(draft.schedule.request, draft.schedule.listed, left_out)

  claim if result is some(found) {
    found.schedule.request == request and found.schedule.immovable == start.immovable
  }

  claim if promises.one_drop_would_do(request) {
    result is some(found) and is_small_change(request, found.schedule.listed)
  }

  var best: Draft? = none
  kept = draft.schedule.assignments()
  prove is_split(request, kept, left_out)
  proof one_was_tried(request, kept, left_out)
  bookings = kept + left_out
  for at, lost in bookings {
    invariant draft.schedule.request == request and draft.schedule.immovable == start.immovable
    invariant is_permutation(draft.schedule.listed, start.listed)
    invariant if best is some(found) {
      found.schedule.request == request
        and found.schedule.immovable == start.immovable
        and Badness.of_cost(found.cost_of_changes)
          == found.badness().minus(badness.of(request, start.listed))
    }

    invariant (best is some(found) and is_small_change(request, found.schedule.listed))
      or every tried in bookings[..at] { not can_be_lost(request, tried) }

    proof badness.ignores_order(request, draft.schedule.listed, start.listed)
    prove promises.exists(request, lost)
    prove is_split(request, draft.schedule.listed, left_out)
    draft.keep()
    if drop_only(edit draft, lost, left_out) {
      proof badness.is_never_negative(request, draft.schedule.listed)
      if best is some(other) {
        proof badness.is_never_negative(request, other.schedule.listed)
      }

      if best is not some(other) or draft.cost_of_changes < other.cost_of_changes {
        best = copy draft
      }
    }

    draft.undo()
  }

  best
}

// Gives up `lost`, puts back the rest of those that were left out, and fills the place. Returns
// whether they all fit, and no gap is left that could be filled.
fn drop_only(edit draft: Draft, lost: Assignment, left_out: [Assignment]) -> Bool {
  spec request = (old draft).schedule.request
  spec before = (old draft).schedule.listed

  proved require promises.exists(draft.schedule.request, lost)
  proved require is_split(draft.schedule.request, draft.schedule.listed, left_out)

  claim draft.kept() == (old draft).kept()
  claim if can_be_lost(request, lost) { result and is_small_change(request, draft.schedule.listed) }

  proof all_exist(request, lost)
  _ = draft.remove(lost.person, lost.shift)
  for at, each in left_out {
    invariant if can_be_lost(request, lost) {
      every other: Assignment {
        draft.schedule.listed.count_of(other)
          == if other == lost { 0 } else { before.count_of(other) + left_out[..at].count_of(other) }
      }
    }

    prove promises.exists(request, each)
    spec extended = draft.schedule.listed + [each]
    prove if can_be_lost(request, lost) and each != lost {
      promises.keeps_rules(request, extended)
    } by {
      prove every other: Assignment {
        extended.count_of(other)
          == if other == lost {
            0
          } else {
            before.count_of(other) + left_out[..at + 1].count_of(other)
          }
      }

      the_others_fit(request, lost, extended)
    }

    if each != lost and not draft.add(each.person, each.shift) { return false }
  }

  proof one_place_at_most(draft.schedule, lost)
  _ = draft.fill(lost.shift)
  proof badness.is_never_negative(request, draft.schedule.listed)
  proof badness.of_cover(request, draft.schedule.listed)
  proof no_gap_in_reach(draft)
  draft.gaps_in_reach.is_empty()
}
