// Looks for a good roster. This file chooses the search, and a request gets the first that applies:
// 1. `handover.find`, if a published roster can be mended with one drop at most.
// 2. `agency.explore`, if any agency workers are listed. It runs 3 or 4 on a copy of the request
//    in which they're absent or unmarked, and then saves agency hours.
// 3. `revision.improve`, if anything is published.
// 4. `fresh.improve`.
// Whichever it was, `settle` then finishes the roster. The proofs rest on that, on the handover and
// on a Schedule's own rules, so 2, 3 and 4 only decide how good the roster is.

import ./agency { none_is_needless, still_none_needless }
import ./badness
import ./draft { Draft, is_progress }
import ./fresh
import ./handover
import ./promises
import ./published
import ./revision
import ./schedule { Schedule, all_saturated, are_the_immovable, still_spares_nobody }
import ./swaps

// Fills the schedule's open places, as well as it can.
pub fn complete(take schedule: Schedule) -> Schedule {
  proved require schedule.is_all_immovable(),
    are_the_immovable(schedule.request, schedule.immovable)
  claim result.request == old schedule.request and result.immovable == old schedule.immovable
  claim promises.nobody_can_be_added(result.request, result.listed)
  claim result.can_spare_nobody()
  claim published.nobody_is_displaced(result.request, result.listed)
  claim none_is_needless(result)
  claim if promises.one_drop_would_do(result.request) {
    handover.is_small_change(result.request, result.listed)
  }

  has_agency = schedule.request.staff.any(person => person.is_agency)
  var draft = handover.find(schedule)
    else if has_agency { agency.explore(schedule) } else { explore(schedule) }
  settle(edit draft)
  proof badness.is_never_negative(draft.schedule.request, draft.schedule.listed)
  draft.schedule
}

// Keeps what it can of the published roster, fills the hardest shifts first, and then improves the
// result. It makes no special effort to save agency hours.
pub fn explore(take schedule: Schedule) -> Draft {
  proved require schedule.is_all_immovable(),
    are_the_immovable(schedule.request, schedule.immovable)
  claim result.schedule.request == old schedule.request
  claim result.schedule.immovable == old schedule.immovable

  var draft = Draft(schedule)
  _ = published.restore_all(edit draft)
  for shift in scarcest_first(draft) { _ = draft.fill(shift) }

  is_revision = not draft.schedule.request.published.is_empty()
  if is_revision { revision.improve(edit draft) } else { fresh.improve(edit draft) }
  draft
}

// Makes swaps, takes published places back from agency workers, restores dropped assignments and
// fills open places, until none of those helps. The first two can free someone for the others, so
// they come first. This ends because each change lowers the roster's badness.
pub fn settle(edit draft: Draft) {
  claim promises.nobody_can_be_added(draft.schedule.request, draft.schedule.listed)
  claim draft.schedule.can_spare_nobody()
  claim published.nobody_is_displaced(draft.schedule.request, draft.schedule.listed)
  claim none_is_needless(draft.schedule)
  claim not (old draft).badness().is_less_than(draft.badness())

  loop {
    invariant not (old draft).badness().is_less_than(draft.badness())
    decreases (
      draft.badness().empty_shifts,
      draft.badness().open_places,
      draft.badness().new_work,
      draft.badness().open_minutes,
      draft.badness().agency_minutes,
      draft.badness().minutes_under_contract,
      draft.badness().uneven_gaps,
      draft.badness().uneven_points,
      draft.badness().uneven_hours,
    )

    proof badness.is_never_negative(draft.schedule.request, draft.schedule.listed)
    spec before = draft.schedule
    has_swapped = swaps.make_all(edit draft)
    has_taken_back = agency.take_back_published(edit draft)
    has_restored = published.restore_all(edit draft)
    has_filled = fill_all(edit draft)
    if not has_swapped and not has_taken_back and not has_restored and not has_filled {
      proof still_spares_nobody(before, draft.schedule)
      proof still_none_needless(before, draft.schedule)
      return
    }
  }
}

// Returns whether it added anyone.
pub fn fill_all(edit draft: Draft) -> Bool {
  claim result or promises.nobody_can_be_added(draft.schedule.request, draft.schedule.listed)
  claim result or identical(draft.schedule, (old draft).schedule)
  claim is_progress(old draft, draft, result)

  var has_added = false
  for shift in 0..draft.candidates.size {
    invariant has_added or every earlier in 0..shift { draft.schedule.is_saturated(earlier) }

    if draft.fill(shift) { has_added = true }
  }

  proof all_saturated(draft.schedule)
  has_added
}

// Orders the shifts so that those with the fewest people to spare get the first pick.
fn scarcest_first(draft: Draft) -> List<Size> {
  var shifts: List<Size> = List.filled_by(draft.candidates.size, shift => shift)
  shifts.sort_by(shift => draft.candidates[shift].size - draft.schedule.open_places(shift))
  shifts
}
