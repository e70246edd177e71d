// Looks for a good roster.

import ./agency { none_is_needless, still_none_needless }
import ./badness
import ./chains
import ./detours
import ./draft { Draft, is_progress }
import ./fresh
import ./handover
import ./own_staff
import ./promises
import ./published
import ./revision
import ./schedule { Schedule, all_saturated, are_requested, still_spares_nobody }
import ./swaps

// Fills the schedule's open places, as well as it can.
pub fn complete(take schedule: Schedule) -> Schedule {
  proved require schedule.is_all_fixed(), are_requested(schedule.request, schedule.fixed)
  claim result.request == old schedule.request and result.fixed == old schedule.fixed
  claim promises.nobody_can_be_added(result.request, result.listed)
  claim result.can_spare_nobody()
  claim published.nobody_is_displaced(result.request, result.listed)
  claim none_is_needless(result)
  claim if promises.one_drop_would_do(result.request) {
    handover.is_small_change(result.request, result.listed)
  }

  has_agency = schedule.request.staff.any(person => person.is_agency)
  var draft = handover.find(schedule)
    else if has_agency { explore_with_agency(schedule) } else { explore(schedule) }
  settle(edit draft)
  proof badness.is_never_negative(draft.schedule.request, draft.schedule.listed)
  draft.schedule
}

// Fills the hardest shifts first, and then improves the roster by chains of swaps.
fn explore(take schedule: Schedule) -> Draft {
  proved require schedule.is_all_fixed(), are_requested(schedule.request, schedule.fixed)
  claim result.schedule.request == old schedule.request
  claim result.schedule.fixed == old schedule.fixed

  var draft = Draft(schedule)
  _ = published.restore_all(edit draft)
  for shift in scarcest_first(draft) { _ = draft.fill(shift) }

  is_revision = not draft.schedule.request.published.is_empty()
  if is_revision { revision.improve(edit draft) } else { fresh.improve(edit draft) }
  draft
}

// Starts from a roster that was built without the agency workers, or as if they were own staff, and
// then saves agency hours. A search that shuns them from its first step often finds less cover.
fn explore_with_agency(take schedule: Schedule) -> Draft {
  proved require schedule.is_all_fixed(), are_requested(schedule.request, schedule.fixed)
  claim result.schedule.request == old schedule.request
  claim result.schedule.fixed == old schedule.fixed

  // Rule 16 rests on this being the very roster that the store gets with no agency workers listed.
  // So someone who's never available mustn't change anything that the search does.
  var draft = Draft(schedule)
  if own_staff.are_worth_trying(schedule) {
    adopt_roster_of(schedule.without_agency(), edit draft)
    _ = fill_all(edit draft)
    detours.try_short_detours(edit draft)
  }

  // Marking people mustn't cost any cover, so unless that's as good as can be, this takes the very
  // roster that the store would get with nobody marked.
  if not draft.open_shifts.is_empty() {
    draft = Draft(schedule)
    adopt_roster_of(schedule.unmarked(), edit draft)
  }

  chains.spare_agency_workers(edit draft)
  draft
}

// Gives a new draft the finished roster of a schedule that differs only in its agency workers.
fn adopt_roster_of(take other: Schedule, edit draft: Draft) {
  proved require other.is_all_fixed(), are_requested(other.request, other.fixed)
  proved require other.request.staff.size == draft.schedule.request.staff.size
  proved require other.request.shifts == draft.schedule.request.shifts

  var finished = explore(other)
  settle(edit finished)

  // The fixed assignments are in the draft already, and all of the others fit.
  for each in finished.schedule.assignments() { _ = draft.add(each.person, each.shift) }
}

// Makes swaps until none helps and nobody can be added. A swap can free someone for a published
// shift or an open place, so those come last. This ends because each change lowers the roster's
// badness.
fn settle(edit draft: Draft) {
  claim promises.nobody_can_be_added(draft.schedule.request, draft.schedule.listed)
  claim draft.schedule.can_spare_nobody()
  claim published.nobody_is_displaced(draft.schedule.request, draft.schedule.listed)
  claim none_is_needless(draft.schedule)
  claim not (old draft).badness().is_less_than(draft.badness())

  loop {
    invariant not (old draft).badness().is_less_than(draft.badness())
    decreases (
      draft.badness().empty_shifts,
      draft.badness().open_places,
      draft.badness().unbooked,
      draft.badness().open_minutes,
      draft.badness().agency_minutes,
      draft.badness().minutes_under_contract,
      draft.badness().uneven_gaps,
      draft.badness().uneven_points,
      draft.badness().uneven_hours,
    )

    proof badness.is_never_negative(draft.schedule.request, draft.schedule.listed)
    spec before = draft.schedule
    has_swapped = swaps.make_all(edit draft)
    has_taken_back = swaps.take_back_from_agency(edit draft)
    has_restored = published.restore_all(edit draft)
    has_filled = fill_all(edit draft)
    if not has_swapped and not has_taken_back and not has_restored and not has_filled {
      proof still_spares_nobody(before, draft.schedule)
      proof still_none_needless(before, draft.schedule)
      return
    }
  }
}

// Returns whether it added anyone.
fn fill_all(edit draft: Draft) -> Bool {
  claim result or promises.nobody_can_be_added(draft.schedule.request, draft.schedule.listed)
  claim result or identical(draft.schedule, (old draft).schedule)
  claim is_progress(old draft, draft, result)

  var has_added = false
  for shift in 0..draft.candidates.size {
    invariant has_added or every earlier in 0..shift { draft.schedule.is_saturated(earlier) }

    if draft.fill(shift) { has_added = true }
  }

  proof all_saturated(draft.schedule)
  has_added
}

// Orders the shifts so that those with the fewest people to spare get the first pick.
fn scarcest_first(draft: Draft) -> List<Size> {
  var shifts: List<Size> = List.filled_by(draft.candidates.size, shift => shift)
  shifts.sort_by(shift => draft.candidates[shift].size - draft.schedule.open_places(shift))
  shifts
}
