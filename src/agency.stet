// Keeps agency workers as a last resort. `explore` is the search for a store that lists any, and
// `take_back_published` is one of the swaps that settle every roster.

part agency_proofs

import random { Rng }
import ./badness
import ./chains { least_steps, shifts_with_new_work, share_new_work, step, steps_per_assignment }
import ./detours
import ./draft { Draft, is_progress }
import ./promises
import ./published { making_way }
import ./request { Assignment, Request, Time }
import ./schedule { Schedule, adding, are_the_immovable, is_free }
import ./search
import ./swaps { finish_swap }

// The most steps in a detour that calls in an agency worker. Nothing rests on the exact number, but
// another gives other rosters. Of 600 tight stores of 18, whose agency workers had one skill, 134
// still had a gap with no detours, 6 with a length of 4, and 4 with this. Longer detours only
// filled two more, and they can move more people.
const short_detour = 16

// Starts from a roster that was built without the agency workers, or as if they were own staff, and
// then saves agency hours. A search that shuns them from its first step often finds less cover.
pub fn explore(take schedule: Schedule) -> Draft {
  proved require schedule.is_all_immovable(),
    are_the_immovable(schedule.request, schedule.immovable)
  claim result.schedule.request == old schedule.request
  claim result.schedule.immovable == old schedule.immovable

  // Rule 16 rests on this being the very roster that the store gets with no agency workers listed.
  // So someone who's never available mustn't change anything that the search does.
  var draft = Draft(schedule)
  if are_own_staff_worth_trying(schedule) {
    adopt_roster_of(schedule.without_agency(), edit draft)
    call_in_for_gaps(edit draft)
  }

  // Marking people mustn't cost any cover, so unless that's as good as can be, this takes the very
  // roster that the store would get with nobody marked.
  if not draft.gaps_in_reach.is_empty() {
    draft = Draft(schedule)
    adopt_roster_of(schedule.unmarked(), edit draft)
  }

  spare_agency_workers(edit draft)
  draft
}

// Gives a new draft the finished roster of a schedule that differs only in its agency workers.
fn adopt_roster_of(take other: Schedule, edit draft: Draft) {
  proved require other.is_all_immovable(), are_the_immovable(other.request, other.immovable)
  proved require other.request.staff.size == draft.schedule.request.staff.size
  proved require other.request.shifts == draft.schedule.request.shifts

  var finished = search.explore(other)
  search.settle(edit finished)

  // The immovable assignments are in the draft already, and all of the others fit.
  for each in finished.schedule.assignments() { _ = draft.add(each.person, each.shift) }
}

// Fills the gaps that the store's own staff left, and leaves the rest of their roster nearly as it
// is. If no agency worker can simply take a gap, one may still free a colleague who can. A few
// detours find that, and a gap that's left here costs a whole second build.
fn call_in_for_gaps(edit draft: Draft) {
  _ = search.fill_all(edit draft)
  if draft.used_shifts.is_empty() { return }

  var rng = random.new(0)
  detours.fill_gaps(edit draft, edit rng, short_detour, least_steps)
}

// Improves a finished roster, if it calls in agency workers whose hours were given no thought.
fn spare_agency_workers(edit draft: Draft) {
  if shifts_with_agency_work(draft).is_empty() { return }

  var rng = random.new(0)
  cut_agency_hours(edit draft, edit rng)
  share_new_work(edit draft, edit rng)
}

// Half of the steps are on a shift that an agency worker has, as if it were a gap. Those shifts
// change as it goes, so they're listed again for each round of steps.
fn cut_agency_hours(edit draft: Draft, edit rng: Rng) {
  shifts = shifts_with_new_work(draft)
  for _ in 0..least_steps / steps_per_assignment + shifts.size {
    called_in = shifts_with_agency_work(draft)
    if called_in.is_empty() { return }

    for _ in 0..steps_per_assignment {
      shift = rng.choice(if rng.chance(0.5) { called_in } else { shifts }) else return
      step(edit draft, edit rng, :agency, shift)
    }
  }
}

// Returns the shift of each agency worker's assignment that's neither fixed nor published.
fn shifts_with_agency_work(draft: Draft) -> List<Size> {
  claim every shift in result { shift < draft.candidates.size }

  var shifts = List<Size>()
  for person, week in draft.schedule.weeks {
    if not draft.schedule.request.staff[person].is_agency { continue }
    for shift in week {
      if not draft.schedule.booked[shift][person] { shifts.push(shift) }
    }
  }

  shifts
}

// A roster of the store's own staff alone takes as long to build as any other, so it's skipped if
// they're plainly too few. With nothing published, and nothing fixed for an agency worker, this may
// only return false if no roster of theirs could fill every place.
fn are_own_staff_worth_trying(schedule: Schedule) -> Bool {
  claim if result {
    every each in schedule.listed { not promises.is_agency(schedule.request, each.person) }
  }

  if not schedule.request.published.is_empty() { return false }
  if schedule.assignments().any(each => schedule.is_agency(each.person)) { return false }

  // A place that even an agency worker couldn't fill doesn't count against them.
  places = List.filled_by(schedule.staffed.size, shift => schedule.most_staffed(shift))
  own = schedule.without_agency()
  var starts = Set<Time>()
  for at, shift in own.request.shifts {
    if own.most_staffed(at) < places[at] { return false }
    if places[at] > 0 { starts.add(shift.time.start) }
  }

  have_the_hours(own, places) and starts.all(start => are_enough_at(own, places, start))
}

fn have_the_hours(own: Schedule, places: [Int]) -> Bool {
  proved require places.size == own.request.shifts.size

  var spare_minutes = i128(0)
  for person in own.request.staff {
    if not person.is_agency { spare_minutes += person.max_minutes }
  }

  for at, shift in own.request.shifts {
    spare_minutes -= i128(places[at]) * shift.time.minutes()
    if spare_minutes < 0 { return false }
  }

  true
}

// Nobody can work two of the shifts that they'd be on, or resting from, at one time. So each place
// on those takes a different person.
fn are_enough_at(own: Schedule, places: [Int], time: Time) -> Bool {
  proved require places.size == own.request.shifts.size

  least_rest = own.request.staff
      .filter_map(person => if person.is_agency { none } else { person.rest_minutes })
      .min()
    else 0
  var clashing = List<Size>(), needed = i128(0)
  for at, shift in own.request.shifts {
    invariant every each in clashing { each < places.size }

    if places[at] > 0 and shift.time.start <= time < shift.time.end + least_rest {
      clashing.push(at)
      needed += places[at]
    }
  }

  for person in 0..own.eligible.size {
    if clashing.any(shift => own.eligible[person][shift]) { needed -= 1 }
  }

  needed <= 0
}

// Gives the store's own staff back any published places that agency workers have, if the new work
// that's in the way can go to others of its own. Returns whether it gave any back.
pub fn take_back_published(edit draft: Draft) -> Bool {
  claim is_progress(old draft, draft, result)

  var has_swapped = false
  for each in draft.schedule.dropped() {
    if take_back(edit draft, each.person, each.shift) { has_swapped = true }
  }

  has_swapped
}

fn take_back(edit draft: Draft, person: Size, shift: Size) -> Bool {
  proved require draft.schedule.has_pair(person, shift)
  claim is_progress(old draft, draft, result)

  if draft.schedule.is_agency(person) { return false }
  worker =
    draft.movable[shift].first_where(other => draft.schedule.is_agency(other)) else return false

  // Any that clash have to go. After those, the longest does the most to free their hours.
  var new_work =
    draft.schedule.weeks[person].filter(other => not draft.schedule.booked[other][person])
  new_work.sort_by(
    other => (
      not draft.schedule.clash(person, other, shift),
      -draft.schedule.request.shifts[other].time.minutes(),
    )
  )

  draft.keep()
  for other in new_work {
    if draft.schedule.is_free_for(person, shift) { break }
    pass_to_own_staff(edit draft, person, other)
  }

  is_done = draft.remove(worker, shift) and draft.add(person, shift)
  finish_swap(edit draft, is_done)
}

// Hands the person's shift to one of the store's own staff, if any of them could simply take it.
fn pass_to_own_staff(edit draft: Draft, person: Size, shift: Size) {
  proved require draft.schedule.has_pair(person, shift)
  claim draft.kept() == (old draft).kept()

  colleague = draft.candidates[shift].first_where(
    other => not draft.schedule.is_agency(other) and draft.schedule.is_free_for(other, shift)
  ) else return
  _ = draft.remove(person, shift) and draft.add(colleague, shift)
}
