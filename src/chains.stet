// Random chains of swaps, which reach rosters that no single swap leads to. Each step forces
// someone onto a shift, takes away whatever is in the way, and offers that to others.

part detours

import random { Rng }
import ./cost { Cost }
import ./draft { Draft }
import ./request { Assignment }

// Steps are counted and not timed, so that a request gives the same roster on every machine.
const steps_per_assignment = 100
const least_steps = 2_000

// This keeps a step quick in a store that has thousands of gaps. Each gap still gets every chance
// later, when the roster is settled.
const offers_per_step = 64

// A store with this few gaps gets a second try at filling them, of at most this many steps. A large
// store has so many ways to fill a gap that it gains little from more.
const few_gaps = 3
const most_steps_for_last_gaps = 30_000

// The search works on one goal at a time, in this order. A step is kept unless it's a loss for that
// goal or an earlier one, so the roster can wander until it finds a way forward. Fairness is to
// the shifts, in spreading the gaps, and then to the people.
type Goal = cover | agency | contracts | fairness | everything

// Agency hours have a search of their own, which most stores don't need.
const main_goals = [Goal.cover, Goal.contracts, Goal.fairness, Goal.everything]

table Goal.part_of(self, price: Cost) -> Cost {
  :cover      | _ => Cost { empty_shifts: price.empty_shifts, open_places: price.open_places, unbooked: price.unbooked }
  :agency     | _ => Cost { ..price.without_fairness(), minutes_under_contract: 0 }
  :contracts  | _ => price.without_fairness()
  :fairness   | _ => Cost { ..price, uneven_hours: 0 }
  :everything | _ => price
}

pub fn improve(edit draft: Draft) {
  if draft.used_shifts.is_empty() { return }

  var rng = random.new(0)
  if not draft.schedule.request.published.is_empty() { return revise(edit draft, edit rng) }

  steps = step_count(draft)
  for goal in main_goals {
    for _ in 0..steps {
      if goal is :cover and draft.open_shifts.is_empty() { break }

      shift = pick_shift(draft, edit rng, gap_chance: 0.5)
      step(edit draft, edit rng, goal, shift)
    }

    if goal is :cover and 1 <= draft.open_shifts.size <= few_gaps {
      fill_last_gaps(edit draft, edit rng, 2 * min(steps, most_steps_for_last_gaps / 2))
    }
  }
}

// Improves a finished roster, if it calls in agency workers whose hours were given no thought.
pub fn spare_agency_workers(edit draft: Draft) {
  if agency_work(draft).is_empty() { return }

  var rng = random.new(0)
  cut_agency_hours(edit draft, edit rng)
  share_new_work(edit draft, edit rng)
}

// Half of the steps are on a shift that an agency worker has, as if it were a gap. Those shifts
// change as it goes, so they're listed again for each round of steps.
fn cut_agency_hours(edit draft: Draft, edit rng: Rng) {
  shifts = new_work(draft)
  for _ in 0..least_steps / steps_per_assignment + shifts.size {
    called_in = agency_work(draft)
    if called_in.is_empty() { return }

    for _ in 0..steps_per_assignment {
      shift = rng.choice(if rng.chance(0.5) { called_in } else { shifts }) else return
      step(edit draft, edit rng, :agency, shift)
    }
  }
}

// Returns the shift of each agency worker's assignment that's neither fixed nor published.
fn agency_work(draft: Draft) -> List<Size> {
  claim every shift in result { shift < draft.candidates.size }

  var shifts = List<Size>()
  for person, week in draft.schedule.weeks {
    if not draft.schedule.request.staff[person].is_agency { continue }
    for shift in week {
      if not draft.schedule.booked[shift][person] { shifts.push(shift) }
    }
  }

  shifts
}

// On its way to someone who can fill it, a gap may have to pass through a shift that needs only one
// person. No goal allows that, since it empties the shift. So this lets a copy of the draft wander
// with only its open hours to judge it, and takes the copy whenever it has better cover. Some of
// the gaps may be beyond any roster, so it doesn't hold out for all of them.
fn fill_last_gaps(edit draft: Draft, edit rng: Rng, steps: Int) {
  proved require draft.used_shifts.size > 0

  var attempt = copy draft, lead = Cost {}
  for _ in 0..steps {
    shift = pick_shift(attempt, edit rng, gap_chance: 0.25)
    var person = rng.choice(attempt.candidates[shift]) else continue
    if rng.chance(0.5) { person = with_most_room(attempt, shift, person) }

    attempt.keep()
    if not force(edit attempt, edit rng, person, shift)
        or attempt.cost_of_changes.open_minutes > 0 {
      attempt.undo()
    }

    lead = lead.plus(attempt.cost_of_changes)
    if Goal.cover.part_of(lead).is_gain() {
      draft = copy attempt
      lead = Cost {}
      if draft.open_shifts.is_empty() { return }
    }
  }
}

// Returns the candidate whom the shift would take least far over their maximum, or `person` in a
// tie. Few people have hours to spare in a roster that's nearly full, so chance seldom picks them.
fn with_most_room(draft: Draft, shift: Size, person: Size) -> Size {
  proved require shift < draft.candidates.size, draft.candidates[shift].has(person)
  claim draft.candidates[shift].has(result)

  var best = person, least = draft.schedule.minutes_over_max(person, shift)
  for other in draft.candidates[shift] {
    excess = draft.schedule.minutes_over_max(other, shift)
    if excess < least { (best, least) = (other, excess) }
  }

  best
}

// Returns how many steps to spend on each goal.
pub fn step_count(draft: Draft) -> Int {
  var steps = least_steps
  for people in draft.movable { steps += steps_per_assignment * people.size }
  steps
}

// Forces someone onto the shift, unless that's a loss for the goal.
fn step(edit draft: Draft, edit rng: Rng, goal: Goal, shift: Size) {
  proved require shift < draft.candidates.size

  person = rng.choice(draft.candidates[shift]) else return
  draft.keep()
  if not force(edit draft, edit rng, person, shift)
      or goal.part_of(draft.cost_of_changes).is_loss() {
    draft.undo()
  }
}

// Puts the person on the shift, whatever is in the way. Returns false if it had to give up partway.
fn force(edit draft: Draft, edit rng: Rng, person: Size, shift: Size) -> Bool {
  proved require shift < draft.candidates.size, draft.candidates[shift].has(person)

  if draft.schedule.weeks[person].has(shift) { return false }

  var displaced: Size? = none
  if draft.schedule.open_places(shift) == 0 {
    holder = rng.choice(draft.movable[shift]) else return false
    if not draft.remove(holder, shift) { panic("a movable person can be removed") }
    displaced = holder
  }

  vacated = make_room(edit draft, edit rng, person, shift) else return false
  if not draft.add(person, shift) { panic("room was made") }
  for other in vacated { _ = draft.fill(other) }

  offer_open_shifts(edit draft, edit rng, person)
  if displaced is some(holder) { offer_open_shifts(edit draft, edit rng, holder) }
  true
}

// With a chance of `gap_chance` this picks a gap, if there is one. Otherwise it picks any shift
// that needs people. The others mustn't use up steps, or even change which numbers are drawn.
fn pick_shift(draft: Draft, edit rng: Rng, gap_chance: F64) -> Size {
  proved require draft.used_shifts.size > 0
  claim result < draft.candidates.size

  if rng.chance(gap_chance) and rng.choice(draft.open_shifts) is some(shift) { return shift }
  draft.used_shifts[rng.below(draft.used_shifts.size)]
}

// Takes the person off other shifts until they could work this one, and returns those shifts.
// Returns none if their fixed ones are in the way.
fn make_room(edit draft: Draft, edit rng: Rng, person: Size, shift: Size) -> List<Size>? {
  proved require draft.schedule.has_pair(person, shift)
  proved require draft.schedule.eligible[person][shift]
  proved require draft.schedule.open_places(shift) > 0
  claim if result is some(vacated) {
    draft.schedule.can_add(person, shift)
      and every other in vacated { other < draft.candidates.size }
  }

  var week = copy draft.schedule.weeks[person], vacated = List<Size>()
  rng.shuffle(edit week)
  for at, other in week {
    invariant draft.schedule.staffed[shift] <= (old draft).schedule.staffed[shift]
    invariant every each in vacated { each < draft.candidates.size }
    invariant every each in draft.schedule.weeks[person] {
      week[at..].has(each) or not draft.schedule.clash(person, each, shift)
    }

    if draft.schedule.clash(person, other, shift) {
      if not draft.remove(person, other) { return none }
      vacated.push(other)
    }
  }

  // Sometimes they give up one more than they have to, which makes the step a trade.
  var is_trading = rng.chance(0.5)
  for other in week {
    invariant draft.schedule.staffed[shift] <= (old draft).schedule.staffed[shift]
    invariant every each in vacated { each < draft.candidates.size }
    invariant every each in draft.schedule.weeks[person] {
      not draft.schedule.clash(person, each, shift)
    }

    if not is_trading and draft.schedule.minutes_over_max(person, shift) == 0 { break }
    if draft.remove(person, other) {
      vacated.push(other)
      is_trading = false
    }
  }

  if draft.schedule.minutes_over_max(person, shift) == 0 { vacated } else { none }
}

fn offer_open_shifts(edit draft: Draft, edit rng: Rng, person: Size) {
  proved require person < draft.schedule.request.staff.size

  count = min(draft.open_shifts.size, offers_per_step)
  first = rng.between(0, draft.open_shifts.size - count)

  // Filling a shift takes it off the list, which leaves the earlier ones where they were.
  for at in reverse first..first + count {
    // Each pass shortens the list by one at most, so the next position is still in it.
    invariant at <= draft.open_shifts.size

    _ = draft.add(person, draft.open_shifts[at])
  }
}
