// Random chains of swaps, which reach rosters that no single swap leads to. Each step forces
// someone onto a shift, takes away whatever is in the way, and offers that to others. The
// searches in fresh.stet, revision.stet and agency.stet are all made of these steps.

import random { Rng }
import ./cost { Cost }
import ./draft { Draft }

// Steps are counted and not timed, so that a request gives the same roster on every machine.
pub const steps_per_assignment = 100
pub const least_steps = 2_000

// This keeps a step quick in a store that has thousands of gaps. Each gap still gets every chance
// later, when the roster is settled.
const offers_per_step = 64

// The search works on one goal at a time, in this order. A step is kept unless it's a loss for that
// goal or an earlier one, so the roster can wander until it finds a way forward. Fairness is to
// the shifts, in spreading the gaps, and then to the people.
pub type Goal = cover | agency | contracts | fairness | everything

// Agency hours have a search of their own, which most stores don't need.
pub const main_goals = [Goal.cover, Goal.contracts, Goal.fairness, Goal.everything]

pub table Goal.part_of(self, price: Cost) -> Cost {
  :cover      | _ => Cost { empty_shifts: price.empty_shifts, open_places: price.open_places, new_work: price.new_work }
  :agency     | _ => Cost { ..price.without_fairness(), minutes_under_contract: 0 }
  :contracts  | _ => price.without_fairness()
  :fairness   | _ => Cost { ..price, uneven_hours: 0 }
  :everything | _ => price
}

// Returns how many steps to spend on each goal.
pub fn step_count(draft: Draft) -> Int {
  var steps = least_steps
  for people in draft.movable { steps += steps_per_assignment * people.size }
  steps
}

// Works on the goals after cover, as the last part of a revision or of saving agency hours. A step
// onto a shift that's full of published people could only drop one of them, so this keeps to the
// gaps and the shifts that have someone new.
pub fn share_new_work(edit draft: Draft, edit rng: Rng) {
  var shifts = shifts_with_new_work(draft)
  steps = least_steps / 10 + steps_per_assignment * shifts.size
  shifts.extend(draft.gaps_in_reach)
  for goal in main_goals[1..] {
    for _ in 0..steps {
      shift = rng.choice(shifts) else return
      step(edit draft, edit rng, goal, shift)
    }
  }
}

// Returns the shift of each assignment that's neither fixed nor published.
pub fn shifts_with_new_work(draft: Draft) -> List<Size> {
  claim every shift in result { shift < draft.candidates.size }

  var shifts = List<Size>()
  for shift, people in draft.movable {
    for person in people {
      if not draft.schedule.booked[shift][person] { shifts.push(shift) }
    }
  }

  shifts
}

// Forces someone onto the shift, unless that's a loss for the goal.
pub fn step(edit draft: Draft, edit rng: Rng, goal: Goal, shift: Size) {
  proved require shift < draft.candidates.size

  person = rng.choice(draft.candidates[shift]) else return
  draft.keep()
  if not force(edit draft, edit rng, person, shift)
      or goal.part_of(draft.cost_of_changes).is_loss() {
    draft.undo()
  }
}

// Puts the person on the shift, whatever is in the way. Returns false if it had to give up partway.
pub fn force(edit draft: Draft, edit rng: Rng, person: Size, shift: Size) -> Bool {
  proved require shift < draft.candidates.size, draft.candidates[shift].has(person)

  if draft.schedule.weeks[person].has(shift) { return false }

  var displaced: Size? = none
  if draft.schedule.open_places(shift) == 0 {
    holder = rng.choice(draft.movable[shift]) else return false
    if not draft.remove(holder, shift) { panic("a movable person can be removed") }
    displaced = holder
  }

  vacated = make_room(edit draft, edit rng, person, shift) else return false
  if not draft.add(person, shift) { panic("room was made") }
  for other in vacated { _ = draft.fill(other) }

  offer_gaps(edit draft, edit rng, person)
  if displaced is some(holder) { offer_gaps(edit draft, edit rng, holder) }
  true
}

// With a chance of `gap_chance` this picks a gap, if there is one. Otherwise it picks any shift
// that needs people. The others mustn't use up steps, or even change which numbers are drawn.
pub fn pick_shift(draft: Draft, edit rng: Rng, gap_chance: F64) -> Size {
  proved require draft.used_shifts.size > 0
  claim result < draft.candidates.size

  if rng.chance(gap_chance) and rng.choice(draft.gaps_in_reach) is some(shift) { return shift }
  draft.used_shifts[rng.below(draft.used_shifts.size)]
}

// Returns the candidate whom the shift would take least far over their maximum, or `person` in a
// tie. Few people have hours to spare in a roster that's nearly full, so chance seldom picks them.
pub fn with_most_room(draft: Draft, shift: Size, person: Size) -> Size {
  proved require shift < draft.candidates.size, draft.candidates[shift].has(person)
  claim draft.candidates[shift].has(result)

  var best = person, least = draft.schedule.minutes_over_max(person, shift)
  for other in draft.candidates[shift] {
    excess = draft.schedule.minutes_over_max(other, shift)
    if excess < least { (best, least) = (other, excess) }
  }

  best
}

// Takes the person off other shifts until they could work this one, and returns those shifts.
// Returns none if their immovable ones are in the way.
fn make_room(edit draft: Draft, edit rng: Rng, person: Size, shift: Size) -> List<Size>? {
  proved require draft.schedule.has_pair(person, shift)
  proved require draft.schedule.eligible[person][shift]
  proved require draft.schedule.open_places(shift) > 0
  claim if result is some(vacated) {
    draft.schedule.can_add(person, shift)
      and every other in vacated { other < draft.candidates.size }
  }

  var week = copy draft.schedule.weeks[person], vacated = List<Size>()
  rng.shuffle(edit week)
  for at, other in week {
    invariant draft.schedule.staffed[shift] <= (old draft).schedule.staffed[shift]
    invariant every each in vacated { each < draft.candidates.size }
    invariant every each in draft.schedule.weeks[person] {
      week[at..].has(each) or not draft.schedule.clash(person, each, shift)
    }

    if draft.schedule.clash(person, other, shift) {
      if not draft.remove(person, other) { return none }
      vacated.push(other)
    }
  }

  // Sometimes they give up one more than they have to, which makes the step a trade.
  var is_trading = rng.chance(0.5)
  for other in week {
    invariant draft.schedule.staffed[shift] <= (old draft).schedule.staffed[shift]
    invariant every each in vacated { each < draft.candidates.size }
    invariant every each in draft.schedule.weeks[person] {
      not draft.schedule.clash(person, each, shift)
    }

    if not is_trading and draft.schedule.minutes_over_max(person, shift) == 0 { break }
    if draft.remove(person, other) {
      vacated.push(other)
      is_trading = false
    }
  }

  if draft.schedule.minutes_over_max(person, shift) == 0 { vacated } else { none }
}

fn offer_gaps(edit draft: Draft, edit rng: Rng, person: Size) {
  proved require person < draft.schedule.request.staff.size

  count = min(draft.gaps_in_reach.size, offers_per_step)
  first = rng.between(0, draft.gaps_in_reach.size - count)

  // Filling a shift takes it off the list, which leaves the earlier ones where they were.
  for at in reverse first..first + count {
    // Each pass shortens the list by one at most, so the next position is still in it.
    invariant at <= draft.gaps_in_reach.size

    _ = draft.add(person, draft.gaps_in_reach[at])
  }
}
