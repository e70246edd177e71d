// The search for a roster when nothing is published. Nobody has been promised a shift, so the
// roster is free to wander, a step at a time.

import random { Rng }
import ./chains { Goal, force, main_goals, pick_shift, step, step_count, with_most_room }
import ./cost { Cost }
import ./draft { Draft }

// A store with this few gaps gets a second try at filling them, of at most this many steps. A large
// store has so many ways to fill a gap that it gains little from more.
const few_gaps = 3
const most_steps_for_last_gaps = 30_000

pub fn improve(edit draft: Draft) {
  if draft.used_shifts.is_empty() { return }

  var rng = random.new(0)
  steps = step_count(draft)
  for goal in main_goals {
    for _ in 0..steps {
      if goal is :cover and draft.gaps_in_reach.is_empty() { break }

      shift = pick_shift(draft, edit rng, gap_chance: 0.5)
      step(edit draft, edit rng, goal, shift)
    }

    if goal is :cover and 1 <= draft.gaps_in_reach.size <= few_gaps {
      fill_last_gaps(edit draft, edit rng, 2 * min(steps, most_steps_for_last_gaps / 2))
    }
  }
}

// On its way to someone who can fill it, a gap may have to pass through a shift that needs only one
// person. No goal allows that, since it empties the shift. So this lets a copy of the draft wander
// with only its open hours to judge it, and takes the copy whenever it has better cover. Some of
// the gaps may be beyond any roster, so it doesn't hold out for all of them.
fn fill_last_gaps(edit draft: Draft, edit rng: Rng, steps: Int) {
  proved require draft.used_shifts.size > 0

  var attempt = copy draft, lead = Cost {}
  for _ in 0..steps {
    shift = pick_shift(attempt, edit rng, gap_chance: 0.25)
    var person = rng.choice(attempt.candidates[shift]) else continue
    if rng.chance(0.5) { person = with_most_room(attempt, shift, person) }

    attempt.keep()
    if not force(edit attempt, edit rng, person, shift)
        or attempt.cost_of_changes.open_minutes > 0 {
      attempt.undo()
    }

    lead = lead.plus(attempt.cost_of_changes)
    if Goal.cover.part_of(lead).is_gain() {
      draft = copy attempt
      lead = Cost {}
      if draft.gaps_in_reach.is_empty() { return }
    }
  }
}
