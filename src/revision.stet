// The search for a revision. Nearly every step drops a published assignment, so the roster can't
// wander as a fresh one does. It takes detours instead.

import random
import ./chains { shifts_with_new_work, share_new_work, step_count, steps_per_assignment }
import ./detours
import ./draft { Draft }

// Short detours go first, since they move the fewest people.
const lengths_for_gaps = [4, 16, 64, 256, 1_024]
const lengths_for_drops = [1, 4, 16, 1, 4, 16, 1, 4, 16]

// Even if every part runs to its end, this takes about as long as a fresh build's four goals.
pub fn improve(edit draft: Draft) {
  if draft.used_shifts.is_empty() { return }

  var rng = random.new(0)

  // New work has steps of its own at the end, so it gets fewer here.
  steps = step_count(draft) - steps_per_assignment / 2 * shifts_with_new_work(draft).size
  for length in lengths_for_gaps { detours.fill_gaps(edit draft, edit rng, length, steps / 2) }
  for length in lengths_for_drops {
    detours.win_back_drops(edit draft, edit rng, length, steps / 10)
  }

  share_new_work(edit draft, edit rng)
}
