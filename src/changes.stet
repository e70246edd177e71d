// Says how a roster differs from the one that was published, and so who has to be told.

import ./gaps { Obstacles }
import ./request { Assignment, Request }
import ./schedule { Schedule }

// A shift is only said to be full if nothing else keeps the person off it. Everyone on it is then
// fixed or published there.
pub type DropReason = ruled_out(Obstacles) | shift_is_full

// A published assignment that isn't in the roster.
pub data Dropped {
  assignment: Assignment,
  // Why the person can't be put back in the finished roster.
  reason: DropReason,
  // The reason in English, beginning with the person's name.
  explanation: Text,
}

// Returns those of the assignments that weren't published.
pub fn added(request: Request, assignments: [Assignment]) -> List<Assignment> {
  published = Set.of(request.published)
  assignments.filter(each => not published.has(each))
}

// Returns the published assignments that the schedule lacks, in order of shift and then of person.
pub fn dropped(schedule: Schedule) -> List<Dropped> {
  schedule.dropped().map(each => explain(schedule, each))
}

fn explain(schedule: Schedule, assignment: Assignment) -> Dropped {
  exclusion = gaps.exclusion(schedule, assignment.person, assignment.shift)
  if exclusion.obstacles != Obstacles {} {
    return Dropped {
      assignment,
      reason: :ruled_out(exclusion.obstacles),
      explanation: exclusion.explanation,
    }
  }

  name = schedule.request.staff[assignment.person].name
  explanation = "{name} isn't needed, as the shift is full of fixed or published people"
  Dropped { assignment, reason: :shift_is_full, explanation }
}
