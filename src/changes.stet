// Says how a roster differs from the one that was published, and so who has to be told.

import ./gaps { Obstacles }
import ./promises
import ./published { is_displaced, nobody_is_displaced }
import ./request { Assignment, Request }
import ./schedule { Schedule, adding }

// A shift is only said to be full if nothing else keeps the person off it. Everyone on it is then
// fixed or published there.
pub type DropReason = ruled_out(Obstacles) | shift_is_full

// A published assignment that isn't in the roster.
pub data Dropped {
  assignment: Assignment,
  // Why the person can't be put back in the finished roster.
  reason: DropReason,
  // The reason in English, beginning with the person's name.
  explanation: Text,
}

// Returns those of the assignments that weren't published.
pub fn added(request: Request, assignments: [Assignment]) -> List<Assignment> {
  claim promises.are_the_added(request, assignments, result)

  were_published = Set.of(request.published)
  assignments.filter(each => not were_published.has(each))
}

// Returns the published assignments that the schedule lacks, in order of shift and then of person.
pub fn dropped(schedule: Schedule) -> List<Dropped> {
  proved require promises.nobody_can_be_added(schedule.request, schedule.listed)
  proved require nobody_is_displaced(schedule.request, schedule.listed)
  proved require every each in schedule.request.fixed { schedule.listed.has(each) }
  proved require every each in schedule.request.published {
    promises.exists(schedule.request, each)
  }

  claim promises.are_the_dropped(schedule.request, schedule.listed, result)

  schedule.dropped().map(each => explain(schedule, each))
}

fn explain(schedule: Schedule, assignment: Assignment) -> Dropped {
  proved require schedule.lacks(assignment)
  proved require not promises.keeps_rules(schedule.request, schedule.listed + [assignment])
  proved require not is_displaced(schedule.request, schedule.listed, assignment)
  claim result.assignment == assignment
  claim promises.is_true_reason(schedule.request, schedule.listed, result)

  exclusion = gaps.exclusion(schedule, assignment.person, assignment.shift)
  if exclusion.obstacles != Obstacles {} {
    return Dropped {
      assignment,
      reason: :ruled_out(exclusion.obstacles),
      explanation: exclusion.explanation,
    }
  }

  name = schedule.request.staff[assignment.person].name
  explanation = "{name} isn't needed, as the shift is full of fixed or published people"
  Dropped { assignment, reason: :shift_is_full, explanation }
}
