// Fills a week's shifts from the staff's skills, availability and contracted hours.

import ./src/request { Request, Assignment, Person }
import ./src/schedule { Schedule }
import ./src/search

// One person's hours this week.
pub data Hours {
  scheduled_minutes: Int,
  // These two are 0 or more, and at least one of them is 0.
  minutes_under_contract: Int,
  minutes_over_contract: Int,
}

pub data Roster {
  // These include the fixed ones, and are in order of shift and then of person.
  assignments: List<Assignment>,
  // There's one for each person, in the order of the request's staff.
  hours: List<Hours>,
}

pub type FixedFault = no_such_shift | no_such_person | too_many_people | ruled_out

// Says why a fixed assignment can't be kept, given those before it.
pub data BadFixedAssignment {
  // Its position in the request's fixed assignments.
  position: Size,
  fault: FixedFault,
}

// Builds the week's roster. The same request always gives the same roster.
export fn build(request: Request) -> Roster fails BadFixedAssignment {
  schedule = search.complete(schedule_fixed(request))

  var assignments = schedule.assignments()
  assignments.sort_by(assignment => (assignment.shift, assignment.person))
  hours =
    List.filled_by(request.staff.size, at => hours_of(request.staff[at], schedule.minutes[at]))
  Roster { assignments, hours }
}

// Returns a schedule that has just the fixed assignments.
fn schedule_fixed(request: Request) -> Schedule fails BadFixedAssignment {
  var schedule = Schedule(request)
  for position, fixed in request.fixed {
    is_known = fixed.shift < request.shifts.size and fixed.person < request.staff.size
    if not (is_known and schedule.add_fixed(fixed.person, fixed.shift)) {
      fail refusal(schedule, position, fixed)
    }
  }

  schedule
}

fn refusal(schedule: Schedule, position: Size, fixed: Assignment) -> BadFixedAssignment {
  fault: FixedFault = if fixed.shift >= schedule.request.shifts.size {
    :no_such_shift
  } else if fixed.person >= schedule.request.staff.size {
    :no_such_person
  } else if schedule.open_places(fixed.shift) == 0 {
    :too_many_people
  } else {
    :ruled_out
  }

  BadFixedAssignment { position, fault }
}

fn hours_of(person: Person, scheduled_minutes: Int) -> Hours {
  Hours {
    scheduled_minutes,
    minutes_under_contract: max(person.contracted_minutes - scheduled_minutes, 0),
    minutes_over_contract: max(scheduled_minutes - person.contracted_minutes, 0),
  }
}
