// Harm that a roster must never do, worded from the side of those who'd suffer it. These don't use
// the promises' idea of a clash or of a full roster, so they'd catch a mistake in either.

import ./roster
import ./src/promises
import ./src/request { Assignment, Request }
import ./src/schedule { adding }

// Nobody is expected in two places at once, even if they need no rest.
pub proof fn nobody_is_double_booked(request: Request, minute: Int, a: Assignment, b: Assignment) {
  claim if roster.build(request) returns built {
    if built.assignments.has(a) and built.assignments.has(b) and a.person == b.person {
      a.shift == b.shift
        or not (is_running(request, a.shift, minute) and is_running(request, b.shift, minute))
    }
  }
}

spec fn is_running(request: Request, shift: Size, minute: Int) -> Bool {
  request.shifts.get(shift) is some(found) and found.time.start <= minute < found.time.end
}

// Nobody sits at home all week while a shift that they could have worked is short of people.
pub proof fn nobody_is_idle_beside_a_gap(request: Request, person: Size, shift: Size) {
  require person < request.staff.size, shift < request.shifts.size
  require promises.may_work(request.staff[person], request.shifts[shift])
  require promises.length_of(request, shift) <= request.staff[person].max_minutes
  claim if roster.build(request) returns built {
    (any each in built.assignments { each.person == person })
      or promises.people_on(built.assignments, shift) == request.shifts[shift].people_needed
  }

  if roster.build(request) returns built {
    adding(request, built.assignments, Assignment { shift, person })
  }
}
