// Harm that a roster must never do, worded from the side of those who'd suffer it. These don't use
// the promises' idea of a clash or of a full roster, so they'd catch a mistake in either.

import ./roster
import ./src/promises
import ./src/request { Assignment, Request }
import ./src/schedule { adding, leaving }

// Nobody is expected in two places at once, even if they need no rest.
pub proof fn nobody_is_double_booked(request: Request, minute: Int, a: Assignment, b: Assignment) {
  claim if roster.build(request) returns built {
    if built.assignments.has(a) and built.assignments.has(b) and a.person == b.person {
      a.shift == b.shift
        or not (is_running(request, a.shift, minute) and is_running(request, b.shift, minute))
    }
  }
}

spec fn is_running(request: Request, shift: Size, minute: Int) -> Bool {
  request.shifts.get(shift) is some(found) and found.time.start <= minute < found.time.end
}

// Nobody sits at home all week while a shift that they could still work is short of people.
pub proof fn nobody_is_idle_beside_a_gap(request: Request, person: Size, shift: Size) {
  require person < request.staff.size, shift < request.shifts.size
  require not promises.is_closed(request, shift)
  require promises.may_work(request.staff[person], request.shifts[shift])
  require promises.length_of(request, shift) <= request.staff[person].max_minutes
  claim if roster.build(request) returns built {
    (any each in built.assignments { each.person == person })
      or promises.people_on(built.assignments, shift) == request.shifts[shift].people_needed
  }

  if roster.build(request) returns built {
    adding(request, built.assignments, Assignment { shift, person })
    prove not promises.keeps_rules(request, built.assignments + [Assignment { shift, person }])
    prove if every each in built.assignments { each.person != person } {
      promises.minutes_worked(request, built.assignments, person) == 0
    }
  }
}

// A shift isn't shut while someone who could have worked it spends their only shift of the week
// beside a colleague, unless the manager put them there, or it's too late to change either shift.
pub proof fn no_shift_is_shut_beside_a_pair(request: Request, only: Assignment, shift: Size) {
  require only.person < request.staff.size, shift < request.shifts.size
  require request.shifts[shift].people_needed > 0, not request.fixed.has(only)
  require not promises.is_closed(request, shift), not promises.is_closed(request, only.shift)
  require promises.may_work(request.staff[only.person], request.shifts[shift])
  require promises.length_of(request, shift) <= request.staff[only.person].max_minutes
  claim if roster.build(request) returns built {
    if built.assignments.has(only)
        and (every each in built.assignments { each.person != only.person or each == only })
        and promises.people_on(built.assignments, only.shift) > 1 {
      promises.people_on(built.assignments, shift) > 0
    }
  }

  if roster.build(request) returns built {
    rest = built.assignments.filter(each => each != only)
    leaving(request, built.assignments, only)
    adding(request, rest, Assignment { shift, person: only.person })
    prove if every each in built.assignments { each.person != only.person or each == only } {
      promises.minutes_worked(request, rest, only.person) == 0
        and every each in rest { each.person != only.person }
    }

    prove not promises.is_shut_out(request, Assignment { shift, person: only.person })
    prove promises.people_on(rest, shift) <= promises.people_on(built.assignments, shift)

    // This is rule 10, for their only shift.
    prove if built.assignments.has(only) {
      promises.covers_nothing(request, built.assignments, only)
    }

    prove if built.assignments.has(only) {
      not promises.could_cover(request, built.assignments, only, shift)
    }
  }
}

// Nobody turns up for a shift that they've lost, or misses one that they've gained. If they go by
// what was published and what they're told, they work just what the roster says.
pub proof fn nobody_is_left_untold(request: Request, assignment: Assignment) {
  claim if roster.build(request) returns built {
    is_told_not_to = any each in built.dropped { each.assignment == assignment }
    built.assignments.has(assignment)
      == (built.added.has(assignment) or (request.published.has(assignment) and not is_told_not_to))
  }
}

// Nobody is left with no work all week while a shift that they were promised, and could still work,
// goes to someone who wasn't promised it.
pub proof fn nobody_is_sent_home_for_a_stand_in(
  request: Request,
  promised: Assignment,
  stand_in: Assignment,
) {
  require promises.exists(request, promised), request.published.has(promised)
  require promises.may_work(request.staff[promised.person], request.shifts[promised.shift])
  require promises.length_of(request, promised.shift) <= request.staff[promised.person].max_minutes
  require stand_in.shift == promised.shift
  require not request.published.has(stand_in), not request.fixed.has(stand_in)
  claim if roster.build(request) returns built {
    if built.assignments.has(stand_in) {
      any each in built.assignments { each.person == promised.person }
    }
  }

  if roster.build(request) returns built {
    rest = built.assignments.filter(each => each != stand_in)
    leaving(request, built.assignments, stand_in)
    adding(request, rest, promised)
    prove if built.assignments.has(stand_in) {
      promises.people_on(rest, promised.shift)
        < promises.people_on(built.assignments, promised.shift)
    }

    prove if every each in built.assignments { each.person != promised.person } {
      promises.minutes_worked(request, rest, promised.person) == 0
        and not promises.could_replace(request, built.assignments, promised, stand_in)
        and every each in rest { each.person != promised.person }
    } by {
      prove every each in rest { each.person != promised.person }
    }
  }
}

// The store doesn't pay an agency for a shift while one of its own staff, who could have worked it,
// sits at home all week, unless the manager asked for that worker or has already promised them it.
pub proof fn nobody_is_idle_beside_an_agency_worker(
  request: Request,
  own: Size,
  hired: Assignment,
) {
  require promises.exists(request, hired), own < request.staff.size
  require request.staff[hired.person].is_agency, not request.staff[own].is_agency
  require not request.fixed.has(hired), not request.published.has(hired)
  require promises.may_work(request.staff[own], request.shifts[hired.shift])
  require promises.length_of(request, hired.shift) <= request.staff[own].max_minutes
  claim if roster.build(request) returns built {
    if built.assignments.has(hired) {
      any each in built.assignments { each.person == own }
    }
  }

  if roster.build(request) returns built {
    rest = built.assignments.filter(each => each != hired)
    leaving(request, built.assignments, hired)
    adding(request, rest, Assignment { shift: hired.shift, person: own })
    prove if built.assignments.has(hired) {
      promises.people_on(rest, hired.shift) < promises.people_on(built.assignments, hired.shift)
    }

    prove if built.assignments.has(hired) {
      not promises.is_closed(request, hired.shift)
        and not promises.could_take_over(request, built.assignments, hired, own)
    }

    prove if every each in built.assignments { each.person != own } {
      promises.minutes_worked(request, rest, own) == 0 and every each in rest { each.person != own }
    }
  }
}
