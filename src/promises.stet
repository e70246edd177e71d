// The rules of NOTES.md, as the claims state them. Nothing here runs, or calls the code that it
// judges.

import /roster { Hours }
import ./changes { Dropped }
import ./gaps { Gap, Obstacles }
import ./refusals { BadFixedAssignment, BadPublishedAssignment, FixedFault }
import ./request { Assignment, Person, Request, Shift, Span }

pub spec fn has_skills(person: Person, shift: Shift) -> Bool {
  every skill in shift.skills { person.skills.has(skill) }
}

pub spec fn is_free_at(person: Person, minute: Int) -> Bool {
  any span in person.availability { span.start <= minute < span.end }
}

pub spec fn is_free_during(person: Person, time: Span) -> Bool {
  every minute in time.start..time.end { is_free_at(person, minute) }
}

pub spec fn rests_between(person: Person, a: Span, b: Span) -> Bool {
  b.start - a.end >= person.rest_minutes or a.start - b.end >= person.rest_minutes
}

// The rules that don't depend on the person's other shifts this week.
pub spec fn may_work(person: Person, shift: Shift) -> Bool {
  has_skills(person, shift)
    and is_free_during(person, shift.time)
    and every past in person.history { rests_between(person, past.time, shift.time) }
}

pub spec fn exists(request: Request, assignment: Assignment) -> Bool {
  assignment.shift < request.shifts.size and assignment.person < request.staff.size
}

pub spec fn is_closed(request: Request, shift: Int) -> Bool {
  found = request.shifts.get(shift) else return false
  request.cutoff is some(cutoff) and found.time.start < cutoff
}

// The assignment is fixed or published.
pub spec fn is_booked(request: Request, assignment: Assignment) -> Bool {
  request.fixed.has(assignment) or request.published.has(assignment)
}

// The shift is closed, and the person isn't one of those that it keeps.
pub spec fn is_shut_out(request: Request, assignment: Assignment) -> Bool {
  is_closed(request, assignment.shift) and not is_booked(request, assignment)
}

pub spec fn length_of(request: Request, shift: Int) -> Int {
  claim result >= 0

  if request.shifts.get(shift) is some(found) { found.time.end - found.time.start } else { 0 }
}

pub spec fn minutes_worked(request: Request, assignments: [Assignment], person: Int) -> Int {
  assignments.sum(each => if each.person == person { length_of(request, each.shift) } else { 0 })
}

pub spec fn unpopularity_of(request: Request, shift: Int) -> Int {
  claim result >= 0

  if request.shifts.get(shift) is some(found) { found.unpopularity } else { 0 }
}

// The unpopularity of the person's shifts, both past and present.
pub spec fn points_of(request: Request, assignments: [Assignment], person: Int) -> Int {
  worker = request.staff.get(person) else return 0
  worker.history.sum(past => past.unpopularity) + assignments.sum(each => if each.person == person {
    unpopularity_of(request, each.shift)
  } else {
    0
  })
}

pub spec fn people_on(assignments: [Assignment], shift: Int) -> Int {
  assignments.count(each => each.shift == shift)
}

// Everyone has the skills for their shifts, is available for them, and has rested since their past
// ones.
pub spec fn all_may_work(request: Request, assignments: [Assignment]) -> Bool {
  every each in assignments {
    exists(request, each) and may_work(request.staff[each.person], request.shifts[each.shift])
  }
}

pub spec fn all_rest(request: Request, assignments: [Assignment]) -> Bool {
  every a in assignments {
    every b in assignments {
      if exists(request, a) and exists(request, b) and a.person == b.person and a.shift != b.shift {
        rests_between(
          request.staff[a.person],
          request.shifts[a.shift].time,
          request.shifts[b.shift].time,
        )
      }
    }
  }
}

pub spec fn none_overworked(request: Request, assignments: [Assignment]) -> Bool {
  every person in 0..request.staff.size {
    minutes_worked(request, assignments, person) <= request.staff[person].max_minutes
  }
}

pub spec fn none_overstaffed(request: Request, assignments: [Assignment]) -> Bool {
  every shift in 0..request.shifts.size {
    people_on(assignments, shift) <= request.shifts[shift].people_needed
  }
}

pub spec fn none_repeated(assignments: [Assignment]) -> Bool {
  every each: Assignment { assignments.count_of(each) <= 1 }
}

pub spec fn none_shut_out(request: Request, assignments: [Assignment]) -> Bool {
  every each in assignments { not is_shut_out(request, each) }
}

pub spec fn keeps_rules(request: Request, assignments: [Assignment]) -> Bool {
  all_may_work(request, assignments)
    and all_rest(request, assignments)
    and none_overworked(request, assignments)
    and none_overstaffed(request, assignments)
    and none_repeated(assignments)
    and none_shut_out(request, assignments)
}

// Adding any person to any shift would break a rule.
pub spec fn nobody_can_be_added(request: Request, assignments: [Assignment]) -> Bool {
  every added: Assignment { not keeps_rules(request, assignments + [added]) }
}

pub spec fn is_empty(request: Request, assignments: [Assignment], shift: Int) -> Bool {
  found = request.shifts.get(shift) else return false
  found.people_needed > 0 and people_on(assignments, shift) == 0
}

// The shift is empty, and a person could move to it without breaking a rule, by giving up an
// assignment whose shift has someone else on it.
pub spec fn could_cover(
  request: Request,
  assignments: [Assignment],
  given_up: Assignment,
  shift: Size,
) -> Bool {
  rest = assignments.filter(each => each != given_up)
  is_empty(request, assignments, shift)
    and not is_closed(request, shift)
    and assignments.has(given_up)
    and people_on(assignments, given_up.shift) > 1
    and keeps_rules(request, rest + [Assignment { shift, person: given_up.person }])
}

// Giving up the assignment couldn't cover any empty shift.
pub spec fn covers_nothing(
  request: Request,
  assignments: [Assignment],
  given_up: Assignment,
) -> Bool {
  every shift: Size { not could_cover(request, assignments, given_up, shift) }
}

// Nobody could move to an empty shift, unless they left one that's fixed for them or closed.
pub spec fn nobody_can_be_spared(request: Request, assignments: [Assignment]) -> Bool {
  every given_up in assignments {
    request.fixed.has(given_up)
      or is_closed(request, given_up.shift)
      or covers_nothing(request, assignments, given_up)
  }
}

// The assignment could be added without breaking a rule, in place of someone on its shift who's
// neither fixed nor published there.
pub spec fn could_replace(
  request: Request,
  assignments: [Assignment],
  wanted: Assignment,
  other: Assignment,
) -> Bool {
  assignments.has(other)
    and other.shift == wanted.shift
    and not is_booked(request, other)
    and keeps_rules(request, assignments.filter(each => each != other) + [wanted])
}

// Each published assignment is kept, unless putting it back would break a rule, even in place of
// someone who's neither fixed nor published on its shift.
pub spec fn nobody_can_be_put_back(request: Request, assignments: [Assignment]) -> Bool {
  every wanted in request.published {
    assignments.has(wanted)
      or (not keeps_rules(request, assignments + [wanted])
        and every other: Assignment { not could_replace(request, assignments, wanted, other) })
  }
}

// The same assignments, without any repeats.
pub spec fn once_each(assignments: [Assignment]) -> [Assignment] {
  claim every each: Assignment { result.count_of(each) == Int(assignments.has(each)) }

  last = assignments.last() else return []
  earlier = once_each(assignments[..assignments.size - 1])
  if earlier.has(last) { earlier } else { earlier + [last] }
}

// The fixed and published assignments, as one roster.
pub spec fn bookings(request: Request) -> [Assignment] {
  once_each(request.fixed + request.published)
}

pub spec fn has_no_gap(request: Request, assignments: [Assignment]) -> Bool {
  every shift in 0..request.shifts.size {
    people_on(assignments, shift) == request.shifts[shift].people_needed
  }
}

// That roster, with the colleague on the lost assignment's shift in its place. They may be someone
// who's already fixed or published there.
pub spec fn handed_over(request: Request, lost: Assignment, colleague: Size) -> [Assignment] {
  rest = bookings(request).filter(each => each != lost)
  once_each(rest + [Assignment { shift: lost.shift, person: colleague }])
}

// Handing the published assignment to the colleague, and changing nothing else, would keep every
// rule and leave no gap.
pub spec fn could_hand_over(request: Request, lost: Assignment, colleague: Size) -> Bool {
  handed = handed_over(request, lost, colleague)
  exists(request, lost)
    and request.published.has(lost)
    and not request.fixed.has(lost)
    and not is_closed(request, lost.shift)
    and keeps_rules(request, handed)
    and has_no_gap(request, handed)
}

pub spec fn one_drop_would_do(request: Request) -> Bool {
  any lost in request.published {
    any colleague: Size { could_hand_over(request, lost, colleague) }
  }
}

pub spec fn is_agency(request: Request, person: Int) -> Bool {
  request.staff.get(person) is some(found) and found.is_agency
}

// An agency worker holds the assignment, and the person is one of the store's own staff, who could
// take their place without breaking a rule.
pub spec fn could_take_over(
  request: Request,
  assignments: [Assignment],
  held: Assignment,
  person: Size,
) -> Bool {
  rest = assignments.filter(each => each != held)
  is_agency(request, held.person)
    and not is_agency(request, person)
    and keeps_rules(request, rest + [Assignment { shift: held.shift, person }])
}

// Rule 4, 11 or 12 keeps the assignment from being given to the person.
pub spec fn outranks(request: Request, held: Assignment, person: Size) -> Bool {
  request.fixed.has(held)
    or is_closed(request, held.shift)
    or (request.published.has(held)
      and not request.published.has(Assignment { shift: held.shift, person }))
}

// No agency worker has a shift that one of the store's own staff could simply take in their place.
pub spec fn agency_is_last_resort(request: Request, assignments: [Assignment]) -> Bool {
  every held in assignments {
    every person: Size {
      if could_take_over(request, assignments, held, person) { outranks(request, held, person) }
    }
  }
}

// The obstacles are all that rules the person out of the shift, and each of them is real.
pub spec fn are_exact(
  request: Request,
  assignments: [Assignment],
  wanted: Assignment,
  obstacles: Obstacles,
) -> Bool {
  if not exists(request, wanted) { return false }
  if assignments.has(wanted) { return obstacles == Obstacles { is_already_on_it: true } }

  person = request.staff[wanted.person]
  shift = request.shifts[wanted.shift]
  total = minutes_worked(request, assignments, wanted.person) + length_of(request, wanted.shift)
  not obstacles.is_already_on_it
    and obstacles.is_closed == is_shut_out(request, wanted)
    and obstacles.missing_skills == shift.skills.filter(skill => not person.skills.has(skill))
    and obstacles.is_unavailable == not is_free_during(person, shift.time)
    and obstacles.minutes_over_max == max(total - person.max_minutes, 0)
    and every other: Size {
      obstacles.clashing_shifts.has(other)
        == (other < request.shifts.size
          and assignments.has(Assignment { shift: other, person: wanted.person })
          and not rests_between(person, request.shifts[other].time, shift.time))
    }
    and every at: Size {
      obstacles.clashing_history.has(at)
        == (at < person.history.size
          and not rests_between(person, person.history[at].time, shift.time))
    }
}

// The gap is real, and it names at least one obstacle for each person.
pub spec fn is_explained(request: Request, assignments: [Assignment], gap: Gap) -> Bool {
  gap.shift < request.shifts.size
    and gap.open_places
      == request.shifts[gap.shift].people_needed - people_on(assignments, gap.shift)
    and gap.open_places > 0
    and gap.exclusions.size == request.staff.size
    and every person, exclusion in gap.exclusions {
      exclusion.obstacles != Obstacles {}
        and are_exact(
          request,
          assignments,
          Assignment { shift: gap.shift, person },
          exclusion.obstacles,
        )
    }
}

// There's an explained gap for each shift that's short of people, and for no other.
pub spec fn are_the_gaps(request: Request, assignments: [Assignment], gaps: [Gap]) -> Bool {
  (every gap in gaps { is_explained(request, assignments, gap) })
    and every shift in 0..request.shifts.size {
      gaps.count(gap => gap.shift == shift)
        == Int(people_on(assignments, shift) < request.shifts[shift].people_needed)
    }
}

// These are the assignments that weren't published, in the order that they have in the roster.
pub spec fn are_the_added(
  request: Request,
  assignments: [Assignment],
  added: [Assignment],
) -> Bool {
  added == assignments.filter(each => not request.published.has(each))
}

// These are the published assignments that aren't in the roster, once each and in order, with true
// reasons.
pub spec fn are_the_dropped(
  request: Request,
  assignments: [Assignment],
  dropped: [Dropped],
) -> Bool {
  (every wanted: Assignment {
    (any each in dropped { each.assignment == wanted })
      == (request.published.has(wanted) and not assignments.has(wanted))
  })
    and (every each in dropped { is_true_reason(request, assignments, each) })
    and every at in 1..dropped.size { precedes(dropped[at - 1].assignment, dropped[at].assignment) }
}

pub spec fn is_true_reason(request: Request, assignments: [Assignment], dropped: Dropped) -> Bool {
  wanted = dropped.assignment
  match dropped.reason {
    :ruled_out(obstacles) =>
      obstacles != Obstacles {} and are_exact(request, assignments, wanted, obstacles)
    :shift_is_full => exists(request, wanted)
      and are_exact(request, assignments, wanted, Obstacles {})
      and people_on(assignments, wanted.shift) == request.shifts[wanted.shift].people_needed
      and every other in assignments { other.shift != wanted.shift or is_booked(request, other) }
  }
}

// The scheduled hours are the total of the person's shifts. Adding the hours under contract, or
// taking away those over it, gives their contract.
pub spec fn are_the_hours(
  request: Request,
  assignments: [Assignment],
  person: Int,
  hours: Hours,
) -> Bool {
  0 <= person < request.staff.size
    and hours.scheduled_minutes == minutes_worked(request, assignments, person)
    and hours.scheduled_minutes + hours.minutes_under_contract - hours.minutes_over_contract
      == request.staff[person].contracted_minutes
    and min(hours.minutes_under_contract, hours.minutes_over_contract) == 0
}

// Assignments are ordered by shift, and then by person.
pub spec fn precedes(a: Assignment, b: Assignment) -> Bool {
  (a.shift, a.person) < (b.shift, b.person)
}

pub spec fn are_in_order(assignments: [Assignment]) -> Bool {
  every at in 1..assignments.size { precedes(assignments[at - 1], assignments[at]) }
}

pub spec fn gaps_are_in_order(gaps: [Gap]) -> Bool {
  every at in 1..gaps.size { gaps[at - 1].shift < gaps[at].shift }
}

// The refusal blames the first fixed assignment that breaks a rule, and its reason is true.
pub spec fn is_justified_for_fixed(request: Request, refusal: BadFixedAssignment) -> Bool {
  if refusal.position >= request.fixed.size { return false }

  earlier = request.fixed[..refusal.position]
  blamed = request.fixed[refusal.position]
  keeps_rules(request, earlier)
    and not keeps_rules(request, earlier + [blamed])
    and is_true_fault(request, earlier, blamed, refusal.fault)
}

// The assignments that a request is refused for if they break a rule, among the fixed ones and the
// first `count` published ones. Those that are published are only listed once.
pub spec fn binding(request: Request, count: Int) -> [Assignment] {
  last = request.published.get(count - 1) else return request.fixed
  earlier = binding(request, count - 1)
  is_binding = is_closed(request, last.shift) or not exists(request, last)
  if is_binding and not earlier.has(last) { earlier + [last] } else { earlier }
}

// The refusal blames the first published assignment that's binding and breaks a rule, and its
// reason is true.
pub spec fn is_justified_for_published(request: Request, refusal: BadPublishedAssignment) -> Bool {
  if refusal.position >= request.published.size { return false }

  earlier = binding(request, refusal.position)
  keeps_rules(request, earlier)
    and not keeps_rules(request, binding(request, refusal.position + 1))
    and is_true_fault(request, earlier, request.published[refusal.position], refusal.fault)
}

pub spec fn is_true_fault(
  request: Request,
  earlier: [Assignment],
  blamed: Assignment,
  fault: FixedFault,
) -> Bool {
  match fault {
    :no_such_shift => blamed.shift >= request.shifts.size
    :no_such_person => blamed.person >= request.staff.size
    // Other people have taken every place.
    :too_many_people => exists(request, blamed)
      and not earlier.has(blamed)
      and people_on(earlier, blamed.shift) == request.shifts[blamed.shift].people_needed
    :ruled_out(obstacles) =>
      obstacles != Obstacles {} and are_exact(request, earlier, blamed, obstacles)
  }
}
