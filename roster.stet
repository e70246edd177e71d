// Fills a week's shifts from the staff's skills, availability and contracted hours.

import ./src/agency { reordering_keeps_last_resort }
import ./src/chains
import ./src/changes { Dropped }
import ./src/cost { Cost, Load }
import ./src/gaps { Gap }
import ./src/handover
import ./src/promises
import ./src/published { binding_less, reordering_puts_nobody_back }
import ./src/refusals { BadFixedAssignment, BadPublishedAssignment }
import ./src/request { Request, Assignment, Person, Shift, Time }
import ./src/schedule {
  Schedule, immovable_are_listed, neighbors_differ, reordering, reordering_leaves_no_room,
  reordering_spares_nobody,
}
import ./src/search

// One person's hours this week.
pub data Hours {
  scheduled_minutes: Int,
  // These two are 0 or more, and at least one of them is 0.
  minutes_under_contract: Int,
  minutes_over_contract: Int,
}

pub data Roster {
  // These include the fixed ones, and are in order of shift and then of person.
  assignments: List<Assignment>,
  // There's one for each person, in the order of the request's staff.
  hours: List<Hours>,
  // These are in order of shift.
  gaps: List<Gap>,
  // The assignments that weren't published, including fixed ones, in the same order as above.
  added: List<Assignment>,
  // The published assignments that aren't in the roster, in that order too.
  dropped: List<Dropped>,
}

// Builds the week's roster. The same request always gives the same roster.
export fn build(request: Request) -> Roster fails BadFixedAssignment | BadPublishedAssignment {
  claim terminates

  // The only internal error that's left is an overflow in one of the sums that guide the search,
  // which would take billions of shifts or assignments. Keep all three names, even if `stet prove`
  // says that the list doesn't need one. The proof fails without any one of them.
  claim never panics except [Load.plus, Cost.plus, chains.step_count]

  // Rules 8 and 9. A request is only refused if the assignments that can't be dropped break a rule
  // by themselves, and the fixed ones are judged first.
  claim succeeds == promises.keeps_rules(request, promises.binding(request, request.published.size))
  claim (fails BadFixedAssignment) == not promises.keeps_rules(request, request.fixed)
  claim if fails BadFixedAssignment(refused) { promises.is_justified_for_fixed(request, refused) }
  claim if fails BadPublishedAssignment(refused) {
    promises.is_justified_for_published(request, refused)
  }

  // Rules 1 to 5 in NOTES.md.
  claim if succeeds { promises.keeps_rules(request, result.assignments) }
  claim if succeeds {
    every fixed in request.fixed { result.assignments.has(fixed) }
  }

  // Rules 6 and 7.
  claim if succeeds { promises.nobody_can_be_added(request, result.assignments) }
  claim if succeeds {
    promises.are_the_gaps(request, result.assignments, result.gaps)
  }

  claim if succeeds { result.hours.size == request.staff.size }
  claim if succeeds {
    every person, hours in result.hours {
      promises.are_the_hours(request, result.assignments, person, hours)
    }
  }

  // Rule 10.
  claim if succeeds { promises.nobody_can_be_spared(request, result.assignments) }

  // Rule 11.
  claim if succeeds {
    every each: Assignment {
      if promises.is_closed(request, each.shift) {
        result.assignments.has(each) == (request.fixed.has(each) or request.published.has(each))
      }
    }
  }

  // Rule 12.
  claim if succeeds { promises.nobody_can_be_put_back(request, result.assignments) }

  // Rule 13.
  claim if succeeds {
    promises.are_the_added(request, result.assignments, result.added)
  }

  claim if succeeds {
    promises.are_the_dropped(request, result.assignments, result.dropped)
  }

  // Rule 14.
  claim if succeeds { promises.agency_is_last_resort(request, result.assignments) }

  // Rule 15.
  claim if succeeds and promises.one_drop_would_do(request) {
    result.gaps.size == 0 and result.dropped.size <= 1
  }

  // The order that a Roster's fields promise.
  claim if succeeds { promises.are_in_order(result.assignments) }
  claim if succeeds { promises.gaps_are_in_order(result.gaps) }

  proof binding_less(request, 0, request.published.size)
  schedule = search.complete(refusals.with_closed_shifts(refusals.schedule_fixed(request)))

  var assignments = schedule.assignments()
  assignments.sort_by(assignment => (assignment.shift, assignment.person))
  proof immovable_are_listed(schedule)
  proof reordering(request, schedule.listed, assignments)
  proof neighbors_differ(assignments)
  proof reordering_leaves_no_room(request, schedule.listed, assignments)
  proof reordering_spares_nobody(schedule, assignments)
  proof reordering_puts_nobody_back(request, schedule.listed, assignments)
  proof reordering_keeps_last_resort(schedule, assignments)

  hours = all_hours(schedule)
  found = gaps.find(schedule)
  added = changes.added(request, assignments)
  dropped = changes.dropped(schedule)
  proof handover.reporting_small_change(request, schedule.listed, found, dropped)
  Roster { assignments, hours, gaps: found, added, dropped }
}

// A call from C stops if any part of an argument breaks its type's rules, but doesn't say which
// part. These four do nothing else, so that a caller can find out.
export fn check_shift(_shift: Shift) {}
export fn check_person(_person: Person) {}
export fn check_assignment(_assignment: Assignment) {}
export fn check_time(_time: Time) {}

fn all_hours(schedule: Schedule) -> List<Hours> {
  claim result.size == schedule.request.staff.size
  claim every person, hours in result {
    promises.are_the_hours(schedule.request, schedule.listed, person, hours)
  }

  var hours = List<Hours>()
  for at, person in schedule.request.staff { hours.push(hours_of(person, schedule.minutes[at])) }
  hours
}

fn hours_of(person: Person, scheduled_minutes: Int) -> Hours {
  Hours {
    scheduled_minutes,
    minutes_under_contract: max(person.contracted_minutes - scheduled_minutes, 0),
    minutes_over_contract: max(scheduled_minutes - person.contracted_minutes, 0),
  }
}
