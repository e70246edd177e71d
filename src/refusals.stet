// Judges the assignments that can't be dropped, and refuses a request if one breaks a rule.

import ./gaps { Obstacles }
import ./promises
import ./published { binding_less }
import ./request { Assignment, Request }
import ./rules
import ./schedule { Schedule, are_the_immovable, is_among, shortening }

// This is a published assignment's fault too. It keeps the name that callers know it by.
pub type FixedFault = no_such_shift | no_such_person | too_many_people | ruled_out(Obstacles)

// Says why a fixed assignment can't be kept, given those before it.
pub data BadFixedAssignment {
  // Its position in the request's fixed assignments.
  position: Size,
  fault: FixedFault,
  // The fault in English.
  explanation: Text,
}

// Says why a published assignment names no shift or person, or can't stay on its closed shift,
// given the fixed ones and the earlier published ones on closed shifts.
pub data BadPublishedAssignment {
  // Its position in the request's published assignments.
  position: Size,
  fault: FixedFault,
  // The fault in English.
  explanation: Text,
}

// Returns a schedule that has just the fixed assignments.
pub fn schedule_fixed(request: Request) -> Schedule fails BadFixedAssignment {
  claim succeeds == promises.keeps_rules(request, request.fixed)
  claim if fails refused { promises.is_justified_for_fixed(request, refused) }
  claim if succeeds { result.request == request and result.is_all_immovable() }
  claim if succeeds { result.listed == request.fixed }
  claim if succeeds {
    every each: Assignment { is_among(result.immovable, each) == request.fixed.has(each) }
  }

  var schedule = Schedule(request)
  for position, fixed in request.fixed {
    invariant schedule.listed == request.fixed[..position]

    prove if promises.keeps_rules(request, request.fixed) {
      promises.keeps_rules(request, request.fixed[..position] + [fixed])
    } by {
      shortening(request, request.fixed, position + 1)
    }

    if not (rules.exists(request, fixed) and schedule.add_immovable(fixed.person, fixed.shift)) {
      (fault, explanation) = find_fault(schedule, fixed)
      fail BadFixedAssignment { position, fault, explanation }
    }
  }

  schedule
}

// Adds everyone who's published on a closed shift as immovable, and checks that the others exist.
pub fn with_closed_shifts(take schedule: Schedule) -> Schedule fails BadPublishedAssignment {
  spec request = old schedule.request

  proved require schedule.listed == schedule.request.fixed
  proved require every each: Assignment {
    is_among(schedule.immovable, each) == schedule.listed.has(each)
  }

  claim succeeds == promises.keeps_rules(request, promises.binding(request, request.published.size))
  claim if fails refused { promises.is_justified_for_published(request, refused) }
  claim if succeeds { result.request == request and result.is_all_immovable() }
  claim if succeeds { are_the_immovable(request, result.immovable) }
  claim if succeeds {
    every each in request.published { promises.exists(request, each) }
  }

  for position, published in copy schedule.request.published {
    invariant schedule.request == request and schedule.listed == promises.binding(request, position)
    invariant every each: Assignment {
      is_among(schedule.immovable, each) == schedule.listed.has(each)
    }

    invariant every each: Assignment {
      schedule.listed.has(each)
        == (request.fixed.has(each)
          or (request.published[..position].has(each) and promises.is_closed(request, each.shift)))
    }

    if rules.exists(schedule.request, published) {
      if not schedule.is_closed(published.shift) { continue }
      if schedule.weeks[published.person].has(published.shift) { continue }
      if schedule.add_immovable(published.person, published.shift) { continue }
    }

    proof binding_less(request, position + 1, request.published.size)
    (fault, explanation) = find_fault(schedule, published)
    fail BadPublishedAssignment { position, fault, explanation }
  }

  schedule
}

// Says why a fixed or published assignment can't be added to the schedule.
fn find_fault(schedule: Schedule, blamed: Assignment) -> (FixedFault, Text) {
  proved require not promises.keeps_rules(schedule.request, schedule.listed + [blamed])
  claim promises.is_true_fault(schedule.request, schedule.listed, blamed, result.0)

  shift = schedule.request.shifts.get(blamed.shift)
    else return (:no_such_shift, "there's no shift {blamed.shift}")
  if blamed.person >= schedule.request.staff.size {
    return (:no_such_person, "there's no person {blamed.person}")
  }

  // Someone who's listed twice is still only one person.
  is_repeated = schedule.weeks[blamed.person].has(blamed.shift)
  if schedule.open_places(blamed.shift) == 0 and not is_repeated {
    return (:too_many_people, "\"{shift.name}\" has more fixed people than it needs")
  }

  exclusion = gaps.exclusion(schedule, blamed.person, blamed.shift)
  (:ruled_out(exclusion.obstacles), "\"{shift.name}\" can't be fixed: {exclusion.explanation}")
}
