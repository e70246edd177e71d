// Lemmas about how the rules fare when a list of assignments changes.

part of schedule

// What it takes for one more assignment to keep the rules.
pub spec fn fits(request: Request, listed: [Assignment], added: Assignment) -> Bool {
  is_free(request, listed, added)
    and promises.people_on(listed, added.shift) < request.shifts[added.shift].people_needed
}

// The same, apart from the shift's having a place.
pub spec fn is_free(request: Request, listed: [Assignment], added: Assignment) -> Bool {
  if not promises.exists(request, added) { return false }

  person = request.staff[added.person]
  shift = request.shifts[added.shift]
  promises.may_work(person, shift)
    and not promises.is_shut_out(request, added)
    and promises.minutes_worked(request, listed, added.person)
        + promises.length_of(request, added.shift)
      <= person.max_minutes
    and every other in listed {
      if other.person == added.person and other.shift < request.shifts.size {
        promises.rests_between(person, request.shifts[other.shift].time, shift.time)
      }
    }
}

proof fn adding_totals(request: Request, listed: [Assignment], added: Assignment) {
  claim every person in 0..request.staff.size {
    promises.minutes_worked(request, listed + [added], person)
      == promises.minutes_worked(request, listed, person)
        + if person == added.person { promises.length_of(request, added.shift) } else { 0 }
  }

  claim every shift in 0..request.shifts.size {
    promises.people_on(listed + [added], shift)
      == promises.people_on(listed, shift) + Int(shift == added.shift)
  }

  claim every each: Assignment {
    (listed + [added]).count_of(each) == listed.count_of(each) + Int(each == added)
  }
}

pub proof fn adding(request: Request, listed: [Assignment], added: Assignment) {
  require promises.keeps_rules(request, listed)
  claim promises.keeps_rules(request, listed + [added]) == fits(request, listed, added)

  adding_totals(request, listed, added)
}

proof fn removing(request: Request, listed: [Assignment], at: Int) {
  require promises.keeps_rules(request, listed), 0 <= at < listed.size
  claim promises.keeps_rules(request, listed.without(at))
}

pub proof fn leaving(request: Request, listed: [Assignment], given_up: Assignment) {
  require promises.keeps_rules(request, listed)
  claim promises.keeps_rules(request, listed.filter(each => each != given_up))
}

// If a list keeps the rules, so does the start of it.
pub proof fn shortening(request: Request, listed: [Assignment], size: Int) {
  require promises.keeps_rules(request, listed), 0 <= size <= listed.size
  claim promises.keeps_rules(request, listed[..size])
  decreases listed.size

  if size < listed.size {
    // Taking off the last assignment keeps the rules, and the rest follows by induction.
    removing(request, listed, listed.size - 1)
    shortening(request, listed[..listed.size - 1], size)
  }
}

// The first list has no assignment more often than the second does.
pub spec fn is_within(some_of: [Assignment], listed: [Assignment]) -> Bool {
  every each: Assignment { some_of.count_of(each) <= listed.count_of(each) }
}

pub proof fn thinning_totals(request: Request, listed: [Assignment], some_of: [Assignment]) {
  require is_within(some_of, listed)
  claim some_of.size <= listed.size
  claim every person in 0..request.staff.size {
    promises.minutes_worked(request, some_of, person)
      <= promises.minutes_worked(request, listed, person)
  }

  claim every shift in 0..request.shifts.size {
    promises.people_on(some_of, shift) <= promises.people_on(listed, shift)
  }

  decreases some_of.size

  if some_of.last() is some(last) {
    at = listed.find(last) else 0
    thinning_totals(request, listed.without(at), some_of[..some_of.size - 1])
  }
}

// If a list keeps the rules, so do any of its assignments, in any order.
pub proof fn thinning(request: Request, listed: [Assignment], some_of: [Assignment]) {
  require promises.keeps_rules(request, listed), is_within(some_of, listed)
  claim promises.keeps_rules(request, some_of)

  thinning_totals(request, listed, some_of)
  prove every each in some_of { listed.has(each) }
}

// The order of the assignments makes no difference.
pub proof fn reordering(request: Request, a: [Assignment], b: [Assignment]) {
  require is_permutation(a, b)
  claim every each: Assignment { a.has(each) == b.has(each) }
  claim every person in 0..request.staff.size {
    promises.minutes_worked(request, a, person) == promises.minutes_worked(request, b, person)
  }

  claim every shift in 0..request.shifts.size {
    promises.people_on(a, shift) == promises.people_on(b, shift)
  }

  claim if promises.keeps_rules(request, a) { promises.keeps_rules(request, b) }
}

// With no repeats, a sorted list has each assignment strictly before the next.
pub proof fn neighbors_differ(listed: [Assignment]) {
  require promises.none_repeated(listed)
  claim every at in 1..listed.size { listed[at - 1] != listed[at] }
}

pub proof fn reordering_leaves_no_room(request: Request, a: [Assignment], b: [Assignment]) {
  require is_permutation(a, b), promises.nobody_can_be_added(request, a)
  claim promises.nobody_can_be_added(request, b)

  prove every added: Assignment { not promises.keeps_rules(request, b + [added]) } by {
    reordering(request, b + [added], a + [added])
  }
}

pub proof fn all_saturated(schedule: Schedule) {
  claim if every shift in 0..schedule.request.shifts.size { schedule.is_saturated(shift) } {
    promises.nobody_can_be_added(schedule.request, schedule.listed)
  } by {
    prove every added: Assignment {
      not promises.keeps_rules(schedule.request, schedule.listed + [added])
    } by {
      prove if added.shift < schedule.request.shifts.size { schedule.is_saturated(added.shift) }
    }
  }
}

// The assignments that are fixed, or are published on a closed shift.
spec fn immovable_of(request: Request) -> [Assignment] {
  promises.bookings(request)
    .filter(each => request.fixed.has(each) or promises.is_closed(request, each.shift))
}

// Nobody could join the shift, even if they gave up everything that they're allowed to.
pub spec fn is_out_of_reach(request: Request, shift: Size) -> Bool {
  opaque

  every person: Size {
    not promises.keeps_rules(request, immovable_of(request) + [Assignment { shift, person }])
  }
}

proof fn immovable_are_stored(schedule: Schedule) {
  require are_the_immovable(schedule.request, schedule.immovable)
  claim every each: Assignment {
    immovable_of(schedule.request).count_of(each) == Int(is_among(schedule.immovable, each))
  }
}

pub proof fn out_of_reach(schedule: Schedule) {
  spec request = schedule.request

  require schedule.is_all_immovable(), are_the_immovable(request, schedule.immovable)

  claim every shift: Size {
    if schedule.is_saturated(shift) { is_out_of_reach(request, shift) }
  } by {
    prove every person: Size {
      not promises.keeps_rules(request, immovable_of(request) + [Assignment { shift, person }])
    } by {
      immovable_are_stored(schedule)
      immovable_are_listed(schedule)
      added = Assignment { shift, person }
      prove is_permutation(immovable_of(request), schedule.listed)
      reordering(request, immovable_of(request) + [added], schedule.listed + [added])
    }
  }
}

pub proof fn within_reach(schedule: Schedule, given_up: Assignment, shift: Size) {
  spec request = schedule.request

  require are_the_immovable(request, schedule.immovable)

  claim if schedule.is_movable(given_up.person, given_up.shift)
      and promises.could_cover(request, schedule.listed, given_up, shift) {
    not is_out_of_reach(request, shift)
  } by {
    immovable_are_stored(schedule)
    immovable_are_listed(schedule)
    added = Assignment { shift, person: given_up.person }
    rest = schedule.listed.filter(each => each != given_up)
    prove is_within(immovable_of(request), rest)
    thinning(request, rest + [added], immovable_of(request) + [added])
  }
}

pub proof fn immovable_are_listed(schedule: Schedule) {
  claim every each: Assignment {
    if each.person < schedule.immovable.size and schedule.immovable[each.person].has(each.shift) {
      schedule.listed.has(each)
    }
  }
}

// A move that covers an empty shift does so whatever the order of the assignments.
pub proof fn reordering_keeps_move(
  request: Request,
  a: [Assignment],
  b: [Assignment],
  given_up: Assignment,
  shift: Size,
) {
  require is_permutation(a, b)
  claim if promises.could_cover(request, a, given_up, shift) {
    promises.could_cover(request, b, given_up, shift)
  }

  added = Assignment { shift, person: given_up.person }
  reordering(
    request,
    a.filter(each => each != given_up) + [added],
    b.filter(each => each != given_up) + [added],
  )
}

pub proof fn reordering_adds_no_move(
  request: Request,
  a: [Assignment],
  b: [Assignment],
  given_up: Assignment,
) {
  claim if is_permutation(a, b) and promises.covers_nothing(request, a, given_up) {
    promises.covers_nothing(request, b, given_up)
  } by {
    prove every shift: Size { not promises.could_cover(request, b, given_up, shift) } by {
      reordering_keeps_move(request, b, a, given_up, shift)
    }
  }
}

pub proof fn reordering_spares_nobody(schedule: Schedule, reordered: [Assignment]) {
  require is_permutation(schedule.listed, reordered)
  require schedule.can_spare_nobody(), are_the_immovable(schedule.request, schedule.immovable)
  claim promises.nobody_can_be_spared(schedule.request, reordered)

  prove every given_up in reordered {
    schedule.request.fixed.has(given_up)
      or promises.is_closed(schedule.request, given_up.shift)
      or promises.covers_nothing(schedule.request, reordered, given_up)
  } by {
    reordering_adds_no_move(schedule.request, schedule.listed, reordered, given_up)
  }
}

// The same, between two schedules that differ only in their order.
pub proof fn still_spares_nobody(before: Schedule, after: Schedule) {
  require before.request == after.request, before.immovable == after.immovable
  require is_permutation(before.listed, after.listed), before.can_spare_nobody()
  claim after.can_spare_nobody()

  prove every each: Assignment { not after.can_spare(each.person, each.shift) } by {
    reordering_adds_no_move(before.request, before.listed, after.listed, each)
  }
}

// Once the person has left their shift, nothing stops them from joining the empty one.
pub proof fn covering(
  request: Request,
  listed: [Assignment],
  rest: [Assignment],
  given_up: Assignment,
  shift: Size,
) {
  spec added = Assignment { shift, person: given_up.person }

  require promises.none_repeated(listed)

  claim if promises.could_cover(request, listed, given_up, shift)
      and is_permutation(listed, rest + [given_up]) {
    promises.keeps_rules(request, rest + [added])
  } by {
    reordering(request, listed.filter(each => each != given_up) + [added], rest + [added])
  }
}
