// Lemmas about handing an agency worker's shift to one of the store's own staff. Nothing here runs.

part of agency

// The colleague is one of the store's own staff, and is free for a shift that an agency worker
// holds. Taking it over wouldn't drop a published assignment for one that isn't.
pub spec fn could_relieve(
  request: Request,
  listed: [Assignment],
  held: Assignment,
  colleague: Size,
) -> Bool {
  taken = Assignment { shift: held.shift, person: colleague }
  promises.is_agency(request, held.person)
    and not promises.is_agency(request, colleague)
    and is_free(request, listed, taken)
    and (promises.is_booked(request, taken) or not promises.is_booked(request, held))
}

// The assignment isn't fixed or closed, and a colleague could relieve its agency worker.
pub spec fn is_needless(schedule: Schedule, held: Assignment) -> Bool {
  schedule.is_movable(held.person, held.shift) and any colleague: Size {
    could_relieve(schedule.request, schedule.listed, held, colleague)
  }
}

pub spec fn none_is_needless(schedule: Schedule) -> Bool {
  every held: Assignment { not is_needless(schedule, held) }
}

// The order of the assignments makes no difference.
pub proof fn reordering_keeps_relief(
  request: Request,
  a: [Assignment],
  b: [Assignment],
  held: Assignment,
  colleague: Size,
) {
  claim if is_permutation(a, b) and could_relieve(request, a, held, colleague) {
    could_relieve(request, b, held, colleague)
  }
}

pub proof fn still_needless(before: Schedule, after: Schedule, held: Assignment) {
  require before.request == after.request, before.immovable == after.immovable
  claim if is_permutation(before.listed, after.listed) and is_needless(before, held) {
    is_needless(after, held)
  }
}

pub proof fn still_none_needless(before: Schedule, after: Schedule) {
  require before.request == after.request, before.immovable == after.immovable
  require is_permutation(before.listed, after.listed), none_is_needless(before)
  claim none_is_needless(after)

  prove every held: Assignment { not is_needless(after, held) }
}

// Once the agency worker has left, the colleague can join, and that lowers the roster's badness.
pub proof fn relieving(before: Schedule, after: Schedule, held: Assignment, colleague: Size) {
  spec request = before.request
  spec taken = Assignment { shift: held.shift, person: colleague }

  require after.request == request

  claim if is_permutation(before.listed, after.listed + [held])
      and could_relieve(request, before.listed, held, colleague) {
    promises.keeps_rules(request, after.listed + [taken])
      and badness.of(request, after.listed + [taken])
        .is_plainly_less_than(badness.of(request, before.listed))
  } by {
    making_way(before, after, taken, held)
    badness.of_one_more(request, after.listed, before.listed, held)
    badness.of_one_more(request, after.listed, after.listed + [taken], taken)
  }
}

// Taking the agency worker off the shift doesn't free anyone else for it.
proof fn taking_over(request: Request, listed: [Assignment], held: Assignment, colleague: Size) {
  require promises.keeps_rules(request, listed)
  claim if promises.could_take_over(request, listed, held, colleague) {
    is_free(request, listed, Assignment { shift: held.shift, person: colleague })
  } by {
    rest = listed.filter(each => each != held)
    adding(request, rest, Assignment { shift: held.shift, person: colleague })
  }
}

pub proof fn reordering_keeps_last_resort(schedule: Schedule, reordered: [Assignment]) {
  spec request = schedule.request

  require is_permutation(schedule.listed, reordered), promises.keeps_rules(request, reordered)
  require none_is_needless(schedule), are_the_immovable(request, schedule.immovable)

  claim promises.agency_is_last_resort(request, reordered)

  prove every held in reordered {
    every person: Size {
      if promises.could_take_over(request, reordered, held, person) {
        promises.outranks(request, held, person)
      }
    }
  } by {
    taking_over(request, reordered, held, person)

    // The person is free for the shift, so only a rule that outranks this one can keep them off it.
    prove not is_needless(schedule, held)
  }
}
