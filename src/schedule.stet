// Who works when. A schedule can only be changed through methods that keep the rules, so the code
// that searches for a good one can't break them.

part schedule_proofs

import ./promises
import ./request { Request, Assignment, Person }
import ./rules

pub type Schedule {
  pub readonly request: Request,
  // Each person's shifts, in no particular order.
  pub readonly weeks: List<List<Size>>,
  // The shifts that each person can't be taken off. Those are fixed, or are published and closed.
  pub readonly immovable: List<List<Size>>,
  // The total length of each person's shifts.
  pub readonly minutes: List<Int>,
  // How many people are on each shift.
  pub readonly staffed: List<Int>,
  // Whether the assignment is fixed or published, for each shift and then each person.
  pub readonly booked: List<List<Bool>>,
  // Whether they could work it if they had no others, for each person and then each shift.
  pub readonly eligible: List<List<Bool>>,
  // The same assignments as one list, which is how the promises see them.
  pub readonly listed: ProofOnly<List<Assignment>> = proof_only([]),
}
  claim promises.keeps_rules(@request, @listed)
  // The other fields agree with that list.
  claim @weeks.size == @request.staff.size and @immovable.size == @request.staff.size
  claim @minutes.size == @request.staff.size and @eligible.size == @request.staff.size
  claim @staffed.size == @request.shifts.size
  claim every person in 0..@weeks.size {
    every shift: Size {
      @weeks[person].count_of(shift) == @listed.count_of(Assignment { shift, person })
    }
  }
  claim every person in 0..@weeks.size {
    every shift in @weeks[person] { shift < @request.shifts.size }
  }
  claim every person in 0..@minutes.size {
    @minutes[person] == promises.minutes_worked(@request, @listed, person)
  }
  claim every shift in 0..@staffed.size { @staffed[shift] == promises.people_on(@listed, shift) }
  claim are_the_bookings(@request, @booked)
  claim every person in 0..@eligible.size {
    @eligible[person].size == @request.shifts.size and every shift in 0..@request.shifts.size {
      @eligible[person][shift]
        == (promises.may_work(@request.staff[person], @request.shifts[shift])
          and not promises.is_shut_out(@request, Assignment { shift, person }))
    }
  }
  claim every person in 0..@immovable.size {
    every shift in @immovable[person] { @weeks[person].has(shift) }
  }

// Returns a schedule in which nobody works.
pub fn Schedule.new(request: Request) -> Schedule {
  claim result.request == request and result.listed == []

  booked = find_bookings(request)
  eligible = List.filled_by(
    request.staff.size,
    person => List.filled_by(
      request.shifts.size,
      shift => rules.is_eligible(request.staff[person], request.shifts[shift])
        and (booked[shift][person] or not rules.is_closed(request, shift)),
    ),
  )

  Schedule {
    request,
    weeks: List.filled(request.staff.size, List<Size>()),
    immovable: List.filled(request.staff.size, List<Size>()),
    minutes: List.filled(request.staff.size, 0),
    staffed: List.filled(request.shifts.size, 0),
    booked,
    eligible,
  }
}

fn find_bookings(request: Request) -> List<List<Bool>> {
  claim are_the_bookings(request, result)

  var booked = List.filled(request.shifts.size, List.filled(request.staff.size, false))
  bookings = request.fixed + request.published
  for at, each in bookings {
    invariant booked.size == request.shifts.size and every shift in 0..booked.size {
      booked[shift].size == request.staff.size and every person in 0..request.staff.size {
        booked[shift][person] == bookings[..at].has(Assignment { shift, person })
      }
    }

    if rules.exists(request, each) { booked[each.shift][each.person] = true }
  }

  booked
}

spec fn are_the_bookings(request: Request, booked: [List<Bool>]) -> Bool {
  booked.size == request.shifts.size and every shift in 0..booked.size {
    booked[shift].size == request.staff.size and every person in 0..request.staff.size {
      booked[shift][person] == promises.is_booked(request, Assignment { shift, person })
    }
  }
}

// Returns the same schedule, for a request in which nobody is marked as an agency worker.
pub fn Schedule.unmarked(self) -> Schedule {
  claim result.request.staff.size == @request.staff.size
    and result.request.shifts == @request.shifts

  staff = @request.staff.map(person => Person { ..person, is_agency: false })
  Schedule { ..self, request: Request { ..@request, staff } }
}

// Returns the same schedule, for a request in which no agency worker is ever available.
pub fn Schedule.without_agency(self) -> Schedule {
  proved require every each in @listed { not promises.is_agency(@request, each.person) }
  claim result.request.staff.size == @request.staff.size
    and result.request.shifts == @request.shifts

  staff = @request.staff.map(person => if person.is_agency {
    Person { ..person, availability: [] }
  } else {
    person
  })

  eligible = List.filled_by(staff.size, person => if staff[person].is_agency {
    List.filled(@request.shifts.size, false)
  } else {
    @eligible[person]
  })

  Schedule { ..self, request: Request { ..@request, staff }, eligible }
}

// Whether the request has such a person and such a shift.
pub spec fn Schedule.has_pair(self, person: Size, shift: Size) -> Bool {
  person < @request.staff.size and shift < @request.shifts.size
}

pub fn Schedule.is_closed(self, shift: Size) -> Bool {
  proved require shift < @request.shifts.size

  rules.is_closed(@request, shift)
}

pub fn Schedule.is_agency(self, person: Size) -> Bool { @request.staff[person].is_agency }

// Returns how many more people the shift needs.
pub fn Schedule.open_places(self, shift: Size) -> Int {
  @request.shifts[shift].people_needed - @staffed[shift]
}

// Returns whether one person can't work both shifts. A shift clashes with itself.
pub fn Schedule.clash(self, person: Size, a: Size, b: Size) -> Bool {
  rules.clash(@request.staff[person], @request.shifts[a].time, @request.shifts[b].time)
}

// Returns how far the shift would take the person over their maximum, or 0 if it wouldn't.
pub fn Schedule.minutes_over_max(self, person: Size, shift: Size) -> Int {
  total = @minutes[person] + @request.shifts[shift].time.minutes()
  max(total - @request.staff[person].max_minutes, 0)
}

// Returns whether the person could join the shift without breaking a rule.
pub fn Schedule.can_add(self, person: Size, shift: Size) -> Bool {
  proved require @has_pair(person, shift)
  claim result == promises.keeps_rules(@request, @listed + [Assignment { shift, person }])

  proof adding(@request, @listed, Assignment { shift, person })
  @open_places(shift) > 0 and @is_free_for(person, shift)
}

// Returns whether the person could join the shift if it had an open place. Most of a large
// store's time is spent here, so it's inlined.
pub inline fn Schedule.is_free_for(self, person: Size, shift: Size) -> Bool {
  proved require @has_pair(person, shift)

  claim result == is_free(@request, @listed, Assignment { shift, person })

  // The search mostly asks about people who are eligible, so that comes last.
  @minutes_over_max(person, shift) == 0
    and not @weeks[person].any(other => @clash(person, other, shift))
    and @eligible[person][shift]
}

// Returns how many people the shift would have if everyone who's free for it joined, up to its
// need.
pub fn Schedule.most_staffed(self, shift: Size) -> Int {
  proved require shift < @request.shifts.size
  claim 0 <= result <= @request.shifts[shift].people_needed
  claim result > 0 or @is_saturated(shift)

  var most = @staffed[shift]
  for person in 0..@request.staff.size {
    invariant most > 0 or every earlier in 0..person {
      not promises.keeps_rules(@request, @listed + [Assignment { shift, person: earlier }])
    }

    if most < @request.shifts[shift].people_needed and @can_add(person, shift) { most += 1 }
  }

  most
}

// Whether nobody could be added to the shift.
pub spec fn Schedule.is_saturated(self, shift: Size) -> Bool {
  every person: Size {
    not promises.keeps_rules(@request, @listed + [Assignment { shift, person }])
  }
}

// Puts the person on the shift, unless that would break a rule. Returns whether it did.
pub fn Schedule.add(edit self, person: Size, shift: Size) -> Bool {
  proved require @has_pair(person, shift)
  spec extended = old @listed + [Assignment { shift, person }]

  claim result == promises.keeps_rules(@request, extended)
  claim if result { @listed == extended } else { identical(self, old self) }

  if not @can_add(person, shift) { return false }

  @listed = proof_only(extended)
  @weeks[person].push(shift)
  @minutes[person] += @request.shifts[shift].time.minutes()
  @staffed[shift] += 1
  true
}

// Like `add`, but the person can then never be taken off the shift.
pub fn Schedule.add_immovable(edit self, person: Size, shift: Size) -> Bool {
  proved require @has_pair(person, shift)
  spec extended = old @listed + [Assignment { shift, person }]

  claim result == promises.keeps_rules(@request, extended)
  claim if result { @listed == extended and @immovable[person].has(shift) }

  if not @add(person, shift) { return false }

  @immovable[person].push(shift)
  true
}

// Whether the person is on the shift, and can be taken off it.
pub spec fn Schedule.is_movable(self, person: Size, shift: Size) -> Bool {
  person < @immovable.size
    and @listed.has(Assignment { shift, person })
    and not @immovable[person].has(shift)
}

pub spec fn Schedule.is_all_immovable(self) -> Bool {
  every each in @listed { not @is_movable(each.person, each.shift) }
}

// Whether these shifts, which are listed by person, are just those that the request fixes or that
// are published and closed.
pub spec fn are_the_immovable(request: Request, immovable: [List<Size>]) -> Bool {
  every each: Assignment {
    is_among(immovable, each)
      == (request.fixed.has(each)
        or (request.published.has(each) and promises.is_closed(request, each.shift)))
  }
}

pub spec fn is_among(weeks: [List<Size>], assignment: Assignment) -> Bool {
  assignment.person < weeks.size and weeks[assignment.person].has(assignment.shift)
}

// Whether the person could leave the shift to cover an empty one.
pub spec fn Schedule.can_spare(self, person: Size, shift: Size) -> Bool {
  @is_movable(person, shift)
    and not promises.covers_nothing(@request, @listed, Assignment { shift, person })
}

pub spec fn Schedule.can_spare_nobody(self) -> Bool {
  every each: Assignment { not @can_spare(each.person, each.shift) }
}

// Takes the person off the shift, unless they're immovable there or aren't on it. Returns whether
// it did.
pub fn Schedule.remove(edit self, person: Size, shift: Size) -> Bool {
  proved require @has_pair(person, shift)
  claim result == (old self).is_movable(person, shift)
  claim if result {
    is_permutation(old @listed, @listed + [Assignment { shift, person }])
  } else {
    identical(self, old self)
  }

  claim every other in 0..@staffed.size {
    @staffed[other] == (old @staffed)[other] - Int(result and other == shift)
  }

  claim every other in @weeks[person] {
    (old @weeks)[person].has(other) and not (result and other == shift)
  }

  if @immovable[person].has(shift) { return false }
  at = @weeks[person].find(shift) else return false

  spec listed_at = @listed.find(Assignment { shift, person }) else 0
  @listed = proof_only(@listed.without(listed_at))
  _ = @weeks[person].remove(at)
  @minutes[person] -= @request.shifts[shift].time.minutes()
  @staffed[shift] -= 1
  true
}

// Lists the assignments by person.
pub fn Schedule.assignments(self) -> List<Assignment> {
  claim is_permutation(@listed, result)

  var assignments = List<Assignment>()
  for person, week in @weeks {
    for at, shift in week {
      invariant every each: Assignment {
        assignments.count_of(each)
          == if each.person < person {
            @listed.count_of(each)
          } else if each.person == person {
            week[..at].count_of(each.shift)
          } else {
            0
          }
      }

      assignments.push(Assignment { shift, person })
    }
  }

  assignments
}

// Lists the fixed and published assignments that it lacks, by shift and then by person.
pub fn Schedule.dropped(self) -> List<Assignment> {
  claim every each: Assignment { result.has(each) == @lacks(each) }
  claim promises.are_in_order(result) and promises.none_repeated(result)

  var dropped = List<Assignment>()
  for shift, people in @booked {
    // So far it has listed just what the earlier shifts lack.
    invariant every each: Assignment { dropped.has(each) == (each.shift < shift and @lacks(each)) }

    for person, is_booked in people {
      invariant every each: Assignment {
        dropped.has(each)
          == ((each.shift < shift or (each.shift == shift and each.person < person))
            and @lacks(each))
      }

      if is_booked and not @weeks[person].has(shift) { dropped.push(Assignment { shift, person }) }
    }
  }

  dropped
}

pub spec fn Schedule.lacks(self, assignment: Assignment) -> Bool {
  promises.exists(@request, assignment)
    and promises.is_booked(@request, assignment)
    and not @listed.has(assignment)
}
