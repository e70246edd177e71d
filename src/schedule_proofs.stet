// Lemmas about how the rules fare when a list of assignments changes.

part of schedule

// What it takes for one more assignment to keep the rules.
spec fn fits(request: Request, listed: [Assignment], added: Assignment) -> Bool {
  if not promises.exists(request, added) { return false }

  person = request.staff[added.person]
  shift = request.shifts[added.shift]
  promises.may_work(person, shift)
    and promises.people_on(listed, added.shift) < shift.people_needed
    and promises.minutes_worked(request, listed, added.person)
        + promises.length_of(request, added.shift)
      <= person.max_minutes
    and every other in listed {
      if other.person == added.person and other.shift < request.shifts.size {
        promises.rests_between(person, request.shifts[other.shift].time, shift.time)
      }
    }
}

proof fn adding_totals(request: Request, listed: [Assignment], added: Assignment) {
  claim every person in 0..request.staff.size {
    promises.minutes_worked(request, listed + [added], person)
      == promises.minutes_worked(request, listed, person)
        + if person == added.person { promises.length_of(request, added.shift) } else { 0 }
  }

  claim every shift in 0..request.shifts.size {
    promises.people_on(listed + [added], shift)
      == promises.people_on(listed, shift) + Int(shift == added.shift)
  }

  claim every each: Assignment {
    (listed + [added]).count_of(each) == listed.count_of(each) + Int(each == added)
  }
}

proof fn removing_totals(request: Request, listed: [Assignment], at: Int) {
  require 0 <= at < listed.size
  claim every person in 0..request.staff.size {
    promises.minutes_worked(request, listed.without(at), person)
      == promises.minutes_worked(request, listed, person)
        - if person == listed[at].person {
          promises.length_of(request, listed[at].shift)
        } else {
          0
        }
  }

  claim every shift in 0..request.shifts.size {
    promises.people_on(listed.without(at), shift)
      == promises.people_on(listed, shift) - Int(shift == listed[at].shift)
  }

  claim every each: Assignment {
    listed.without(at).count_of(each) == listed.count_of(each) - Int(each == listed[at])
  }
}

proof fn adding(request: Request, listed: [Assignment], added: Assignment) {
  require promises.keeps_rules(request, listed)
  claim promises.keeps_rules(request, listed + [added]) == fits(request, listed, added)

  adding_totals(request, listed, added)
}

proof fn removing(request: Request, listed: [Assignment], at: Int) {
  require promises.keeps_rules(request, listed), 0 <= at < listed.size
  claim promises.keeps_rules(request, listed.without(at))

  removing_totals(request, listed, at)
}
