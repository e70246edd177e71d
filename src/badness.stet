// How bad a whole roster is. The search only works out differences in this, as Costs, so nothing
// here runs.

import ./cost { Cost }
import ./promises
import ./request { Assignment, Request }
import ./schedule { reordering }

// The fields are those of a Cost, and all but `open_points` are compared in the same order.
pub spec data Badness {
  open_places: Int,
  open_minutes: Int,
  minutes_under_contract: Int,
  open_points: Int,
  uneven_points: Int,
  uneven_hours: Int,
}

pub spec fn Badness.in_order(self) -> (Int, Int, Int, Int, Int) {
  (@open_places, @open_minutes, @minutes_under_contract, @uneven_points, @uneven_hours)
}

pub spec fn Badness.is_less_than(self, other: Badness) -> Bool { @in_order() < other.in_order() }

pub spec fn Badness.minus(self, other: Badness) -> Badness {
  Badness {
    open_places: @open_places - other.open_places,
    open_minutes: @open_minutes - other.open_minutes,
    minutes_under_contract: @minutes_under_contract - other.minutes_under_contract,
    open_points: @open_points - other.open_points,
    uneven_points: @uneven_points - other.uneven_points,
    uneven_hours: @uneven_hours - other.uneven_hours,
  }
}

pub spec fn Badness.of_cost(price: Cost) -> Badness {
  Badness {
    open_places: price.open_places,
    open_minutes: price.open_minutes,
    minutes_under_contract: price.minutes_under_contract,
    open_points: price.open_points,
    uneven_points: price.uneven_points,
    uneven_hours: price.uneven_hours,
  }
}

pub spec fn of(request: Request, listed: [Assignment]) -> Badness {
  opaque

  shifts = range_list(0, request.shifts.size)
  staff = range_list(0, request.staff.size)
  Badness {
    open_places: shifts.sum(shift => open_places(request, listed, shift)),
    open_minutes: shifts.sum(shift => open_minutes(request, listed, shift)),
    minutes_under_contract: staff.sum(person => max(shortfall(request, listed, person), 0)),
    open_points: shifts.sum(shift => open_points(request, listed, shift)),
    uneven_points: staff.sum(person => squared(promises.points_of(request, listed, person))),
    uneven_hours: staff.sum(person => squared(shortfall(request, listed, person))),
  }
}

spec fn open_places(request: Request, listed: [Assignment], shift: Int) -> Int {
  found = request.shifts.get(shift) else return 0
  found.people_needed - promises.people_on(listed, shift)
}

spec fn open_minutes(request: Request, listed: [Assignment], shift: Int) -> Int {
  open_places(request, listed, shift) * promises.length_of(request, shift)
}

spec fn open_points(request: Request, listed: [Assignment], shift: Int) -> Int {
  open_places(request, listed, shift) * promises.unpopularity_of(request, shift)
}

// How far the person is under their contract, which is negative if they're over it.
pub spec fn shortfall(request: Request, listed: [Assignment], person: Int) -> Int {
  worker = request.staff.get(person) else return 0
  worker.contracted_minutes - promises.minutes_worked(request, listed, person)
}

pub spec fn squared(n: Int) -> Int {
  claim result >= 0

  n * n
}

// The order of the assignments makes no difference.
pub proof fn ignores_order(request: Request, a: [Assignment], b: [Assignment]) {
  require is_permutation(a, b)
  claim of(request, a) == of(request, b)

  reordering(request, a, b)
  prove every person in 0..request.staff.size {
    promises.points_of(request, a, person) == promises.points_of(request, b, person)
  }
}

// One more assignment only changes the terms for its own shift and person.
pub proof fn of_one_more(
  request: Request,
  listed: [Assignment],
  longer: [Assignment],
  added: Assignment,
) {
  require promises.exists(request, added), is_permutation(longer, listed + [added])

  spec before = of(request, listed)
  spec after = of(request, longer)
  spec length = promises.length_of(request, added.shift)
  spec under = shortfall(request, listed, added.person)
  spec points = promises.points_of(request, listed, added.person)

  claim after.open_places == before.open_places - 1
  claim after.open_minutes == before.open_minutes - length
  claim after.minutes_under_contract
    == before.minutes_under_contract + max(under - length, 0) - max(under, 0)
  claim after.open_points == before.open_points - promises.unpopularity_of(request, added.shift)
  claim after.uneven_points
    == before.uneven_points
      + squared(points + promises.unpopularity_of(request, added.shift))
      - squared(points)
  claim after.uneven_hours == before.uneven_hours + squared(under - length) - squared(under)

  extended = listed + [added]
  ignores_order(request, longer, extended)
  shifts = range_list(0, request.shifts.size)
  staff = range_list(0, request.staff.size)
  sum_differs_at(
    shifts,
    added.shift,
    shift => open_places(request, listed, shift),
    shift => open_places(request, extended, shift),
  )
  sum_differs_at(
    shifts,
    added.shift,
    shift => open_minutes(request, listed, shift),
    shift => open_minutes(request, extended, shift),
  )
  sum_differs_at(
    shifts,
    added.shift,
    shift => open_points(request, listed, shift),
    shift => open_points(request, extended, shift),
  )
  sum_differs_at(
    staff,
    added.person,
    person => max(shortfall(request, listed, person), 0),
    person => max(shortfall(request, extended, person), 0),
  )
  sum_differs_at(
    staff,
    added.person,
    person => squared(promises.points_of(request, listed, person)),
    person => squared(promises.points_of(request, extended, person)),
  )
  sum_differs_at(
    staff,
    added.person,
    person => squared(shortfall(request, listed, person)),
    person => squared(shortfall(request, extended, person)),
  )
}

// It can't go down forever.
pub proof fn is_never_negative(request: Request, listed: [Assignment]) {
  require promises.none_overstaffed(request, listed)

  spec badness = of(request, listed)

  claim badness.open_places >= 0 and badness.open_minutes >= 0
  claim badness.minutes_under_contract >= 0
  claim badness.uneven_points >= 0 and badness.uneven_hours >= 0
}
