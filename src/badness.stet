// How bad a whole roster is. The search only works out differences in this, as Costs, so nothing
// here runs.

import ./cost { Cost, gap_scale }
import ./promises
import ./request { Assignment, Request }
import ./schedule { reordering }

// The fields are those of a Cost, and all but `open_points` are compared in the same order.
pub spec data Badness {
  empty_shifts: Int,
  open_places: Int,
  new_work: Int,
  open_minutes: Int,
  agency_minutes: Int,
  minutes_under_contract: Int,
  uneven_gaps: Int,
  open_points: Int,
  uneven_points: Int,
  uneven_hours: Int,
}

pub spec fn Badness.in_order(self) -> (Int, Int, Int, Int, Int, Int, Int, Int, Int) {
  (
    @empty_shifts,
    @open_places,
    @new_work,
    @open_minutes,
    @agency_minutes,
    @minutes_under_contract,
    @uneven_gaps,
    @uneven_points,
    @uneven_hours,
  )
}

pub spec fn Badness.is_less_than(self, other: Badness) -> Bool { @in_order() < other.in_order() }

// Whether it's less even before contracts and fairness are counted.
pub spec fn Badness.is_plainly_less_than(self, other: Badness) -> Bool {
  (@empty_shifts, @open_places, @new_work, @open_minutes, @agency_minutes)
    < (
      other.empty_shifts,
      other.open_places,
      other.new_work,
      other.open_minutes,
      other.agency_minutes,
    )
}

pub spec fn Badness.minus(self, other: Badness) -> Badness {
  Badness {
    empty_shifts: @empty_shifts - other.empty_shifts,
    open_places: @open_places - other.open_places,
    new_work: @new_work - other.new_work,
    open_minutes: @open_minutes - other.open_minutes,
    agency_minutes: @agency_minutes - other.agency_minutes,
    minutes_under_contract: @minutes_under_contract - other.minutes_under_contract,
    uneven_gaps: @uneven_gaps - other.uneven_gaps,
    open_points: @open_points - other.open_points,
    uneven_points: @uneven_points - other.uneven_points,
    uneven_hours: @uneven_hours - other.uneven_hours,
  }
}

pub spec fn Badness.of_cost(price: Cost) -> Badness {
  Badness {
    empty_shifts: price.empty_shifts,
    open_places: price.open_places,
    new_work: price.new_work,
    open_minutes: price.open_minutes,
    agency_minutes: price.agency_minutes,
    minutes_under_contract: price.minutes_under_contract,
    uneven_gaps: price.uneven_gaps,
    open_points: price.open_points,
    uneven_points: price.uneven_points,
    uneven_hours: price.uneven_hours,
  }
}

pub spec fn of(request: Request, listed: [Assignment]) -> Badness {
  opaque

  shifts = range_list(0, request.shifts.size)
  staff = range_list(0, request.staff.size)
  Badness {
    empty_shifts: shifts.sum(shift => Int(promises.is_empty(request, listed, shift))),
    open_places: shifts.sum(shift => open_places(request, listed, shift)),
    new_work: listed.count(each => not promises.is_booked(request, each)),
    open_minutes: shifts.sum(shift => open_minutes(request, listed, shift)),
    agency_minutes: listed.sum(each => agency_minutes(request, each)),
    minutes_under_contract: staff.sum(person => max(shortfall(request, listed, person), 0)),
    uneven_gaps: shifts.sum(shift => gap_weight(request, listed, shift)),
    open_points: shifts.sum(shift => open_points(request, listed, shift)),
    uneven_points: staff.sum(person => squared(promises.points_of(request, listed, person))),
    uneven_hours: staff.sum(person => squared(shortfall(request, listed, person))),
  }
}

spec fn open_places(request: Request, listed: [Assignment], shift: Int) -> Int {
  found = request.shifts.get(shift) else return 0
  found.people_needed - promises.people_on(listed, shift)
}

spec fn open_minutes(request: Request, listed: [Assignment], shift: Int) -> Int {
  open_places(request, listed, shift) * promises.length_of(request, shift)
}

spec fn agency_minutes(request: Request, assignment: Assignment) -> Int {
  claim result >= 0

  if promises.is_agency(request, assignment.person) {
    promises.length_of(request, assignment.shift)
  } else {
    0
  }
}

spec fn gap_weight(request: Request, listed: [Assignment], shift: Int) -> Int {
  claim result >= 0

  found = request.shifts.get(shift) else return 0
  weight_of_places(found.people_needed, open_places(request, listed, shift))
}

// What `open` places weigh on a shift that needs `needed` people, by the measure in NOTES.md.
pub spec fn weight_of_places(needed: Int, open: Int) -> Int {
  claim result >= 0

  if needed <= 0 or open <= 0 { return 0 }
  weight_of_places(needed, open - 1) + (2 * open - 1) * gap_scale / needed
}

spec fn open_points(request: Request, listed: [Assignment], shift: Int) -> Int {
  open_places(request, listed, shift) * promises.unpopularity_of(request, shift)
}

// How far the person is under their contract, which is negative if they're over it.
pub spec fn shortfall(request: Request, listed: [Assignment], person: Int) -> Int {
  worker = request.staff.get(person) else return 0
  worker.contracted_minutes - promises.minutes_worked(request, listed, person)
}

pub spec fn squared(n: Int) -> Int {
  claim result >= 0

  n * n
}

// The order of the assignments makes no difference.
pub proof fn ignores_order(request: Request, a: [Assignment], b: [Assignment]) {
  require is_permutation(a, b)
  claim of(request, a) == of(request, b)

  reordering(request, a, b)
  shifts = range_list(0, request.shifts.size)
  sum_same(shifts, shift => gap_weight(request, a, shift), shift => gap_weight(request, b, shift))
  sum_same(
    shifts,
    shift => Int(promises.is_empty(request, a, shift)),
    shift => Int(promises.is_empty(request, b, shift)),
  )
  prove every person in 0..request.staff.size {
    promises.points_of(request, a, person) == promises.points_of(request, b, person)
  }
}

// One more assignment only changes the terms for its own shift and person.
pub proof fn of_one_more(
  request: Request,
  listed: [Assignment],
  longer: [Assignment],
  added: Assignment,
) {
  require promises.exists(request, added), is_permutation(longer, listed + [added])

  spec before = of(request, listed)
  spec after = of(request, longer)
  spec length = promises.length_of(request, added.shift)
  spec under = shortfall(request, listed, added.person)
  spec points = promises.points_of(request, listed, added.person)
  spec needed = request.shifts[added.shift].people_needed
  spec others = promises.people_on(listed, added.shift)

  claim after.empty_shifts == before.empty_shifts - Int(needed > 0 and others == 0)
  claim after.open_places == before.open_places - 1
  claim after.new_work == before.new_work + Int(not promises.is_booked(request, added))
  claim after.open_minutes == before.open_minutes - length
  claim after.agency_minutes == before.agency_minutes + agency_minutes(request, added)
  claim after.minutes_under_contract
    == before.minutes_under_contract + max(under - length, 0) - max(under, 0)
  claim after.uneven_gaps
    == before.uneven_gaps
      + weight_of_places(needed, needed - others - 1)
      - weight_of_places(needed, needed - others)
  claim after.open_points == before.open_points - promises.unpopularity_of(request, added.shift)
  claim after.uneven_points
    == before.uneven_points
      + squared(points + promises.unpopularity_of(request, added.shift))
      - squared(points)
  claim after.uneven_hours == before.uneven_hours + squared(under - length) - squared(under)

  extended = listed + [added]
  ignores_order(request, longer, extended)
  shifts = range_list(0, request.shifts.size)
  staff = range_list(0, request.staff.size)
  sum_differs_at(
    shifts,
    added.shift,
    shift => Int(promises.is_empty(request, listed, shift)),
    shift => Int(promises.is_empty(request, extended, shift)),
  )
  sum_differs_at(
    shifts,
    added.shift,
    shift => gap_weight(request, listed, shift),
    shift => gap_weight(request, extended, shift),
  )
  sum_differs_at(
    shifts,
    added.shift,
    shift => open_places(request, listed, shift),
    shift => open_places(request, extended, shift),
  )
  sum_differs_at(
    shifts,
    added.shift,
    shift => open_minutes(request, listed, shift),
    shift => open_minutes(request, extended, shift),
  )
  sum_differs_at(
    shifts,
    added.shift,
    shift => open_points(request, listed, shift),
    shift => open_points(request, extended, shift),
  )
  sum_differs_at(
    staff,
    added.person,
    person => max(shortfall(request, listed, person), 0),
    person => max(shortfall(request, extended, person), 0),
  )
  sum_differs_at(
    staff,
    added.person,
    person => squared(promises.points_of(request, listed, person)),
    person => squared(promises.points_of(request, extended, person)),
  )
  sum_differs_at(
    staff,
    added.person,
    person => squared(shortfall(request, listed, person)),
    person => squared(shortfall(request, extended, person)),
  )
}

// No places are open just when no shift has a gap.
pub proof fn of_cover(request: Request, listed: [Assignment]) {
  require promises.none_overstaffed(request, listed)
  claim (of(request, listed).open_places == 0) == promises.has_no_gap(request, listed)
  claim if promises.has_no_gap(request, listed) { of(request, listed).empty_shifts == 0 }

  prove every shift in 0..request.shifts.size {
    open_places(request, listed, shift) <= of(request, listed).open_places
  }
}

pub proof fn of_bookings(request: Request, listed: [Assignment]) {
  spec booked = listed.filter(each => promises.is_booked(request, each))

  claim of(request, listed).new_work == listed.size - booked.size
  claim (of(request, listed).new_work == 0)
    == every each in listed { promises.is_booked(request, each) }
}

// Each assignment fills one place.
pub proof fn of_size(request: Request, listed: [Assignment]) {
  require every each in listed { promises.exists(request, each) }
  claim of(request, listed).open_places == of(request, []).open_places - listed.size
  decreases listed.size

  if listed.last() is some(last) {
    of_size(request, listed[..listed.size - 1])
    of_one_more(request, listed[..listed.size - 1], listed, last)
  }
}

// It can't go down forever.
pub proof fn is_never_negative(request: Request, listed: [Assignment]) {
  require promises.none_overstaffed(request, listed)

  spec badness = of(request, listed)

  claim badness.empty_shifts >= 0 and badness.uneven_gaps >= 0
  claim badness.open_places >= 0 and badness.new_work >= 0 and badness.open_minutes >= 0
  claim badness.agency_minutes >= 0 and badness.minutes_under_contract >= 0
  claim badness.uneven_points >= 0 and badness.uneven_hours >= 0
}
