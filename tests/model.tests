// The rules again, as plainly as they can be written. Nothing here may call the library's own.

import /src/gaps { Obstacles }
import /src/request { Assignment, Request, Span }

fn length(time: Span) -> Int { time.end - time.start }

fn too_close(a: Span, b: Span, rest: Int) -> Bool {
  (first, second) = if a.start <= b.start { (a, b) } else { (b, a) }
  second.start - first.end < rest
}

pub fn shifts_of(assignments: [Assignment], person: Int) -> List<Size> {
  assignments.filter(each => each.person == person).map(each => each.shift).sorted()
}

pub fn minutes_of(request: Request, assignments: [Assignment], person: Int) -> Int {
  shifts_of(assignments, person).sum(shift => length(request.shifts[shift].time))
}

// Returns the unpopularity of the person's shifts, both past and present.
pub fn points_of(request: Request, assignments: [Assignment], person: Int) -> Int {
  request.staff[person].history.sum(past => past.unpopularity)
    + shifts_of(assignments, person).sum(shift => request.shifts[shift].unpopularity)
}

pub fn open_places(request: Request, assignments: [Assignment], shift: Int) -> Int {
  request.shifts[shift].people_needed - assignments.count(each => each.shift == shift)
}

pub fn is_empty(request: Request, assignments: [Assignment], shift: Int) -> Bool {
  request.shifts[shift].people_needed > 0 and not assignments.any(each => each.shift == shift)
}

// Returns how many shifts are empty, and how many places are open.
pub fn lack_of_cover(request: Request, assignments: [Assignment]) -> (Int, Int) {
  shifts = List.filled_by(request.shifts.size, shift => shift)
  (
    shifts.count(shift => is_empty(request, assignments, shift)),
    shifts.sum(shift => open_places(request, assignments, shift)),
  )
}

// Returns the unpopularity of all the open places.
pub fn open_points(request: Request, assignments: [Assignment]) -> Int {
  var points = 0
  for at, shift in request.shifts {
    points += open_places(request, assignments, at) * shift.unpopularity
  }

  points
}

pub fn is_closed(request: Request, shift: Int) -> Bool {
  request.cutoff is some(cutoff) and request.shifts[shift].time.start < cutoff
}

pub fn is_fixed_or_published(request: Request, assignment: Assignment) -> Bool {
  request.fixed.has(assignment) or request.published.has(assignment)
}

pub fn exists(request: Request, assignment: Assignment) -> Bool {
  assignment.shift < request.shifts.size and assignment.person < request.staff.size
}

// Returns the fixed assignments, and then those of `published` that are on closed shifts.
pub fn immovable(request: Request, published: [Assignment]) -> List<Assignment> {
  var found = request.fixed
  for each in published {
    if is_closed(request, each.shift) { found.push_unique(each) }
  }

  found
}

pub fn obstacles(request: Request, assignments: [Assignment], added: Assignment) -> Obstacles {
  if assignments.has(added) { return Obstacles { is_already_on_it: true } }

  person = request.staff[added.person]
  shift = request.shifts[added.shift]
  var found = Obstacles {}
  found.is_closed = is_closed(request, added.shift) and not is_fixed_or_published(request, added)
  for skill in shift.skills {
    if not person.skills.has(skill) { found.missing_skills.push(skill) }
  }

  // A hole in someone's availability begins either before the shift, or where a span ends.
  for minute in person.availability.map(span => span.end) + [shift.time.start] {
    if not shift.time.start <= minute < shift.time.end { continue }
    if not person.availability.any(span => span.start <= minute < span.end) {
      found.is_unavailable = true
    }
  }

  total = minutes_of(request, assignments, added.person) + length(shift.time)
  if total > person.max_minutes { found.minutes_over_max = total - person.max_minutes }

  for other in shifts_of(assignments, added.person) {
    if too_close(request.shifts[other].time, shift.time, person.rest_minutes) {
      found.clashing_shifts.push(other)
    }
  }

  for at, past in person.history {
    if too_close(past.time, shift.time, person.rest_minutes) { found.clashing_history.push(at) }
  }

  found
}

pub fn can_add(request: Request, assignments: [Assignment], added: Assignment) -> Bool {
  exists(request, added)
    and open_places(request, assignments, added.shift) > 0
    and obstacles(request, assignments, added) == Obstacles {}
}

// Returns the position of the first assignment that breaks a rule, given those before it.
pub fn first_breach(request: Request, assignments: [Assignment]) -> Int? {
  for at, added in assignments {
    if not can_add(request, assignments[..at], added) { return at }
  }

  none
}

// Returns the position of the published assignment that the request should be refused for, if its
// fixed ones keep the rules.
pub fn first_bad_published(request: Request) -> Int? {
  for at, each in request.published {
    if not exists(request, each) { return at }
    if first_breach(request, immovable(request, request.published[..at + 1])) is not none {
      return at
    }
  }

  none
}

// Returns whether anyone could move to the shift, by giving up one that isn't fixed for them and
// that has someone else on it.
pub fn can_spare_someone(request: Request, assignments: [Assignment], shift: Size) -> Bool {
  assignments.any(given_up => {
    rest = assignments.filter(each => each != given_up)
    not request.fixed.has(given_up)
      and not is_closed(request, given_up.shift)
      and rest.any(each => each.shift == given_up.shift)
      and can_add(request, rest, Assignment { ..given_up, shift })
  })
}

// Returns the published assignments that aren't in the roster, by shift and then by person.
pub fn dropped_from(request: Request, assignments: [Assignment]) -> List<Assignment> {
  var dropped = List<Assignment>()
  for each in request.published {
    if not assignments.has(each) { dropped.push_unique(each) }
  }

  dropped.sorted_by(each => (each.shift, each.person))
}

// Returns whether the assignment could be added, if need be in place of someone who's neither fixed
// nor published on its shift.
pub fn can_put_back(request: Request, assignments: [Assignment], dropped: Assignment) -> Bool {
  can_add(request, assignments, dropped)
    or assignments.any(
      other => other.shift == dropped.shift
        and not is_fixed_or_published(request, other)
        and can_add(request, assignments.filter(each => each != other), dropped)
    )
}

pub fn agency_minutes(request: Request, assignments: [Assignment]) -> Int {
  assignments
    .filter(each => request.staff[each.person].is_agency)
    .sum(each => length(request.shifts[each.shift].time))
}

// Returns whether one of the store's own staff could simply take the place of an agency worker who
// may be taken off their shift, and who'd then have no right to be put back.
pub fn can_spare_agency_worker(request: Request, assignments: [Assignment]) -> Bool {
  for held in assignments {
    if not request.staff[held.person].is_agency { continue }
    if immovable(request, request.published).has(held) { continue }

    rest = assignments.filter(each => each != held)
    for person, own in request.staff {
      taken = Assignment { ..held, person }
      if own.is_agency or not can_add(request, rest, taken) { continue }
      if request.published.has(taken) or not request.published.has(held) { return true }
    }
  }

  false
}

// Returns whether one of the store's own staff has lost a published place to an agency worker, and
// could have it back if another of its own simply took one of their new shifts.
pub fn is_anyone_ousted_by_agency(request: Request, assignments: [Assignment]) -> Bool {
  for lost in dropped_from(request, assignments) {
    if request.staff[lost.person].is_agency { continue }

    for held in assignments {
      if held.shift != lost.shift or not request.staff[held.person].is_agency { continue }
      if immovable(request, request.published).has(held) { continue }

      for new in assignments {
        if new.person != lost.person or is_fixed_or_published(request, new) { continue }

        rest = assignments.filter(each => each != held and each != new)
        if not can_add(request, rest, lost) { continue }

        for person, own in request.staff {
          if not own.is_agency and can_add(request, rest + [lost], Assignment { ..new, person }) {
            return true
          }
        }
      }
    }
  }

  false
}

// How bad a roster is. These records are compared a field at a time, so what matters most is first.
data Badness {
  shortcomings: Shortcomings,
  agency_minutes: Int,
  minutes_under_contract: Int,
  uneven_gaps: Int,
  sharing: Sharing,
}

// All that matters more than agency hours.
pub data Shortcomings { empty_shifts: Int, open_places: Int, dropped: Int, open_minutes: Int }

// How unevenly unpopular shifts are shared, and then extra or missing hours.
data Sharing { uneven_points: Int = 0, uneven_hours: Int = 0 }

Badness is Ordered
pub Shortcomings is Ordered
Sharing is Ordered

fn badness(request: Request, assignments: [Assignment]) -> Badness {
  // Multiplying by this keeps the fractions exact.
  var denominator = 1
  for shift in request.shifts { denominator *= max(shift.people_needed, 1) }

  var empty = 0, places = 0, minutes = 0, uneven_gaps = 0
  for at, shift in request.shifts {
    open = open_places(request, assignments, at)
    empty += Int(is_empty(request, assignments, at))
    places += open
    minutes += open * length(shift.time)
    if open != 0 {
      uneven_gaps += open * open * denominator / max(shift.people_needed, 1)
    }
  }

  var under_contract = 0, uneven_points = 0, uneven_hours = 0
  for at, person in request.staff {
    under = person.contracted_minutes - minutes_of(request, assignments, at)
    points = points_of(request, assignments, at)
    under_contract += max(under, 0)
    uneven_points += points * points
    uneven_hours += under * under
  }

  Badness {
    shortcomings: Shortcomings {
      empty_shifts: empty,
      open_places: places,
      dropped: dropped_from(request, assignments).size,
      open_minutes: minutes,
    },
    agency_minutes: agency_minutes(request, assignments),
    minutes_under_contract: under_contract,
    uneven_gaps,
    sharing: Sharing { uneven_points, uneven_hours },
  }
}

pub fn shortcomings(request: Request, assignments: [Assignment]) -> Shortcomings {
  badness(request, assignments).shortcomings
}

// Returns whether roster `a` is better than `b`. Sharing can only be compared between rosters that
// cover the same amount of unpopular work.
pub fn is_better(request: Request, a: [Assignment], b: [Assignment]) -> Bool {
  (of_a, of_b) = (badness(request, a), badness(request, b))
  if open_points(request, a) == open_points(request, b) { return of_a < of_b }

  Badness { ..of_a, sharing: Sharing {} } < Badness { ..of_b, sharing: Sharing {} }
}

// Returns a better roster that's one swap away and keeps the rules, if there is one.
pub fn better_neighbor(request: Request, assignments: [Assignment]) -> List<Assignment>? {
  for other in neighbors(request, assignments) {
    if is_better(request, other, assignments)
        and immovable(request, request.published).all(each => other.has(each))
        and first_breach(request, other) is none {
      return other
    }
  }

  none
}

// Returns every roster that's one swap away, whether or not it keeps the rules.
fn neighbors(request: Request, assignments: [Assignment]) -> List<List<Assignment>> {
  var found = List<List<Assignment>>()
  for at, one in assignments {
    for person in 0..request.staff.size {
      found.push(replaced(assignments, at, Assignment { ..one, person }))
    }

    for shift in 0..request.shifts.size {
      found.push(replaced(assignments, at, Assignment { ..one, shift }))
    }

    for other_at, other in assignments[..at] {
      half = replaced(assignments, at, Assignment { ..one, person: other.person })
      found.push(replaced(half, other_at, Assignment { ..other, person: one.person }))
    }
  }

  found
}

fn replaced(assignments: [Assignment], at: Int, assignment: Assignment) -> List<Assignment> {
  assignments[..at] + [assignment] + assignments[at + 1..]
}
