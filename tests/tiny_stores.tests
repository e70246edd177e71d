// Draws small random stores, to try against the model. stores.tests draws ones of a real size.

import random { Rng }
import /src/request { Assignment, PastShift, Person, Request, Shift, Span }
import ./model

// Returns a request whose fixed assignments keep the rules. Its week is only 40 minutes long, so
// times often tie, or miss each other by one.
pub fn random_request(edit rng: Rng, shift_count: Size, staff_count: Size) -> Request {
  var request = Request { shifts: [], staff: [] }
  for _ in 0..shift_count { request.shifts.push(random_shift(edit rng)) }
  for _ in 0..staff_count { request.staff.push(random_person(edit rng)) }
  for _ in 0..rng.below(shift_count + 1) {
    fixed = random_assignment(edit rng, request)
    if model.can_add(request, request.fixed, fixed) { request.fixed.push(fixed) }
  }

  request
}

// Returns a request that won't be refused. What's published is a roster that keeps the rules and a
// few assignments that may not, in any order and with repeats. Half of them have a cutoff.
pub fn random_revision(edit rng: Rng, shift_count: Size, staff_count: Size) -> Request {
  var request = random_request(edit rng, shift_count, staff_count)
  for _ in 0..rng.below(8 * shift_count + 1) {
    each = random_assignment(edit rng, request)
    if model.can_add(request, request.published, each) { request.published.push(each) }
  }

  for _ in 0..rng.below(shift_count + 1) {
    request.published.push(random_assignment(edit rng, request))
  }

  rng.shuffle(edit request.published)
  if rng.chance(0.5) { request.cutoff = rng.below(34) }
  while model.first_bad_published(request) is some(at) { _ = request.published.remove(at) }
  request
}

pub fn random_request_or_revision(
  edit rng: Rng,
  is_revision: Bool,
  shift_count: Size,
  staff_count: Size,
) -> Request {
  if is_revision {
    random_revision(edit rng, shift_count, staff_count)
  } else {
    random_request(edit rng, shift_count, staff_count)
  }
}

// Leaves the store with no place or hour to spare beyond these assignments.
pub fn cut_to_fit(take store: Request, assignments: [Assignment]) -> Request {
  for at, edit shift in store.shifts {
    shift.people_needed = assignments.count(each => each.shift == at)
  }

  for at in 0..store.staff.size {
    store.staff[at].max_minutes = model.minutes_of(store, assignments, at)
  }

  store
}

// Marks about a third of the staff as agency workers.
pub fn with_agency_workers(edit rng: Rng, take request: Request) -> Request {
  for edit person in request.staff { person.is_agency = rng.below(3) == 0 }
  request
}

// This may name a shift or a person just past the end of the request.
pub fn random_assignment(edit rng: Rng, request: Request) -> Assignment {
  Assignment {
    shift: rng.below(request.shifts.size + 1),
    person: rng.below(request.staff.size + 1),
  }
}

fn random_shift(edit rng: Rng) -> Shift {
  Shift {
    name: "shift",
    time: random_span(edit rng, 0, 32, 8),
    skills: random_skills(edit rng, 0.2),
    people_needed: [0, 1, 1, 1, 1, 2, 2, 3][rng.below(8)],
    unpopularity: max(rng.between(-2, 3), 0),
  }
}

fn random_person(edit rng: Rng) -> Person {
  var availability = List<Span>(), history = List<PastShift>()
  for _ in 0..rng.below(8) { availability.push(random_span(edit rng, -10, 30, 30)) }
  for _ in 0..rng.below(3) {
    history.push(PastShift { time: random_span(edit rng, -16, 0, 6), unpopularity: rng.below(3) })
  }

  Person {
    name: "person",
    skills: random_skills(edit rng, 0.7),
    availability,
    contracted_minutes: rng.below(16),
    max_minutes: rng.below(24),
    rest_minutes: rng.below(6),
    history,
  }
}

fn random_span(edit rng: Rng, earliest: Int, latest: Int, longest: Int) -> Span {
  start = rng.between(earliest, latest)
  Span { start, end: start + rng.between(1, longest) }
}

fn random_skills(edit rng: Rng, chance: F64) -> List<Text> {
  var skills = List<Text>()
  for skill in ["keys", "till"] {
    if rng.chance(chance) { skills.push(skill) }
  }

  skills
}
