// Realistic stores that are built around a hidden roster, so it's known that they can be filled.

import random { Rng }
import /src/request { PastShift, Person, Request, Shift, Span }

const departments = ["till", "bakery", "stock", "deli"]
const hour = 60
const day = 24 * hour

// No hidden week has more points than this, which is five late shifts that include the weekend.
pub const fair_points = 7

// Returns a store whose every place can be filled, with everyone working exactly their contract.
// Each person's maximum is `spare_minutes` more than that.
pub fn fillable_store(seed: Int, staff_count: Size, spare_minutes: Int) -> Request {
  plant(seed, staff_count, spare_minutes).request
}

// Returns the same store, with histories that make its hidden roster perfectly fair too. It leaves
// everyone with `fair_points`.
pub fn fair_store(seed: Int, staff_count: Size, spare_minutes: Int) -> Request {
  var store = plant(seed, staff_count, spare_minutes)
  for at, edit person in store.request.staff {
    person.history[0].unpopularity = fair_points - store.hidden_points[at]
  }

  store.request
}

// Returns the same store, and one agency worker for every six people. They can work any shift.
pub fn store_with_agency(seed: Int, staff_count: Size, spare_minutes: Int) -> Request {
  var request = fillable_store(seed, staff_count, spare_minutes)
  request.staff.grow_by(staff_count / 6, Person {
    name: "agency worker",
    skills: departments.map(skill => Text(skill)),
    availability: [Span { start: 0, end: 7 * day }],
    contracted_minutes: 0,
    max_minutes: 40 * hour,
    rest_minutes: 11 * hour,
    is_agency: true,
  })

  request
}

// Returns a fillable store, with a quarter of its people marked as agency workers on contracts of 0
// h, and a sixth of them away.
pub fn short_store_with_agency(seed: Int, staff_count: Size, spare_minutes: Int) -> Request {
  var request = fillable_store(seed, staff_count, spare_minutes)
  for edit person in request.staff[..staff_count / 4] {
    person.is_agency = true
    person.contracted_minutes = 0
  }

  request.staff.truncate(staff_count - staff_count / 6)
  request
}

// A request, and the points that each person gets from this week's shifts in its hidden roster.
data Planted { request: Request, hidden_points: List<Int> }

fn plant(seed: Int, staff_count: Size, spare_minutes: Int) -> Planted {
  var rng = random.new(seed), request = Request { shifts: [], staff: [] }
  var hidden_points = List<Int>()
  for _ in 0..staff_count {
    skills = rng.sample(departments, rng.between(1, 2)).map(skill => Text(skill))
    var availability = List<Span>(), minutes = 0, points = 0
    first_start = rng.between(6, 13)
    work_days = rng.sample([0, 1, 2, 3, 4, 5, 6], rng.between(2, 5))
    for at in 0..7 {
      if work_days.has(at) or rng.chance(0.3) {
        availability.push(Span { start: at * day, end: (at + 1) * day })
      }

      if not work_days.has(at) { continue }
      start = at * day + (first_start + rng.below(3)) * hour
      time = Span { start, end: start + [4, 6, 8, 8][rng.below(4)] * hour }
      add_place(edit request.shifts, time, skills[rng.below(skills.size)])
      minutes += time.minutes()
      points += unpopularity_of(time)
    }

    hidden_points.push(points)
    request.staff.push(Person {
      name: "person",
      skills,
      availability,
      contracted_minutes: minutes,
      max_minutes: minutes + spare_minutes,
      rest_minutes: 11 * hour,
      history: [
        PastShift { time: Span { start: -2 * day, end: -day }, unpopularity: rng.below(4) },
      ],
    })
  }

  Planted { request, hidden_points }
}

fn unpopularity_of(time: Span) -> Int {
  Int(time.start >= 5 * day) + Int(time.end % day > 20 * hour)
}

fn add_place(edit shifts: List<Shift>, time: Span, skill: Str) {
  if shifts.find_where(shift => shift.time == time and shift.skills[0] == skill) is some(at) {
    shifts[at].people_needed += 1
  } else {
    shifts.push(Shift { name: "shift", time, skills: [skill], unpopularity: unpopularity_of(time) })
  }
}
