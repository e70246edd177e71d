// Realistic stores that are built around a hidden roster, so it's known that they can be filled.

import random { Rng }
import /src/request { PastShift, Person, Request, Shift, Span }

const departments = ["till", "bakery", "stock", "deli"]
const hour = 60
const day = 24 * hour

// Returns a store whose every place can be filled, with everyone working exactly their contract.
// Each person's maximum is `spare_minutes` more than that.
pub fn fillable_store(seed: Int, staff_count: Size, spare_minutes: Int) -> Request {
  var rng = random.new(seed), request = Request { shifts: [], staff: [] }
  for _ in 0..staff_count {
    skills = rng.sample(departments, rng.between(1, 2)).map(skill => Text(skill))
    var availability = List<Span>(), minutes = 0
    first_start = rng.between(6, 13)
    work_days = rng.sample([0, 1, 2, 3, 4, 5, 6], rng.between(2, 5))
    for at in 0..7 {
      if work_days.has(at) or rng.chance(0.3) {
        availability.push(Span { start: at * day, end: (at + 1) * day })
      }

      if not work_days.has(at) { continue }
      start = at * day + (first_start + rng.below(3)) * hour
      time = Span { start, end: start + [4, 6, 8, 8][rng.below(4)] * hour }
      add_place(edit request.shifts, time, skills[rng.below(skills.size)])
      minutes += time.minutes()
    }

    request.staff.push(Person {
      name: "person",
      skills,
      availability,
      contracted_minutes: minutes,
      max_minutes: minutes + spare_minutes,
      rest_minutes: 11 * hour,
      history: [
        PastShift { time: Span { start: -2 * day, end: -day }, unpopularity: rng.below(4) },
      ],
    })
  }

  request
}

fn add_place(edit shifts: List<Shift>, time: Span, skill: Str) {
  if shifts.find_where(shift => shift.time == time and shift.skills[0] == skill) is some(at) {
    shifts[at].people_needed += 1
  } else {
    unpopularity = Int(time.start >= 5 * day) + Int(time.end % day > 20 * hour)
    shifts.push(Shift { name: "shift", time, skills: [skill], unpopularity })
  }
}
