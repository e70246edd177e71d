// Decides whether to build a roster from the store's own staff alone, before calling on agency
// workers. That takes as long as any other build, so it's skipped if they're plainly too few.

import ./promises
import ./request { Time }
import ./schedule { Schedule }

// With nothing published, and nothing fixed for an agency worker, this may only return false if no
// roster of the store's own staff could fill every place.
pub fn are_worth_trying(schedule: Schedule) -> Bool {
  claim if result {
    every each in schedule.listed { not promises.is_agency(schedule.request, each.person) }
  }

  if not schedule.request.published.is_empty() { return false }
  if schedule.assignments().any(each => schedule.is_agency(each.person)) { return false }

  // A place that even an agency worker couldn't fill doesn't count against them.
  places = List.filled_by(schedule.staffed.size, shift => schedule.most_staffed(shift))
  own = schedule.without_agency()
  var starts = Set<Time>()
  for at, shift in own.request.shifts {
    if own.most_staffed(at) < places[at] { return false }
    if places[at] > 0 { starts.add(shift.time.start) }
  }

  have_the_hours(own, places) and starts.all(start => are_enough_at(own, places, start))
}

fn have_the_hours(own: Schedule, places: [Int]) -> Bool {
  proved require places.size == own.request.shifts.size

  var spare_minutes = i128(0)
  for person in own.request.staff {
    if not person.is_agency { spare_minutes += person.max_minutes }
  }

  for at, shift in own.request.shifts {
    spare_minutes -= i128(places[at]) * shift.time.minutes()
    if spare_minutes < 0 { return false }
  }

  true
}

// Nobody can work two of the shifts that they'd be on, or resting from, at one time. So each place
// on those takes a different person.
fn are_enough_at(own: Schedule, places: [Int], time: Time) -> Bool {
  proved require places.size == own.request.shifts.size

  least_rest = own.request.staff
      .filter_map(person => if person.is_agency { none } else { person.rest_minutes })
      .min()
    else 0
  var clashing = List<Size>(), needed = i128(0)
  for at, shift in own.request.shifts {
    invariant every each in clashing { each < places.size }

    if places[at] > 0 and shift.time.start <= time < shift.time.end + least_rest {
      clashing.push(at)
      needed += places[at]
    }
  }

  for person in 0..own.eligible.size {
    if clashing.any(shift => own.eligible[person][shift]) { needed -= 1 }
  }

  needed <= 0
}
