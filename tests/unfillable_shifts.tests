// A shift that can't be filled leaves the others alone, even in a store with no hour to spare.

import /roster
import /src/request { Person, Request, Shift }
import /src/samples { hours, on, until, working }
import ./stores

test "being short of a baker opens no place on Tuesday" {
  built = roster.build(Request {
    shifts: [
      until(1, 12, people_needed: 2),
      until(1, 16),
      until(2, 12),
      until(2, 17),
      until(3, 13),
      until(3, 15),
      Shift { ..until(6, 13, people_needed: 2), skills: ["bake"] },
    ],
    staff: [
      working("Ann", 3),
      working("Bo", 19),
      working("Cy", 12),
      Person { ..working("Ed", 4), skills: ["bake"], availability: [hours(144, 168)] },
    ],
  })

  expect built.gaps.map(gap => (gap.shift, gap.open_places)) == [(6, 1)]
  expect built.assignments
    == [on(0, 0), on(0, 2), on(1, 1), on(2, 2), on(3, 1), on(4, 1), on(5, 2), on(6, 3)]
}

// Why a store can't have all of the bakers that it wants.
type Lack = too_few | too_few_hours | fixed_elsewhere | two_at_once | every_day

// Adds baking after the end of the store's week, and a baker who can do nothing else.
fn with_bakery(take store: Request, lack: Lack) -> Request {
  bake = Shift { ..until(8, 13), skills: ["bake"] }
  pair = Shift { ..bake, people_needed: 2 }
  if lack is :fixed_elsewhere { store.fixed.push(on(store.shifts.size, store.staff.size)) }
  store.shifts += match lack {
    :too_few => [pair]
    :too_few_hours => [Shift { ..bake, time: hours(200, 221) }]
    :fixed_elsewhere | :two_at_once => [bake, bake]
    :every_day => List.filled_by(5, day => Shift { ..pair, time: until(8 + day, 13).time })
  }

  store.staff.push(Person {
    ..working("Ed", 20),
    skills: ["bake"],
    availability: [hours(192, 336)],
  })

  store
}

test "gaps elsewhere are about as rare with a shift that can't be filled as without it" {
  set_time_limit(120s)
  var without = 0, counts = List.filled(Lack.all.size, 0)
  for seed in 0..60 {
    store = stores.fillable_store(seed, 18, 0)
    without += Int(roster.build(store).gaps != [])
    for at, lack in Lack.all {
      gaps = roster.build(with_bakery(store, lack)).gaps
      expect gaps.any(gap => gap.shift >= store.shifts.size)
      counts[at] += Int(gaps.any(gap => gap.shift < store.shifts.size))
    }
  }

  expect counts.sum() * 4 <= without * counts.size * 5
  expect counts.all(count => count * 2 <= without * 3)
}
