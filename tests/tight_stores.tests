// Stores that can be filled, but whose people's maximums add up to just the hours of their shifts.

import /roster
import /src/request { Person, Request, Shift }
import /src/samples { hours, on, until, working, zed }
import ./stores

test "being short of a baker opens no place on Tuesday" {
  built = roster.build(Request {
    shifts: [
      until(1, 12, people_needed: 2),
      until(1, 16),
      until(2, 12),
      until(2, 17),
      until(3, 13),
      until(3, 15),
      Shift { ..until(6, 13, people_needed: 2), skills: ["bake"] },
    ],
    staff: [
      working("Ann", 3),
      working("Bo", 19),
      working("Cy", 12),
      Person { ..working("Ed", 4), skills: ["bake"], availability: [hours(144, 168)] },
    ],
  })

  expect built.gaps.map(gap => (gap.shift, gap.open_places)) == [(6, 1)]
  expect built.assignments
    == [on(0, 0), on(0, 2), on(1, 1), on(2, 2), on(3, 1), on(4, 1), on(5, 2), on(6, 3)]
}

// Why a store can't have all of the bakers that it wants.
type Lack = too_few | too_few_hours | fixed_elsewhere | two_at_once | every_day

// Adds baking after the end of the store's week, and a baker who can do nothing else.
fn with_bakery(take store: Request, lack: Lack) -> Request {
  bake = Shift { ..until(8, 13), skills: ["bake"] }
  pair = Shift { ..bake, people_needed: 2 }
  if lack is :fixed_elsewhere { store.fixed.push(on(store.shifts.size, store.staff.size)) }
  store.shifts += match lack {
    :too_few => [pair]
    :too_few_hours => [Shift { ..bake, time: hours(200, 221) }]
    :fixed_elsewhere | :two_at_once => [bake, bake]
    :every_day => List.filled_by(5, day => Shift { ..pair, time: until(8 + day, 13).time })
  }

  store.staff.push(Person {
    ..working("Ed", 20),
    skills: ["bake"],
    availability: [hours(192, 336)],
  })

  store
}

test "gaps elsewhere are about as rare with a shift that can't be filled as without it" {
  set_time_limit(120s)
  var without = 0, counts = List.filled(Lack.all.size, 0)
  for seed in 0..60 {
    store = stores.fillable_store(seed, 18, 0)
    without += Int(roster.build(store).gaps != [])
    for at, lack in Lack.all {
      gaps = roster.build(with_bakery(store, lack)).gaps
      expect gaps.any(gap => gap.shift >= store.shifts.size)
      counts[at] += Int(gaps.any(gap => gap.shift < store.shifts.size))
    }
  }

  expect counts.sum() * 4 <= without * counts.size * 5
  expect counts.all(count => count * 2 <= without * 3)
}

test "listing a Sunday that needs nobody opens no gap, wherever it's listed" {
  used = [
    until(0, 15),
    until(0, 18),
    until(1, 13, people_needed: 2),
    until(1, 18),
    until(2, 17),
    until(3, 12),
  ]
  sunday: List<Shift> = [until(6, 17, people_needed: 0)]
  (listed_before, listed_after) = each((0, 1), (1, 0), (0, 0))
  built = roster.build(Request {
    shifts: sunday[..listed_before] + used + sunday[..listed_after],
    staff: [working("Ann", 16), working("Bo", 4), working("Cy", 23)],
  })

  expect built.gaps == []
  expect built.assignments.map(each => on(each.shift - listed_before, each.person))
    == [on(0, 2), on(1, 0), on(2, 0), on(2, 1), on(3, 2), on(4, 2), on(5, 0)]
}

test "listing an agency worker doesn't make a store pay for one" {
  built = roster.build(Request {
    shifts: [until(0, 13), until(1, 13), until(1, 17), until(3, 13), until(3, 15), until(4, 12)],
    staff: [working("Ann", 12), working("Bo", 4), working("Cy", 13), zed],
  })

  expect built.gaps == []
  expect built.hours.map(worked => worked.scheduled_minutes) == [12 * 60, 4 * 60, 13 * 60, 0]
}
