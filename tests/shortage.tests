// Which shifts are left open when there aren't enough staff.

import random
import /roster
import /src/gaps { Obstacles }
import /src/request { PastShift, Person, Request, Shift }
import /src/samples { hours, on, shift_at, worker, working }

fn on_monday(name: Str, people_needed: Int) -> Shift {
  Shift { ..shift_at(9, 17), name, people_needed }
}

// Returns a shop with an early and a late shift each day, which each need three people.
fn shop(staff_count: Size) -> Request {
  var shifts = List<Shift>()
  for day in 0..7 {
    for lateness, start in [day * 24 + 6, day * 24 + 14] {
      unpopularity = lateness + Int(day >= 5)
      shifts.push(Shift { ..shift_at(start, start + 8), people_needed: 3, unpopularity })
    }
  }

  Request { shifts, staff: List.filled(staff_count, working("Ann", 32)) }
}

// Returns how many people each shift gets.
fn headcounts(request: Request) -> List<Int> {
  var counts = List.filled(request.shifts.size, 0)
  for each in roster.build(request).assignments { counts[each.shift] += 1 }
  counts
}

test "a shop with enough staff for two on every shift gets two on every shift" {
  expect headcounts(shop(7)) == List.filled(14, 2)
  expect roster.build(shop(7)).hours.all(worked => worked.scheduled_minutes == 32 * 60)
}

test "a shop with just over enough for one on every shift has no empty shift" {
  expect headcounts(shop(4)).sorted() == List.filled(12, 1) + [2, 2]
}

test "the shop's shifts are within one person of each other, whatever their order or its staff" {
  var rng = random.new(each(0..5)), request = shop(each(0..12))
  rng.shuffle(edit request.shifts)
  counts = headcounts(request).sorted()
  expect counts.sum() == min(4 * request.staff.size, 42)
  expect counts[13] - counts[0] <= 1
}

test "a shop that's short of staff still opens at the weekend, if only that is unpopular" {
  var request = shop(7)
  for at, edit shift in request.shifts { shift.unpopularity = Int(at >= 10) }
  for edit person in request.staff { person.contracted_minutes = 0 }

  // Seven people can fill 28 of the 42 places.
  counts = headcounts(request)
  expect counts.sum() == 28
  day = each(5, 6)
  expect counts[2 * day] + counts[2 * day + 1] > 0
}

test "open places are in proportion to what each shift needs" {
  shifts = [on_monday("Tills", 8), on_monday("Floor", 4)]
  expect headcounts(Request { shifts, staff: List.filled(6, working("Ann", 8)) }) == [4, 2]
}

test "large shifts' open places are in proportion to what each needs, however unpopular" {
  tills = Shift { ..on_monday("Tills", 94), unpopularity: each(0, 100) }
  floor = Shift { ..on_monday("Floor", 47), unpopularity: each(0, 100) }
  staff = List.filled(30, working("Ann", 8))
  expect headcounts(Request { shifts: [tills, floor], staff }) == [20, 10]
}

test "fewer open hours come before spreading the open places" {
  shifts = [on_monday("Tills", 3), Shift { ..shift_at(9, 13), people_needed: 3 }]
  expect headcounts(Request { shifts, staff: List.filled(4, worker("Ann")) }) == [3, 1]
}

test "an empty shift is covered, even if more places are then open in all" {
  built = roster.build(Request {
    shifts: [
      Shift { ..shift_at(9, 13), people_needed: 2 },
      Shift { ..shift_at(33, 37), people_needed: 2 },
      shift_at(57, 65),
    ],
    staff: [working("Ann", 8), working("Bo", 8)],
    fixed: [on(0, 1), on(1, 1)],
  })

  expect built.assignments == [on(0, 1), on(1, 1), on(2, 0)]
  expect built.gaps.map(gap => (gap.shift, gap.open_places)) == [(0, 1), (1, 1)]
  for gap in built.gaps {
    expect gap.exclusions.map(exclusion => exclusion.obstacles)
      == [Obstacles { minutes_over_max: 4 * 60 }, Obstacles { is_already_on_it: true }]
  }
}

test "fixed people stay together, even if that leaves a shift empty" {
  built = roster.build(Request {
    shifts: [on_monday("Tills", 2), on_monday("Floor", 2)],
    staff: [working("Ann", 8), working("Bo", 8)],
    fixed: [on(0, 0), on(0, 1)],
  })

  expect built.assignments == [on(0, 0), on(0, 1)]
  expect built.gaps.map(gap => (gap.shift, gap.open_places)) == [(1, 2)]
  expect built.gaps[0].exclusions.map(exclusion => exclusion.obstacles)
    == List.filled(2, Obstacles { clashing_shifts: [0], minutes_over_max: 8 * 60 })
}

test "each shift gets someone, and history decides who has the unpopular one" {
  shifts = [on_monday("Tills", 2), Shift { ..on_monday("Freezer", 2), unpopularity: 5 }]
  ann = Person {
    ..working("Ann", 8),
    history: [PastShift { time: hours(-159, -151), unpopularity: 5 }],
  }

  expect roster.build(Request { shifts, staff: [ann, working("Bo", 8)] }).assignments
    == [on(0, 0), on(1, 1)]
}

test "nobody is held back for a shift that they can't work, or that needs nobody" {
  bakery = Shift { ..on_monday("Bakery", 1), skills: ["bake"] }
  built = roster.build(Request {
    shifts: [on_monday("Tills", 2), bakery, on_monday("Spare", 0)],
    staff: [working("Ann", 8), working("Bo", 8)],
  })

  expect built.assignments == [on(0, 0), on(0, 1)]
  expect built.gaps.map(gap => gap.shift) == [1]
}
