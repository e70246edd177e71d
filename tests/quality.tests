// The search isn't promised to find the best roster. These tests hold it to how well it does now.

import random
import /roster
import /src/request { Assignment, Request }
import ./model
import ./stores
import ./tiny_stores

// Returns `assignments`, and every roster that adds to it. The pairs of a shift and a person are
// numbered, and those before `from` have been decided.
fn all_rosters(request: Request, assignments: [Assignment], from: Int) -> List<List<Assignment>> {
  var rosters: List<List<Assignment>> = [assignments]
  for pair in from..request.shifts.size * request.staff.size {
    added = Assignment { shift: pair / request.staff.size, person: pair % request.staff.size }
    if model.can_add(request, assignments, added) {
      rosters.append(all_rosters(request, assignments + [added], pair + 1))
    }
  }

  rosters
}

// Returns the lack of cover, and then how many published assignments are dropped.
fn upset(request: Request, assignments: [Assignment]) -> ((Int, Int), Int) {
  (model.lack_of_cover(request, assignments), model.dropped_from(request, assignments).size)
}

// Compares 200 tiny stores' rosters with every other that they could have. Each has to have the
// best cover there is, and drop as little as that allows. All but two have to be the very best.
fn compare_with_every_roster(is_revision: Bool, has_agency: Bool) {
  var best_count = 0
  for seed in 0..200 {
    var rng = random.new(seed)
    var request = tiny_stores.random_request_or_revision(edit rng, is_revision, 7, 4)
    if has_agency { request = tiny_stores.with_agency_workers(edit rng, request) }

    found = roster.build(request).assignments
    others = all_rosters(request, model.immovable(request, request.published), 0)
    expect others.map(other => upset(request, other)).min() == upset(request, found)
    if not others.any(other => model.is_better(request, other, found)) { best_count += 1 }
  }

  expect best_count >= 198
}

test "tiny stores get the best cover there is, and nearly always the best roster" {
  set_time_limit(120s)
  compare_with_every_roster(is_revision: false, has_agency: false)
}

test "tiny revisions get the best cover, then the fewest drops, and nearly always the best roster" {
  set_time_limit(120s)
  compare_with_every_roster(is_revision: true, has_agency: false)
}

test "tiny stores and revisions with agency workers nearly always get the best roster" {
  set_time_limit(120s)
  compare_with_every_roster(is_revision: each(false, true), has_agency: true)
}

test "a store is filled if it can be, when everyone may work two hours over their contract" {
  set_time_limit(120s)
  for seed in 0..5 {
    expect roster.build(stores.fillable_store(seed, 30, 120)).gaps == []
  }
}

test "a store calls in no agency worker if its own staff can fill it with two hours each to spare" {
  set_time_limit(120s)
  for seed in 0..30 {
    request = stores.store_with_agency(seed, 18, 120)
    built = roster.build(request)
    expect built.gaps == [] and model.agency_minutes(request, built.assignments) == 0
  }
}

test "with no hour to spare, 99% of places are still filled" {
  set_time_limit(120s)
  var needed = 0, filled = 0
  for seed in 0..5 {
    request = stores.fillable_store(seed, 30, 0)
    needed += request.shifts.sum(shift => shift.people_needed)
    filled += roster.build(request).assignments.size
  }

  expect filled * 100 >= needed * 99
}

// Returns 300 people's worth of stores that each have a perfect roster.
fn fair_stores(staff_count: Size, spare_minutes: Int) -> List<Request> {
  List.filled_by(300 / staff_count, seed => stores.fair_store(seed, staff_count, spare_minutes))
}

test "if every contract can be met, 99.5% of their hours are, and nobody is over 2h short" {
  set_time_limit(120s)
  var contracted = 0, unworked = 0
  for request in fair_stores(each(30, 100), each(0, 120, 480)) {
    assignments = roster.build(request).assignments
    for at, person in request.staff {
      short = max(person.contracted_minutes - model.minutes_of(request, assignments, at), 0)
      expect short <= 120
      contracted += person.contracted_minutes
      unworked += short
    }
  }

  expect unworked * 200 <= contracted
}

test "if unpopular shifts can be shared exactly, 75% get just their share, and 98% within a point" {
  set_time_limit(120s)
  var errors = List<Int>()
  for request in fair_stores(each(30, 100), each(0, 120, 480)) {
    assignments = roster.build(request).assignments
    for person in 0..request.staff.size {
      errors.push((model.points_of(request, assignments, person) - stores.fair_points).abs())
    }
  }

  expect errors.count(error => error == 0) * 100 >= errors.size * 75
  expect errors.count(error => error <= 1) * 100 >= errors.size * 98
  expect errors.all(error => error <= 3)
}

test "a store with half of the staff that it needs has no empty shift, if none has to be" {
  set_time_limit(120s)
  spare_minutes = each(0, 120)
  for seed in 0..10 {
    var request = stores.fillable_store(seed, 30, spare_minutes)
    for edit shift in request.shifts { shift.people_needed *= 2 }
    for gap in roster.build(request).gaps {
      expect gap.open_places < request.shifts[gap.shift].people_needed
    }
  }
}

// Returns a store of 30 with some of its staff away. Its points are drawn at random, so they have
// nothing to do with how hard a shift is to fill.
fn short_staffed_store(seed: Int, away: Size, most_points: Int) -> Request {
  var rng = random.new(seed), request = stores.fillable_store(seed, 30, 120)
  request.staff.truncate(30 - away)
  for edit shift in request.shifts { shift.unpopularity = rng.between(0, most_points) }
  for edit person in request.staff { person.history[0].unpopularity = rng.below(4 * most_points) }
  request
}

fn without_points(take request: Request) -> Request {
  for edit shift in request.shifts { shift.unpopularity = 0 }
  for edit person in request.staff { person.history[0].unpopularity = 0 }
  request
}

test "the gaps are as unpopular as if the search knew nothing of points, to within 20%" {
  set_time_limit(120s)
  (away, most_points) = each((5, 1), (5, 100), (10, 1), (10, 100))
  var found = 0, blind = 0
  for seed in 0..20 {
    request = short_staffed_store(seed, away, most_points)
    found += model.open_points(request, roster.build(request).assignments)
    blind += model.open_points(request, roster.build(without_points(request)).assignments)
  }

  expect blind > 0
  expect blind * 80 <= found * 100 <= blind * 120
}
