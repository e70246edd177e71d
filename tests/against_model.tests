import random
import /roster { BadFixedAssignment }
import /src/request { Assignment, Request }
import ./model
import ./stores

fn check_against_model(request: Request) {
  built = roster.build(request)
  assignments = built.assignments
  expect model.first_breach(request, assignments) is none
  expect request.fixed.all(fixed => assignments.has(fixed))
  expect assignments.map(each => (each.shift, each.person)).is_sorted()

  expect built.hours.size == request.staff.size
  for person, hours in built.hours {
    minutes = model.minutes_of(request, assignments, person)
    extra = minutes - request.staff[person].contracted_minutes
    expect hours.scheduled_minutes == minutes
    expect hours.minutes_over_contract == max(extra, 0)
    expect hours.minutes_under_contract == max(-extra, 0)
  }

  open_shifts = List
    .filled_by(request.shifts.size, shift => shift)
    .filter(shift => model.open_places(request, assignments, shift) > 0)
  expect built.gaps.map(gap => Int(gap.shift)) == open_shifts
  for gap in built.gaps {
    expect gap.open_places == model.open_places(request, assignments, gap.shift)
    if model.is_empty(request, assignments, gap.shift) {
      expect not model.can_spare_someone(request, assignments, gap.shift)
    }

    expect gap.exclusions.size == request.staff.size
    for person, exclusion in gap.exclusions {
      added = Assignment { shift: gap.shift, person }
      expect not model.can_add(request, assignments, added)
      expect exclusion.obstacles == model.obstacles(request, assignments, added)
    }
  }
}

test "random stores get rosters that keep every rule, with the right hours and gaps" {
  for seed in 0..300 {
    var rng = random.new(seed)
    check_against_model(model.random_request(edit rng, seed % 13, seed % 7))
  }
}

test "so do stores with a cutoff" {
  for seed in 0..300 {
    var rng = random.new(seed)
    request = model.random_request(edit rng, seed % 13, seed % 7)
    check_against_model(Request { ..request, cutoff: rng.below(34) })
  }
}

test "so does a store of a real size, with all of its staff or with a third of them away" {
  request = stores.fillable_store(each(0, 1), 60, 120)
  check_against_model(Request { ..request, staff: request.staff[..each(60, 40)] })
}

test "so does any request at all, however odd its numbers" (request: Request) {
  check_against_model(Request { ..request, fixed: [] })
  expect refused_at(request) == model.first_breach(request, request.fixed)
}

test "a request is refused at its first fixed assignment that breaks a rule" {
  for seed in 0..300 {
    var rng = random.new(seed)
    var request = model.random_request(edit rng, 6, 4)
    request.fixed.insert(
      rng.below(request.fixed.size + 1),
      model.random_assignment(edit rng, request),
    )
    expect refused_at(request) == model.first_breach(request, request.fixed)
  }
}

fn refused_at(request: Request) -> Int? {
  _ = roster.build(request) catch e { return e.position }
  none
}

test "no single swap would improve a finished roster" {
  needs_more = each(false, true)
  for seed in 0..100 {
    var rng = random.new(seed), request = model.random_request(edit rng, 10, 6)
    if needs_more {
      for edit shift in request.shifts { shift.people_needed += rng.below(8) }
    }

    expect model.better_neighbor(request, roster.build(request).assignments) is none
  }
}
