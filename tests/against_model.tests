import random
import /roster { Roster }
import /src/gaps { Obstacles }
import /src/refusals { BadFixedAssignment, BadPublishedAssignment }
import /src/request { Assignment, Request }
import ./model
import ./stores
import ./tiny_stores

fn check_against_model(request: Request) {
  built = roster.build(request)
  assignments = built.assignments
  expect model.first_breach(request, assignments) is none
  expect model.immovable(request, request.published).all(each => assignments.has(each))
  expect assignments.map(each => (each.shift, each.person)).is_sorted()
  expect not model.can_spare_agency_worker(request, assignments)
  expect not model.is_anyone_ousted_by_agency(request, assignments)
  check_changes(request, built)

  expect built.hours.size == request.staff.size
  for person, hours in built.hours {
    minutes = model.minutes_of(request, assignments, person)
    extra = minutes - request.staff[person].contracted_minutes
    expect hours.scheduled_minutes == minutes
    expect hours.minutes_over_contract == max(extra, 0)
    expect hours.minutes_under_contract == max(-extra, 0)
  }

  open_shifts = List
    .filled_by(request.shifts.size, shift => shift)
    .filter(shift => model.open_places(request, assignments, shift) > 0)
  expect built.gaps.map(gap => Int(gap.shift)) == open_shifts
  for gap in built.gaps {
    expect gap.open_places == model.open_places(request, assignments, gap.shift)
    if model.is_empty(request, assignments, gap.shift) {
      expect not model.can_spare_someone(request, assignments, gap.shift)
    }

    expect gap.exclusions.size == request.staff.size
    for person, exclusion in gap.exclusions {
      added = Assignment { shift: gap.shift, person }
      expect not model.can_add(request, assignments, added)
      expect exclusion.obstacles == model.obstacles(request, assignments, added)
    }
  }
}

fn check_changes(request: Request, built: Roster) {
  assignments = built.assignments
  expect built.added == assignments.filter(each => not request.published.has(each))
  expect built.dropped.map(each => each.assignment) == model.dropped_from(request, assignments)
  for dropped in built.dropped {
    expect not model.can_put_back(request, assignments, dropped.assignment)
    obstacles = model.obstacles(request, assignments, dropped.assignment)
    if obstacles == Obstacles {} {
      shift = dropped.assignment.shift
      expect dropped.reason == :shift_is_full
        and model.open_places(request, assignments, shift) == 0
      expect assignments.all(
        each => each.shift != shift or model.is_fixed_or_published(request, each)
      )
    } else {
      expect dropped.reason == :ruled_out(obstacles)
    }
  }
}

test "random stores get rosters that keep every rule, with the right hours and gaps" {
  for seed in 0..300 {
    var rng = random.new(seed)
    check_against_model(tiny_stores.random_request(edit rng, seed % 13, seed % 7))
  }
}

test "random stores with a published roster, a cutoff or both agree with the model" {
  for seed in 0..600 {
    var rng = random.new(seed)
    check_against_model(tiny_stores.random_revision(edit rng, seed % 13, seed % 7))
  }
}

test "random stores with agency workers agree with the model, and no single swap would help" {
  is_revision = each(false, true)
  for seed in 0..300 {
    var rng = random.new(seed)
    store = tiny_stores.random_request_or_revision(edit rng, is_revision, seed % 13, seed % 7)

    request = tiny_stores.with_agency_workers(edit rng, store)
    check_against_model(request)
    expect model.better_neighbor(request, roster.build(request).assignments) is none
  }
}

test "revisions agree with the model when shifts no longer need both own staff and agency" {
  set_time_limit(120s)
  spare_minutes = each(120, 960)
  for seed in 0..15 {
    var rng = random.new(seed), request = stores.store_with_agency(seed, 18, spare_minutes)
    filled = roster.build(request).assignments
    request.published = filled.filter(_ => rng.chance(0.8))
    for own in rng.sample(request.published, 12) {
      request.published.push(Assignment { ..own, person: rng.between(18, 20) })
    }

    for edit person in request.staff { person.contracted_minutes = rng.below(41) * 60 }
    check_against_model(request)
  }
}

test "a store of 60 agrees with the model, with all of its staff or with a third of them away" {
  request = stores.fillable_store(each(0, 1), 60, 120)
  check_against_model(Request { ..request, staff: request.staff[..each(60, 40)] })
}

test "any request agrees with the model, however odd its numbers" (request: Request) {
  var accepted = Request { ..request, fixed: [] }
  expect refusal_of(accepted) == true_refusal(accepted)
  while model.first_bad_published(accepted) is some(at) { _ = accepted.published.remove(at) }
  check_against_model(accepted)
  expect refusal_of(request) == true_refusal(request)
}

test "a request is refused at its first fixed assignment that breaks a rule" {
  for seed in 0..300 {
    var rng = random.new(seed)
    var request = tiny_stores.random_request(edit rng, 6, 4)
    request.fixed.insert(
      rng.below(request.fixed.size + 1),
      tiny_stores.random_assignment(edit rng, request),
    )
    expect refusal_of(request) == true_refusal(request)
  }
}

test "a refusal blames the first published assignment that doesn't exist, or is closed and bad" {
  for seed in 0..300 {
    var rng = random.new(seed), request = tiny_stores.random_revision(edit rng, 6, 4)
    for _ in 0..2 {
      at = rng.below(request.published.size + 1)
      request.published.insert(at, tiny_stores.random_assignment(edit rng, request))
    }

    if rng.chance(0.2) {
      request.fixed.push(tiny_stores.random_assignment(edit rng, request))
    }

    expect refusal_of(request) == true_refusal(request)
  }
}

// Which list a refusal blames, and the position in it.
type Refusal = fixed(Int) | published(Int)

fn refusal_of(request: Request) -> Refusal? {
  _ = roster.build(request) catch e {
    return match e {
      BadFixedAssignment(refused) => :fixed(refused.position)
      BadPublishedAssignment(refused) => :published(refused.position)
    }
  }

  none
}

fn true_refusal(request: Request) -> Refusal? {
  if model.first_breach(request, request.fixed) is some(at) { return :fixed(at) }
  :published(try model.first_bad_published(request))
}

test "no single swap would improve a finished roster" {
  needs_more = each(false, true)
  for seed in 0..100 {
    var rng = random.new(seed), request = tiny_stores.random_request(edit rng, 10, 6)
    if needs_more {
      for edit shift in request.shifts { shift.people_needed += rng.below(8) }
    }

    expect model.better_neighbor(request, roster.build(request).assignments) is none
  }
}

test "no single swap would improve a revised roster" {
  for seed in 0..200 {
    var rng = random.new(seed)
    request = tiny_stores.random_revision(edit rng, 10, 6)
    expect model.better_neighbor(request, roster.build(request).assignments) is none
  }
}

test "the order of the published assignments doesn't matter, and nor do repeats" {
  for seed in 0..100 {
    var rng = random.new(seed)
    request = tiny_stores.random_revision(edit rng, 10, 6)
    var published = request.published + request.published
    rng.shuffle(edit published)
    expect roster.build(Request { ..request, published }) == roster.build(request)
  }
}

test "a published roster that keeps the rules and has no gap comes back, however poor it is" {
  for seed in 0..200 {
    var rng = random.new(seed), request = tiny_stores.random_request(edit rng, 10, 6)
    var assignments = copy request.fixed
    for _ in 0..60 {
      each = tiny_stores.random_assignment(edit rng, request)
      if model.can_add(request, assignments, each) { assignments.push(each) }
    }

    for at, edit shift in request.shifts {
      shift.people_needed = assignments.count(each => each.shift == at)
    }

    request.published = assignments[rng.below(request.fixed.size + 1)..]
    if rng.chance(0.5) { request.cutoff = rng.below(34) }
    expect roster.build(request).assignments
      == assignments.sorted_by(each => (each.shift, each.person))
  }
}
