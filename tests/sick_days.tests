// How well realistic stores are revised. These hold the search to how well it does now.

import random { Rng }
import /roster
import /src/request { Assignment, Request }
import ./model
import ./stores

fn with_published_roster(request: Request) -> Request {
  Request { ..request, published: roster.build(request).assignments }
}

// Takes the day of the assignment out of its person's availability.
fn with_sick_day(take request: Request, lost: Assignment) -> Request {
  start = request.shifts[lost.shift].time.start
  request.staff[lost.person].availability.retain(span => not span.start <= start < span.end)
  request
}

// Leaves the person a minute short of their published hours, so that any one shift has to go.
fn with_lower_maximum(take request: Request, person: Size) -> Request {
  request.staff[person].max_minutes = model.minutes_of(request, request.published, person) - 1
  request
}

// Returns whether a colleague could take one of the person's shifts, and leave the rest of the
// published roster keeping the rules.
fn can_simply_cover(request: Request, person: Size) -> Bool {
  for lost in request.published.filter(each => each.person == person) {
    rest = request.published.filter(each => each != lost)
    if model.first_breach(request, rest.filter(each => each.person == person)) is not none {
      continue
    }

    for colleague in 0..request.staff.size {
      if model.can_add(request, rest, Assignment { ..lost, person: colleague }) { return true }
    }
  }

  false
}

test "if a colleague can simply take the one assignment that's lost, nothing else is dropped" {
  set_time_limit(120s)
  staff_count = each(18, 50)
  is_sick = each(true, false)
  var simple_count = 0
  for seed in 0..5 {
    var rng = random.new(seed)
    store = with_published_roster(stores.fillable_store(seed, staff_count, 480))
    for lost in rng.sample(store.published, 20) {
      request = if is_sick {
        with_sick_day(store, lost)
      } else {
        with_lower_maximum(store, lost.person)
      }

      if not can_simply_cover(request, lost.person) { continue }

      built = roster.build(request)
      expect built.gaps == [] and built.dropped.size == 1 and built.added.size == 1
      simple_count += 1
    }
  }

  expect simple_count >= 50
}

test "if a sick day takes a chain of moves, cover is as good as a fresh build's, and few move" {
  set_time_limit(120s)
  var moved = 0, moved_afresh = 0
  for seed in 0..30 {
    var rng = random.new(seed)
    store = with_published_roster(stores.fillable_store(seed, 18, 120))
    request = with_sick_day(store, store.published[rng.below(store.published.size)])
    revised = roster.build(request)
    fresh = roster.build(Request { ..request, published: [] }).assignments
    expect model.lack_of_cover(request, revised.assignments) <= model.lack_of_cover(request, fresh)
    moved += revised.dropped.size - 1
    moved_afresh += model.dropped_from(request, fresh).size - 1
  }

  expect moved <= 3 * 30 and moved * 10 <= moved_afresh
}

test "a sick day leaves a short-staffed store no more empty shifts than a fresh build would" {
  set_time_limit(120s)
  for seed in 0..10 {
    var rng = random.new(seed), short = stores.fillable_store(seed, 30, 120)
    for edit shift in short.shifts { shift.people_needed *= 2 }
    store = with_published_roster(short)
    request = with_sick_day(store, store.published[rng.below(store.published.size)])
    (empty, _) = model.lack_of_cover(request, roster.build(request).assignments)
    fresh = roster.build(Request { ..request, published: [] }).assignments
    expect empty <= model.lack_of_cover(request, fresh).0
  }
}
