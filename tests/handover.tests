// Revisions in which a colleague can simply take the one assignment that has to go.

import random { Rng }
import /roster
import /src/gaps { Obstacles }
import /src/request { Assignment, Request, Shift }
import /src/samples { on, on_contract, shift_at, worker }
import ./model
import ./stores
import ./tiny_stores

// Di's maximum is now 8 h less than her published shifts. The arguments are each person's position
// in the staff.
fn lower_maximum_for_di(ann: Size, bo: Size, cy: Size, di: Size) -> Request {
  var staff = List.filled(4, worker(""))
  staff[ann] = on_contract("Ann", 8, 8)
  staff[bo] = on_contract("Bo", 8, 16)
  staff[cy] = on_contract("Cy", 0, 0)
  staff[di] = on_contract("Di", 18, 18)
  Request {
    shifts: [
      shift_at(30, 38),
      shift_at(57, 63),
      shift_at(62, 70),
      shift_at(81, 87),
      shift_at(106, 110),
      shift_at(129, 135),
      shift_at(161, 165),
    ],
    staff,
    published: [on(4, ann), on(6, ann), on(2, bo), on(0, di), on(1, di), on(3, di), on(5, di)],
  }
}

test "Di's lower maximum costs only her Tuesday, in every order of the staff" {
  var positions: List<Size> = [0, 1, 2, 3]
  ann = positions.remove(each(0..4))
  bo = positions.remove(each(0..3))
  cy = positions.remove(each(0..2))
  di = positions[0]

  built = roster.build(lower_maximum_for_di(ann, bo, cy, di))
  expect built.dropped.map(each => each.assignment) == [on(0, di)]
  expect built.added == [on(0, bo)] and built.gaps == []
}

test "Di's lower maximum costs only her Tuesday, even beside a shift that nobody can work" {
  var request = lower_maximum_for_di(ann: 0, bo: 1, cy: 2, di: 3)
  request.shifts.push(Shift { ..shift_at(153, 157), skills: ["bake"] })

  built = roster.build(request)
  expect built.dropped.map(each => each.assignment) == [on(0, 3)]
  expect built.added == [on(0, 1)] and built.gaps.map(gap => gap.shift) == [7]
}

// Returns the store with a roster published, and with no place or hour to spare beyond that roster.
fn just_filled(store: Request) -> Request {
  published = roster.build(store).assignments
  Request { ..tiny_stores.cut_to_fit(store, published), published }
}

// Publishes one of the places to the wrong person, who may break any rule by it. Handing it back
// would give the store's roster again, so the revision has to be at least as good as that.
fn check_one_handover(edit rng: Rng, store: Request) {
  right = rng.choice(store.published) else return
  if store.fixed.has(right) or model.is_closed(store, right.shift) { return }

  var wrong = Assignment { ..right, person: rng.below(store.staff.size) }
  for _ in 0..rng.below(2) * store.staff.size {
    // Half of the time it's someone whose only obstacle is their maximum, if there's anyone.
    found = model.obstacles(store, store.published, wrong)
    if found.minutes_over_max > 0
        and found == Obstacles { minutes_over_max: found.minutes_over_max } {
      break
    }

    wrong.person = (wrong.person + 1) % store.staff.size
  }

  if store.published.has(wrong) { return }

  // Sometimes the manager has already fixed the right person there.
  var request = Request {
    ..store,
    published: store.published.filter(each => each != right) + [wrong],
  }

  if rng.chance(0.2) { request.fixed.push(right) }

  built = roster.build(request)
  expect built.gaps == [] and built.dropped.size <= 1
  expect model.agency_minutes(request, built.assignments)
    <= model.agency_minutes(request, store.published)
}

test "whatever changed in a tiny store, one drop is enough if a colleague can take the shift" {
  set_time_limit(120s)
  for seed in 0..500 {
    var rng = random.new(seed)
    tiny = tiny_stores.random_request(edit rng, 12, 6)
    var store = just_filled(tiny_stores.with_agency_workers(edit rng, tiny))
    if rng.chance(0.3) { store.cutoff = rng.below(20) }
    for _ in 0..4 { check_one_handover(edit rng, store) }
  }
}

test "one drop is enough in a store of a real size, where only one colleague has the hours" {
  set_time_limit(120s)
  staff_count = each(18, 50)
  for seed in 0..4 {
    var rng = random.new(seed)
    store = just_filled(stores.store_with_agency(seed, staff_count, 120))
    for _ in 0..100 { check_one_handover(edit rng, store) }
  }
}
