// What a draft's fields mean, in terms of its schedule's list of assignments.

part of draft

spec fn places_of(listed: [Assignment], person: Int) -> Int {
  listed.count(each => each.person == person)
}

spec fn new_work_of(request: Request, listed: [Assignment], person: Int) -> Int {
  listed.count(each => each.person == person and not promises.is_booked(request, each))
}

// Whether `load` is the person's work in `listed`, with their history's points.
spec fn is_load(request: Request, listed: [Assignment], person: Int, load: Load) -> Bool {
  load.places == places_of(listed, person)
    and load.new_work == new_work_of(request, listed, person)
    and load.minutes == promises.minutes_worked(request, listed, person)
    and load.points == promises.points_of(request, listed, person)
}

// Whether `change` leads from `before` to `after`, and nothing stands in the way of taking it back.
spec fn is_reversible(
  request: Request,
  immovable: [List<Size>],
  change: Change,
  before: [Assignment],
  after: [Assignment],
) -> Bool {
  match change {
    :added(added) => is_permutation(after, before + [added])
      and added.person < immovable.size
      and not immovable[added.person].has(added.shift)
    :removed(removed) =>
      is_permutation(before, after + [removed]) and promises.keeps_rules(request, before)
  }
}

proof fn one_apart(
  request: Request,
  shorter: [Assignment],
  longer: [Assignment],
  extra: Assignment,
) {
  require is_permutation(longer, shorter + [extra]), promises.none_repeated(longer)
  claim every each: Assignment { shorter.has(each) == (longer.has(each) and each != extra) }
  claim every person in 0..request.staff.size {
    places_of(longer, person) == places_of(shorter, person) + Int(person == extra.person)
  }

  claim every person in 0..request.staff.size {
    new_work_of(request, longer, person)
      == new_work_of(request, shorter, person)
        + Int(person == extra.person and not promises.is_booked(request, extra))
  }

  claim every person in 0..request.staff.size {
    promises.minutes_worked(request, longer, person)
      == promises.minutes_worked(request, shorter, person)
        + if person == extra.person { promises.length_of(request, extra.shift) } else { 0 }
  }

  claim every person in 0..request.staff.size {
    promises.points_of(request, longer, person)
      == promises.points_of(request, shorter, person)
        + if person == extra.person { promises.unpopularity_of(request, extra.shift) } else { 0 }
  }
}

// A change can be taken back, even if the assignments have been reordered since.
proof fn reversing(schedule: Schedule, change: Change, before: [Assignment], after: [Assignment]) {
  require is_reversible(schedule.request, schedule.immovable, change, before, after)
  require is_permutation(schedule.listed, after)
  claim match change {
    :added(added) => schedule.is_movable(added.person, added.shift)
    :removed(removed) => promises.keeps_rules(schedule.request, schedule.listed + [removed])
  }

  if change is :removed(removed) {
    reordering(schedule.request, before, schedule.listed + [removed])
  }
}

// The first `count` changes still lead to the assignments, even if those have been reordered.
proof fn rewinding(
  request: Request,
  immovable: [List<Size>],
  changes: [Change],
  versions: [List<Assignment>],
  count: Size,
  listed: [Assignment],
) {
  require count <= changes.size, versions.size == changes.size + 1
  require every at, change in changes {
    is_reversible(request, immovable, change, versions[at], versions[at + 1])
  }

  require is_permutation(listed, versions[count])
  claim if count > 0 {
    is_reversible(request, immovable, changes[count - 1], versions[count - 1], listed)
  }
}

proof fn dropping(shifts: [Size], shift: Size) {
  claim shifts.filter(other => other != shift).size == shifts.size - shifts.count_of(shift)
}

// Nobody works more than their maximum, and every shift takes at least a minute.
proof fn load_is_in_range(schedule: Schedule, person: Size, load: Load) {
  require person < schedule.request.staff.size
  require is_load(schedule.request, schedule.listed, person, load)
  claim load.is_within_spans(1)
}

// What one person's load adds to a roster's badness.
spec fn share_of(person: Person, load: Load) -> Badness {
  opaque

  Badness {
    empty_shifts: 0,
    open_places: -load.places,
    new_work: load.new_work,
    open_minutes: -load.minutes,
    agency_minutes: if person.is_agency { load.minutes } else { 0 },
    minutes_under_contract: max(person.contracted_minutes - load.minutes, 0),
    uneven_gaps: 0,
    open_points: -load.points,
    uneven_points: badness.squared(load.points),
    uneven_hours: badness.squared(person.contracted_minutes - load.minutes),
  }
}

// What a shift that needs people, and has `staffed` of them, adds to a roster's badness.
spec fn shift_share_of(shift: Shift, staffed: Int) -> Badness {
  opaque

  Badness {
    ..Badness.of_cost(Cost {}),
    empty_shifts: Int(staffed == 0),
    uneven_gaps: badness.weight_of_places(shift.people_needed, shift.people_needed - staffed),
  }
}

// One more assignment changes a roster's badness by as much as it changes its person's share and
// its shift's.
proof fn pricing(
  request: Request,
  shorter: [Assignment],
  longer: [Assignment],
  extra: Assignment,
  lighter: Load,
  heavier: Load,
) {
  require promises.exists(request, extra), is_permutation(longer, shorter + [extra])
  require request.shifts[extra.shift].people_needed > 0
  require is_load(request, shorter, extra.person, lighter)
  require is_load(request, longer, extra.person, heavier)

  spec person = request.staff[extra.person]
  spec shift = request.shifts[extra.shift]
  spec others = promises.people_on(shorter, extra.shift)

  claim badness.of(request, longer).minus(badness.of(request, shorter))
    == share_of(person, heavier)
      .minus(share_of(person, lighter))
      .minus(shift_share_of(shift, others).minus(shift_share_of(shift, others + 1)))

  badness.of_one_more(request, shorter, longer, extra)
}
