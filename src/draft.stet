// A schedule that's being worked on, with what's needed to compare changes to it quickly.

part draft_proofs

import ./badness { Badness }
import ./cost { Cost, Load }
import ./promises
import ./request { Assignment, Person, Request, Shift }
import ./schedule { Schedule, are_the_immovable, is_out_of_reach, out_of_reach, reordering }

pub type Draft {
  pub readonly schedule: Schedule,
  // Each person's load. Its points include their history's.
  loads: List<Load>,
  // The shifts that need anyone, in order.
  pub readonly used_shifts: List<Size>,
  // The people who are eligible for each shift.
  pub readonly candidates: List<List<Size>>,
  // The people on each shift who can be taken off it.
  pub readonly movable: List<List<Size>>,
  // The most people that each shift could get. That's fewer than it needs if too few could work it,
  // even with only their immovable shifts in the way.
  pub readonly most_staffed: List<Int>,
  // The shifts that have fewer people than that. No roster could do better on the other gaps.
  pub readonly gaps_in_reach: List<Size>,
  // What has changed since the last `keep` or `undo`, oldest first.
  pub readonly changes: List<Change> = [],
  pub readonly cost_of_changes: Cost = Cost {},
  // The schedule's assignments before each of those changes, and then as they are now.
  pub readonly versions: ProofOnly<List<List<Assignment>>>,
}
  claim are_the_immovable(@schedule.request, @schedule.immovable)
  // The other fields agree with the schedule.
  claim @loads.size == @schedule.request.staff.size
  claim @candidates.size == @schedule.request.shifts.size and @movable.size == @candidates.size
  claim every person in 0..@loads.size {
    is_load(@schedule.request, @schedule.listed, person, @loads[person])
  }
  claim every shift in @used_shifts { shift < @candidates.size }
  claim every shift in 0..@candidates.size {
    every person: Size {
      @candidates[shift].has(person)
        == (person < @schedule.eligible.size and @schedule.eligible[person][shift])
    }
  }
  claim every shift in 0..@movable.size {
    every person: Size {
      @movable[shift].count_of(person) == Int(@schedule.is_movable(person, shift))
    }
  }
  claim @most_staffed.size == @candidates.size and every shift, most in @most_staffed {
    most <= @schedule.request.shifts[shift].people_needed
      and (most > 0 or is_out_of_reach(@schedule.request, shift))
  }
  claim every shift: Size {
    @gaps_in_reach.count_of(shift)
      == Int(shift < @candidates.size and @schedule.staffed[shift] < @most_staffed[shift])
  }
  // The changes lead from what was kept to the schedule.
  claim @versions.size == @changes.size + 1 and @versions[@changes.size] == @schedule.listed
  claim every at, change in @changes {
    is_reversible(@schedule.request, @schedule.immovable, change, @versions[at], @versions[at + 1])
  }
  // Their cost is the real difference that they've made.
  claim Badness.of_cost(@cost_of_changes) == badness.of(@schedule.request, @schedule.listed)
    .minus(badness.of(@schedule.request, @versions[0]))

pub type Change = added(Assignment) | removed(Assignment)

pub fn Draft.new(take schedule: Schedule) -> Draft {
  proved require schedule.is_all_immovable(),
    are_the_immovable(schedule.request, schedule.immovable)

  loads = loads_of(schedule)
  used_shifts = used_shifts_of(schedule.request)
  candidates = List.filled_by(schedule.staffed.size, shift => candidates_for(schedule, shift))
  movable = List.filled(schedule.staffed.size, List<Size>())
  most_staffed = List.filled_by(schedule.staffed.size, shift => schedule.most_staffed(shift))
  proof out_of_reach(schedule)
  var gaps_in_reach = List<Size>()
  for shift, most in most_staffed {
    invariant every each: Size {
      gaps_in_reach.count_of(each)
        == Int(each < shift and schedule.staffed[each] < most_staffed[each])
    }

    if schedule.staffed[shift] < most { gaps_in_reach.push(shift) }
  }

  Draft {
    schedule,
    loads,
    used_shifts,
    candidates,
    movable,
    most_staffed,
    gaps_in_reach,
    versions: proof_only([schedule.listed]),
  }
}

pub spec fn Draft.badness(self) -> Badness { badness.of(@schedule.request, @schedule.listed) }

// The assignments that `undo` goes back to.
pub spec fn Draft.kept(self) -> [Assignment] { @versions[0] }

fn loads_of(schedule: Schedule) -> List<Load> {
  claim result.size == schedule.request.staff.size
  claim every person, load in result { is_load(schedule.request, schedule.listed, person, load) }

  var loads = schedule.request.staff.map(person => Load.of_history(person))
  assignments = schedule.assignments()
  for at, each in assignments {
    invariant loads.size == schedule.request.staff.size
    invariant every person, load in loads {
      is_load(schedule.request, assignments[..at], person, load)
    }

    loads[each.person] = loads[each.person].plus(load_of(schedule, each.person, each.shift))
  }

  loads
}

fn used_shifts_of(request: Request) -> List<Size> {
  claim every shift in result { shift < request.shifts.size }

  var used = List<Size>()
  for at, shift in request.shifts {
    if shift.people_needed > 0 { used.push(at) }
  }

  used
}

fn candidates_for(schedule: Schedule, shift: Size) -> List<Size> {
  proved require shift < schedule.request.shifts.size
  claim every person: Size {
    result.has(person) == (person < schedule.eligible.size and schedule.eligible[person][shift])
  }

  var people = List<Size>()
  for person, shifts in schedule.eligible {
    if shifts[shift] { people.push(person) }
  }

  people
}

fn load_of(schedule: Schedule, person: Size, shift: Size) -> Load {
  Load.of(schedule.request.shifts[shift], schedule.booked[shift][person])
}

// Returns what the shift adds to the person's load.
pub fn Draft.shift_load(self, person: Size, shift: Size) -> Load {
  load_of(@schedule, person, shift)
}

// Returns what it would cost to add `change` to the person's load.
pub fn Draft.cost_of(self, person: Size, change: Load) -> Cost {
  proved require person < @loads.size, change.is_within_spans(1)

  proof load_is_in_range(@schedule, person, @loads[person])
  cost.of_change(@schedule.request.staff[person], @loads[person], @loads[person].plus(change))
}

// Returns what it would cost the person's load to give up one shift for another.
pub fn Draft.cost_of_exchanging(self, person: Size, from: Size, to: Size) -> Cost {
  proved require @schedule.has_pair(person, from), @schedule.has_pair(person, to)

  @cost_of(person, @shift_load(person, to).plus(@shift_load(person, from).negated()))
}

// Returns what it would cost the two shifts if someone left one for the other.
pub fn Draft.cost_of_moving(self, from: Size, to: Size) -> Cost {
  proved require from < @candidates.size, to < @candidates.size
  proved require @schedule.staffed[from] > 0, @schedule.open_places(to) > 0

  leaving = cost.of_leaving(@schedule.request.shifts[from], @schedule.staffed[from] - 1)
  leaving.plus(cost.of_joining(@schedule.request.shifts[to], @schedule.staffed[to]))
}

// Puts the person on the shift, unless that would break a rule. Returns whether it did.
pub fn Draft.add(edit self, person: Size, shift: Size) -> Bool {
  proved require @schedule.has_pair(person, shift)
  spec added = Assignment { shift, person }
  spec extended = old @schedule.listed + [added]

  claim result == promises.keeps_rules(@schedule.request, extended)
  claim if result { @schedule.listed == extended } else { identical(self, old self) }
  claim @kept() == (old self).kept()
  claim @badness().empty_shifts
    == (old self).badness().empty_shifts - Int(result and (old @schedule).staffed[shift] == 0)
  claim @badness().open_places == (old self).badness().open_places - Int(result)
  claim @badness().new_work
    == (old self).badness().new_work + Int(result and not @schedule.booked[shift][person])
  claim @schedule.staffed[shift] == (old @schedule).staffed[shift] + Int(result)
  claim @gaps_in_reach.size >= (old @gaps_in_reach).size - 1

  if not @schedule.add(person, shift) { return false }

  prove not (old @schedule).listed.has(added)
  prove @schedule.is_movable(person, shift)

  // Only this person's totals change. Saying so keeps the proof quick.
  proof one_apart(@schedule.request, old @schedule.listed, extended, added)
  proof load_is_in_range(old @schedule, person, @loads[person])
  change = load_of(@schedule, person, shift)
  change_load(@schedule.request.staff[person], change, edit @loads[person], edit @cost_of_changes)
  count_joining(
    @schedule.request.shifts[shift],
    @schedule.staffed[shift] - 1,
    edit @cost_of_changes,
  )
  proof pricing(
    @schedule.request,
    old @schedule.listed,
    extended,
    added,
    (old @loads)[person],
    @loads[person],
  )
  proof dropping(@gaps_in_reach, shift)
  if @schedule.staffed[shift] == @most_staffed[shift] {
    @gaps_in_reach.retain(other => other != shift)
  }

  @movable[shift].push(person)
  @changes.push(:added(Assignment { shift, person }))
  @versions = proof_only(@versions + [@schedule.listed])
  true
}

// Takes the person off the shift, unless they're immovable there or aren't on it. Returns whether
// it did.
pub fn Draft.remove(edit self, person: Size, shift: Size) -> Bool {
  proved require @schedule.has_pair(person, shift)
  spec removed = Assignment { shift, person }

  claim result == (old @schedule).is_movable(person, shift)
  claim if result {
    is_permutation(old @schedule.listed, @schedule.listed + [removed])
  } else {
    identical(self, old self)
  }

  claim @kept() == (old self).kept()
  claim @badness().empty_shifts
    == (old self).badness().empty_shifts + Int(result and @schedule.staffed[shift] == 0)
  claim @badness().open_places == (old self).badness().open_places + Int(result)
  claim @badness().new_work
    == (old self).badness().new_work - Int(result and not @schedule.booked[shift][person])
  claim every other in 0..@candidates.size {
    @schedule.staffed[other] == (old @schedule).staffed[other] - Int(result and other == shift)
  }

  claim every other in @schedule.weeks[person] {
    (old @schedule).weeks[person].has(other) and not (result and other == shift)
  }

  if not @schedule.remove(person, shift) { return false }

  proof one_apart(@schedule.request, @schedule.listed, old @schedule.listed, removed)
  proof load_is_in_range(old @schedule, person, @loads[person])
  change = load_of(@schedule, person, shift).negated()
  change_load(@schedule.request.staff[person], change, edit @loads[person], edit @cost_of_changes)
  count_leaving(@schedule.request.shifts[shift], @schedule.staffed[shift], edit @cost_of_changes)
  proof pricing(
    @schedule.request,
    @schedule.listed,
    old @schedule.listed,
    removed,
    @loads[person],
    (old @loads)[person],
  )
  if @schedule.staffed[shift] + 1 == @most_staffed[shift] { @gaps_in_reach.push(shift) }
  @movable[shift].retain(other => other != person)
  @changes.push(:removed(Assignment { shift, person }))
  @versions = proof_only(@versions + [@schedule.listed])
  true
}

// Adds `change` to the person's load, and what that costs to `total`.
fn change_load(person: Person, change: Load, edit load: Load, edit total: Cost) {
  proved require load.is_within_spans(1), change.is_within_spans(1)
  claim load.places == old load.places + change.places
  claim load.new_work == old load.new_work + change.new_work
  claim load.minutes == old load.minutes + change.minutes
  claim load.points == old load.points + change.points
  claim Badness.of_cost(total).minus(Badness.of_cost(old total))
    == share_of(person, load).minus(share_of(person, old load))

  changed = load.plus(change)
  total = total.plus(cost.of_change(person, load, changed))
  load = changed
}

// Adds to `total` what it costs the shift when someone joins `others` people on it.
fn count_joining(shift: Shift, others: Int, edit total: Cost) {
  proved require 0 <= others < shift.people_needed
  claim Badness.of_cost(total).minus(Badness.of_cost(old total))
    == shift_share_of(shift, others + 1).minus(shift_share_of(shift, others))

  total = total.plus(cost.of_joining(shift, others))
}

// The same, when someone leaves `others` people on it.
fn count_leaving(shift: Shift, others: Int, edit total: Cost) {
  proved require 0 <= others < shift.people_needed
  claim Badness.of_cost(total).minus(Badness.of_cost(old total))
    == shift_share_of(shift, others).minus(shift_share_of(shift, others + 1))

  total = total.plus(cost.of_leaving(shift, others))
}

// Makes the changes so far final, so that `undo` leaves them alone.
pub fn Draft.keep(edit self) {
  claim @kept() == @schedule.listed

  @changes.clear()
  @versions = proof_only([@schedule.listed])
  @cost_of_changes = Cost {}
}

// Takes back every change since the last `keep`.
pub fn Draft.undo(edit self) {
  claim is_permutation(@schedule.listed, (old self).kept())
  claim @badness() == badness.of(@schedule.request, (old self).kept())

  @undo_to(0)
  proof badness.ignores_order(@schedule.request, @schedule.listed, (old self).kept())
  @keep()
}

// Takes back every change after the first `count`.
pub fn Draft.undo_to(edit self, count: Size) {
  proved require count <= @changes.size
  claim is_permutation(@schedule.listed, (old @versions)[count])
  claim @changes.size == count and is_permutation(@kept(), (old self).kept())

  // Taking a change back is a change too, so the list grows while this goes through its old part.
  for at in reverse count..@changes.size {
    invariant @kept() == (old self).kept()
    invariant is_permutation(@schedule.listed, (old @versions)[at])

    spec change = @changes[at]
    spec before = (old @versions)[at]
    spec after = (old @versions)[at + 1]
    prove change == (old @changes)[at]
    proof reversing(@schedule, change, before, after)
    is_undone = match @changes[at] {
      :added(assignment) => @remove(assignment.person, assignment.shift)
      :removed(assignment) => @add(assignment.person, assignment.shift)
    }

    if not is_undone { panic("an earlier schedule kept the rules") }
  }

  proof rewinding(
    @schedule.request,
    @schedule.immovable,
    old @changes,
    old @versions,
    count,
    @schedule.listed,
  )
  proof badness.ignores_order(@schedule.request, @schedule.listed, (old @versions)[count])
  @changes.truncate(count)
  @versions = proof_only((old @versions)[..count] + [@schedule.listed])
}

// Returns the best person to add to the shift, or none if nobody can be added.
pub fn Draft.best_candidate(self, shift: Size) -> Size? {
  proved require shift < @candidates.size
  claim if result is some(person) {
    @schedule.has_pair(person, shift)
      and promises.keeps_rules(@schedule.request, @schedule.listed + [Assignment { shift, person }])
  }

  claim if result is none { @schedule.is_saturated(shift) }

  var best: Size? = none, least = Cost {}
  for at, person in @candidates[shift] {
    invariant best is not none or every earlier in @candidates[shift][..at] {
      not promises.keeps_rules(
        @schedule.request,
        @schedule.listed + [Assignment { shift, person: earlier }],
      )
    }

    if not @schedule.can_add(person, shift) { continue }

    price = @cost_of(person, @shift_load(person, shift))
    if best is none or price < least { (best, least) = (person, price) }
  }

  best
}

// Adds the best people to the shift until it's full or nobody else can work it. Returns whether it
// added anyone.
pub fn Draft.fill(edit self, shift: Size) -> Bool {
  proved require shift < @candidates.size
  claim result or (identical(@schedule, old @schedule) and @schedule.is_saturated(shift))
  claim @badness().empty_shifts <= (old self).badness().empty_shifts
  claim if result { @badness().open_places < (old self).badness().open_places }
  claim @badness().new_work - (old self).badness().new_work
    <= (old self).badness().open_places - @badness().open_places
  claim @kept() == (old self).kept()

  var has_added = false
  while @schedule.open_places(shift) > 0 {
    decreases @schedule.open_places(shift)

    person = @best_candidate(shift) else break
    if not @add(person, shift) { panic("the best candidate can be added") }
    has_added = true
  }

  has_added
}

// Whether the draft got better, if `has_changed`, and otherwise has the same assignments.
pub spec fn is_progress(before: Draft, after: Draft, has_changed: Bool) -> Bool {
  if has_changed {
    after.badness().is_less_than(before.badness())
  } else {
    after.badness() == before.badness()
      and is_permutation(after.schedule.listed, before.schedule.listed)
  }
}
