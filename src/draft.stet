// A schedule that's being worked on, with what's needed to compare changes to it quickly.

import ./cost { Cost, Load }
import ./schedule { Schedule }

pub type Draft {
  pub readonly schedule: Schedule,
  // Each person's load. Its points include their history's.
  loads: List<Load>,
  // The people who are eligible for each shift.
  pub readonly candidates: List<List<Size>>,
}

pub fn Draft.new(take schedule: Schedule) -> Draft {
  loads = List.filled_by(schedule.weeks.size, person => load_of(schedule, person))
  candidates = List.filled_by(schedule.staffed.size, shift => candidates_for(schedule, shift))
  Draft { schedule, loads, candidates }
}

fn load_of(schedule: Schedule, person: Size) -> Load {
  var load = Load { points: schedule.request.staff[person].history.sum(past => past.unpopularity) }
  for shift in schedule.weeks[person] { load = load.plus(Load.of(schedule.request.shifts[shift])) }
  load
}

fn candidates_for(schedule: Schedule, shift: Size) -> List<Size> {
  var people = List<Size>()
  for person, shifts in schedule.eligible {
    if shifts[shift] { people.push(person) }
  }

  people
}

pub fn Draft.shift_load(self, shift: Size) -> Load { Load.of(@schedule.request.shifts[shift]) }

// Returns what it would cost to add `change` to the person's load.
pub fn Draft.cost_of(self, person: Size, change: Load) -> Cost {
  cost.of_change(@schedule.request.staff[person], @loads[person], @loads[person].plus(change))
}

// Puts the person on the shift, unless that would break a rule. Returns whether it did.
pub fn Draft.add(edit self, person: Size, shift: Size) -> Bool {
  if not @schedule.add(person, shift) { return false }

  @loads[person] = @loads[person].plus(@shift_load(shift))
  true
}

// Returns the best person to add to the shift, or none if nobody can be added.
pub fn Draft.best_candidate(self, shift: Size) -> Size? {
  var best: Size? = none, least = Cost {}
  for person in @candidates[shift] {
    if not @schedule.can_add(person, shift) { continue }

    price = @cost_of(person, @shift_load(shift))
    if best is none or price < least { (best, least) = (person, price) }
  }

  best
}

// Adds the best people to the shift until it's full or nobody else can work it. Returns whether it
// added anyone.
pub fn Draft.fill(edit self, shift: Size) -> Bool {
  var has_added = false
  while @schedule.open_places(shift) > 0 {
    person = @best_candidate(shift) else break
    if not @add(person, shift) { panic("the best candidate can be added") }
    has_added = true
  }

  has_added
}
