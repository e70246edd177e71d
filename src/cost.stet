// What makes one roster better than another. None of this is a rule.

import ./request { Person, Shift }

// What `uneven_gaps` is multiplied by, to keep it whole. Every number up to 42 divides this.
pub const gap_scale = 219_060_189_739_591_200

// How much worse a change makes the roster. Costs are compared a field at a time, so no gain in a
// later field makes up for a loss in an earlier one.
pub data Cost {
  // The shifts that need someone and have nobody.
  empty_shifts: Int = 0,
  open_places: Int = 0,
  // The assignments that are neither fixed nor published. Between rosters with as many open places,
  // one more of these is one more published assignment dropped.
  new_work: Int = 0,
  open_minutes: Int = 0,
  // The time that agency workers work.
  agency_minutes: Int = 0,
  minutes_under_contract: Int = 0,
  // The sum over the shifts of their open places squared, divided by the people that they need. For
  // a given total, it's least when the open places are in proportion to those needs.
  uneven_gaps: i128 = 0,
  // The unpopularity of the open places. Neither more nor less is better, so judge a change by
  // `is_gain` and `is_loss`.
  open_points: i128 = 0,
  // The sum of the squares of people's points. For a given total, it's least when they're shared
  // evenly.
  uneven_points: i128 = 0,
  // The same for how far people are from their contracts.
  uneven_hours: i128 = 0,
}

pub Cost is Ordered

pub fn Cost.is_gain(self) -> Bool { self < Cost {} and not @moves_gaps_for_sharing() }

pub fn Cost.is_loss(self) -> Bool { self > Cost {} or @moves_gaps_for_sharing() }

// Whether it changes how much unpopular work is covered, and does nothing for cover, what was
// published, agency hours, contracts or the spread of the gaps. That's never worth it, or the
// search would share an unpopular shift out by giving it to nobody.
fn Cost.moves_gaps_for_sharing(self) -> Bool {
  (@empty_shifts, @open_places, @open_minutes, @minutes_under_contract) == (0, 0, 0, 0)
    and @new_work == 0
    and @agency_minutes == 0
    and @uneven_gaps == 0
    and @open_points != 0
}

pub fn Cost.without_fairness(self) -> Cost {
  Cost { ..self, uneven_gaps: 0, open_points: 0, uneven_points: 0, uneven_hours: 0 }
}

pub fn Cost.plus(self, other: Cost) -> Cost {
  Cost {
    empty_shifts: @empty_shifts + other.empty_shifts,
    open_places: @open_places + other.open_places,
    new_work: @new_work + other.new_work,
    open_minutes: @open_minutes + other.open_minutes,
    agency_minutes: @agency_minutes + other.agency_minutes,
    minutes_under_contract: @minutes_under_contract + other.minutes_under_contract,
    uneven_gaps: @uneven_gaps + other.uneven_gaps,
    open_points: @open_points + other.open_points,
    uneven_points: @uneven_points + other.uneven_points,
    uneven_hours: @uneven_hours + other.uneven_hours,
  }
}

// An amount of work, or a change in one. `new_work` is how many of its places are neither fixed nor
// published, and `points` is its unpopularity.
pub data Load { places: Int = 0, new_work: Int = 0, minutes: Int = 0, points: Int = 0 }

// Whether its places and minutes are no more than `count` of the longest spans could have. That
// shows that they can be subtracted without overflow.
pub spec fn Load.is_within_spans(self, count: Int) -> Bool {
  limit = count * (1 << 32)
  -limit <= @places <= limit and -limit <= @new_work <= limit and -limit <= @minutes <= limit
}

pub fn Load.of(shift: Shift, is_booked: Bool) -> Load {
  Load {
    places: 1,
    new_work: Int(not is_booked),
    minutes: shift.time.minutes(),
    points: shift.unpopularity,
  }
}

// Past shifts count toward a person's points, and nothing else.
pub fn Load.of_history(person: Person) -> Load {
  claim result.places == 0 and result.new_work == 0 and result.minutes == 0
  claim result.points == person.history.sum(past => past.unpopularity)

  var load = Load {}
  for past in person.history { load = load.plus(Load { points: past.unpopularity }) }
  load
}

pub fn Load.plus(self, other: Load) -> Load {
  Load {
    places: @places + other.places,
    new_work: @new_work + other.new_work,
    minutes: @minutes + other.minutes,
    points: @points + other.points,
  }
}

pub fn Load.negated(self) -> Load {
  Load { places: -@places, new_work: -@new_work, minutes: -@minutes, points: -@points }
}

// Returns the cost of changing a person's load from `before` to `after`. If that changes how many
// people a shift has, there's also a cost to the shift.
pub fn of_change(person: Person, before: Load, after: Load) -> Cost {
  proved require before.is_within_spans(1), after.is_within_spans(2)

  was_under = person.contracted_minutes - before.minutes
  is_under = person.contracted_minutes - after.minutes
  Cost {
    open_places: before.places - after.places,
    new_work: after.new_work - before.new_work,
    open_minutes: before.minutes - after.minutes,
    agency_minutes: if person.is_agency { after.minutes - before.minutes } else { 0 },
    minutes_under_contract: max(is_under, 0) - max(was_under, 0),
    open_points: i128(before.points) - i128(after.points),
    uneven_points: square(after.points) - square(before.points),
    uneven_hours: square(is_under) - square(was_under),
  }
}

// Returns the cost to a shift of someone joining `others` people on it.
pub fn of_joining(shift: Shift, others: Int) -> Cost {
  proved require 0 <= others < shift.people_needed

  Cost { empty_shifts: -Int(others == 0), uneven_gaps: -weight_of_place(shift, others) }
}

// Returns the cost to a shift of someone leaving `others` people on it.
pub fn of_leaving(shift: Shift, others: Int) -> Cost {
  proved require 0 <= others < shift.people_needed

  Cost { empty_shifts: Int(others == 0), uneven_gaps: weight_of_place(shift, others) }
}

// Returns what it adds to `uneven_gaps` to leave the next place open, on a shift that has `staffed`
// people. Each place is rounded by itself, so two that should weigh the same always do.
fn weight_of_place(shift: Shift, staffed: Int) -> i128 {
  proved require 0 <= staffed < shift.people_needed

  open = i128(shift.people_needed - staffed)
  (2 * open - 1) * gap_scale / i128(shift.people_needed)
}

fn square(n: Int) -> i128 { i128(n) * i128(n) }
