// Explains why a shift is short of people.

import ./promises
import ./request { Assignment, Request, Span }
import ./rules
import ./schedule { Schedule }

// Everything that rules one person out of one shift.
pub data Obstacles {
  // If they're on the shift already, that's the only obstacle given.
  is_already_on_it: Bool = false,
  missing_skills: List<Text> = [],
  // Whether they're unavailable for some or all of the shift.
  is_unavailable: Bool = false,
  // How far the shift would take them over their maximum, or 0 if it wouldn't.
  minutes_over_max: Int = 0,
  // Their shifts this week that overlap it, or would leave too little rest.
  clashing_shifts: List<Size> = [],
  // The same for their past shifts, as positions in their history.
  clashing_history: List<Size> = [],
  // Whether the shift starts before the cutoff. That's no fault in a refusal, so it's false there.
  is_closed: Bool = false,
}

pub data Exclusion {
  obstacles: Obstacles,
  // The obstacles in English, as in "Ann lacks the skill keys; would be 2h over the maximum of
  // 20h".
  explanation: Text,
}

// A shift that has fewer people than it needs.
pub data Gap {
  shift: Size,
  open_places: Int,
  // There's one for each person, in the order of the request's staff.
  exclusions: List<Exclusion>,
}

// Returns the schedule's gaps, in order of shift.
pub fn find(schedule: Schedule) -> List<Gap> {
  proved require promises.nobody_can_be_added(schedule.request, schedule.listed)
  claim promises.are_the_gaps(schedule.request, schedule.listed, result)
  claim promises.gaps_are_in_order(result)

  var gaps = List<Gap>()
  for shift in 0..schedule.request.shifts.size {
    invariant promises.gaps_are_in_order(gaps) and every gap in gaps { gap.shift < shift }

    if schedule.open_places(shift) > 0 { gaps.push(gap_at(schedule, shift)) }
  }

  gaps
}

fn gap_at(schedule: Schedule, shift: Size) -> Gap {
  proved require shift < schedule.request.shifts.size
  proved require promises.nobody_can_be_added(schedule.request, schedule.listed)
  claim result.shift == shift
  claim if result.open_places > 0 {
    promises.is_explained(schedule.request, schedule.listed, result)
  }

  exclusions =
    List.filled_by(schedule.request.staff.size, person => exclusion(schedule, person, shift))
  Gap { shift, open_places: schedule.open_places(shift), exclusions }
}

// Says what keeps the person off the shift, apart from its being full.
pub fn exclusion(schedule: Schedule, person: Size, shift: Size) -> Exclusion {
  proved require schedule.has_pair(person, shift)

  obstacles = find_obstacles(schedule, person, shift)
  Exclusion { explanation: explain(schedule.request, person, shift, obstacles), obstacles }
}

fn find_obstacles(schedule: Schedule, person: Size, shift: Size) -> Obstacles {
  require shift < schedule.request.shifts.size
  claim promises.are_exact(schedule.request, schedule.listed, Assignment { shift, person }, result)
  claim if result == Obstacles {} and schedule.open_places(shift) > 0 {
    promises.keeps_rules(schedule.request, schedule.listed + [Assignment { shift, person }])
  }

  if schedule.weeks[person].has(shift) { return Obstacles { is_already_on_it: true } }

  worker = schedule.request.staff[person]
  wanted = schedule.request.shifts[shift]
  Obstacles {
    missing_skills: rules.missing_skills(worker, wanted),
    is_unavailable: not rules.is_available(worker, wanted.time),
    minutes_over_max: schedule.minutes_over_max(person, shift),
    clashing_shifts: schedule.weeks[person]
      .filter(other => schedule.clash(person, other, shift))
      .sorted(),
    clashing_history: rules.clashing_history(worker, wanted.time),
    is_closed: schedule.is_closed(shift) and not schedule.booked[shift][person],
  }
}

fn explain(request: Request, person: Size, shift: Size, obstacles: Obstacles) -> Text {
  worker = request.staff[person]
  time = request.shifts[shift].time

  var reasons = List<Text>()
  if obstacles.is_already_on_it { reasons.push("is already on this shift") }
  if obstacles.is_closed { reasons.push("can't be added, as the shift is closed") }
  for skill in obstacles.missing_skills { reasons.push("lacks the skill \"{skill}\"") }
  if obstacles.is_unavailable { reasons.push("is unavailable for some or all of it") }
  if obstacles.minutes_over_max > 0 {
    excess = duration(obstacles.minutes_over_max)
    reasons.push("would be {excess} over the maximum of {duration(worker.max_minutes)}")
  }

  for at in obstacles.clashing_shifts {
    other = request.shifts[at]
    reasons.push(describe_clash(time, other.time, "\"{other.name}\"", worker.rest_minutes))
  }

  for at in obstacles.clashing_history {
    past = worker.history[at]
    reasons.push(describe_clash(time, past.time, "a shift in another roster", worker.rest_minutes))
  }

  "{worker.name} {reasons.join("; ")}"
}

fn describe_clash(wanted: Span, other: Span, other_name: Str, rest_minutes: Int) -> Text {
  rest = max(wanted.start - other.end, other.start - wanted.end)
  if rest < 0 { return "is working {other_name}, which overlaps it" }

  side = if other.start < wanted.start { "after" } else { "before" }
  "would get {duration(rest)} of the required {duration(rest_minutes)} rest {side} {other_name}"
}

fn duration(minutes: Int) -> Text {
  if minutes % 60 == 0 { return "{minutes / 60}h" }
  if minutes < 60 { "{minutes}m" } else { "{minutes / 60}h {minutes % 60}m" }
}
