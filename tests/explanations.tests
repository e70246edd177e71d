// Reads the English of random stores' gaps and refusals back, as a manager would, and compares what
// it says with what the model finds.

import random { Rng }
import /roster
import /src/refusals { BadFixedAssignment, BadPublishedAssignment }
import /src/request { Assignment, PastShift, Request, Span }
import ./model
import ./tiny_stores

// What one clause of an explanation says. Amounts are in minutes.
type Reason =
  | already_on_it
  | closed
  | lacks(Text)
  | unavailable
  | over(Excess)
  | overlaps(Text)
  | tired(Rest)

data Excess { minutes: Int, maximum: Int }
data Rest { minutes: Int, required: Int, side: Text, other: Text }

const past_shift = "a shift in another roster"

fn read_reasons(explanation: Str, name: Str) -> List<Reason>? {
  var reasons = List<Reason>()
  for clause in (try explanation.strip_prefix("{name} ")).split_text("; ") {
    reasons.push(try read_reason(clause))
  }

  reasons
}

fn read_reason(clause: Str) -> Reason? {
  if clause == "is already on this shift" { return :already_on_it }
  if clause == "can't be added, as the shift is closed" { return :closed }
  if clause == "is unavailable for some or all of it" { return :unavailable }
  if clause.strip_prefix("lacks the skill ") is some(skill) { return :lacks(skill) }
  if clause.strip_prefix("is working ") is some(rest) {
    return :overlaps(try rest.strip_suffix(", which overlaps it"))
  }

  if clause.strip_prefix("would be ") is some(rest) {
    (excess, maximum) = rest.cut_text(" over the maximum of ")
    return :over(Excess {
      minutes: try read_minutes(excess),
      maximum: try read_minutes(try maximum),
    })
  }

  (given, after_given) = (try clause.strip_prefix("would get ")).cut_text(" of the required ")
  (required, after_required) = (try after_given).cut_text(" rest ")
  (side, other) = (try after_required).cut(' ')
  :tired(Rest {
    minutes: try read_minutes(given),
    required: try read_minutes(required),
    side,
    other: try other,
  })
}

// Reads "2h", "45m" or "2h 45m", but not "165m".
fn read_minutes(text: Str) -> Int? {
  (first, second) = text.cut(' ')
  if first.strip_suffix("h") is some(hours) {
    return 60 * (try hours.to_int()) + if second is some(rest) { try read_minutes(rest) } else { 0 }
  }

  minutes = try (try text.strip_suffix("m")).to_int()
  if 0 < minutes < 60 { minutes } else { none }
}

test read_minutes {
  "2h"     => 120
  "45m"    => 45
  "2h 45m" => 165
  "165m"   => none
  "2h 0m"  => none
}

// Returns what rules the person out of the shift, according to the model.
fn true_reasons(request: Request, assignments: [Assignment], added: Assignment) -> List<Reason> {
  obstacles = model.obstacles(request, assignments, added)
  person = request.staff[added.person]
  time = request.shifts[added.shift].time

  var reasons = List<Reason>()
  if obstacles.is_already_on_it { reasons.push(:already_on_it) }
  if obstacles.is_closed { reasons.push(:closed) }
  for skill in obstacles.missing_skills { reasons.push(:lacks("\"{skill}\"")) }
  if obstacles.is_unavailable { reasons.push(:unavailable) }
  if obstacles.minutes_over_max > 0 {
    reasons.push(:over(Excess { minutes: obstacles.minutes_over_max, maximum: person.max_minutes }))
  }

  for at in obstacles.clashing_shifts {
    other = request.shifts[at]
    reasons.push(true_clash(time, other.time, "\"{other.name}\"", person.rest_minutes))
  }

  for at in obstacles.clashing_history {
    reasons.push(true_clash(time, person.history[at].time, past_shift, person.rest_minutes))
  }

  reasons
}

fn true_clash(wanted: Span, time: Span, other: Str, required: Int) -> Reason {
  if time.end <= wanted.start {
    :tired(Rest { minutes: wanted.start - time.end, required, side: "after", other })
  } else if wanted.end <= time.start {
    :tired(Rest { minutes: time.start - wanted.end, required, side: "before", other })
  } else {
    :overlaps(other)
  }
}

// Returns a random store in which every name is different. Its times are stretched, so that amounts
// come in minutes, in hours and in both.
fn named_store(edit rng: Rng) -> Request {
  var request = tiny_stores.random_request(edit rng, rng.below(12), rng.below(6))
  scale = [1, 25, 60, 61][rng.below(4)]
  for at, edit shift in request.shifts {
    shift.name = "Shift {at}"
    shift.time = stretched(shift.time, scale)
  }

  for at, edit person in request.staff {
    person.name = "Person {at}"
    person.contracted_minutes *= scale
    person.max_minutes *= scale
    person.rest_minutes *= scale

    // Next week's roster may be out already, so a shift in the history can come later.
    if rng.chance(0.3) {
      person.history.push(PastShift { time: Span { start: 36, end: 44 } })
    }

    for edit span in person.availability { span = stretched(span, scale) }
    for edit past in person.history { past.time = stretched(past.time, scale) }
  }

  if rng.chance(0.3) { request.cutoff = rng.below(32) * scale }
  request
}

fn stretched(time: Span, scale: Int) -> Span {
  Span { start: time.start * scale, end: time.end * scale }
}

fn kind_of(reason: Reason) -> Text {
  match reason {
    :already_on_it => "already on it"
    :closed => "closed"
    :lacks(_) => "skill"
    :unavailable => "unavailable"
    :over(_) => "maximum"
    :overlaps(other) => "overlap, in history: {other == past_shift}"
    :tired(rest) => "rest {rest.side}, in history: {rest.other == past_shift}"
  }
}

test "a gap's English names each obstacle, with the right shift and amount, and nothing else" {
  var kinds = Set<Text>()
  for seed in 0..300 {
    var rng = random.new(seed)
    request = Request { ..named_store(edit rng), fixed: [] }
    built = roster.build(request)
    for gap in built.gaps {
      for person, exclusion in gap.exclusions {
        reasons = true_reasons(request, built.assignments, Assignment { shift: gap.shift, person })
        expect read_reasons(exclusion.explanation, "Person {person}") == reasons
        kinds.extend(reasons.map(kind_of))
      }
    }
  }

  // Every kind of clause was drawn.
  expect kinds.size == 11
}

test "a dropped assignment's English names each obstacle, or else says that the shift is full" {
  var kinds = Set<Text>()
  for seed in 0..300 {
    var rng = random.new(seed), request = Request { ..named_store(edit rng), fixed: [] }
    for _ in 0..30 {
      request.published.push(tiny_stores.random_assignment(edit rng, request))
    }

    while model.first_bad_published(request) is some(at) { _ = request.published.remove(at) }

    built = roster.build(request)
    for dropped in built.dropped {
      name = "Person {dropped.assignment.person}"
      reasons = true_reasons(request, built.assignments, dropped.assignment)
      if reasons.is_empty() {
        expect dropped.explanation
          == "{name} isn't needed, as the shift is full of fixed or published people"
        _ = kinds.add("full")
      } else {
        expect read_reasons(dropped.explanation, name) == reasons
        kinds.extend(reasons.map(kind_of))
      }
    }
  }

  // Every kind was drawn, except being on the shift already and its being closed.
  expect kinds.size == 10
}

// Checks a refusal's English against the request, and returns which kind of refusal it is.
fn check_refusal(
  request: Request,
  earlier: [Assignment],
  blamed: Assignment,
  explanation: Str,
) -> Str {
  if blamed.shift >= request.shifts.size {
    expect explanation == "there's no shift {blamed.shift}"
    return "shift"
  }

  if blamed.person >= request.staff.size {
    expect explanation == "there's no person {blamed.person}"
    return "person"
  }

  if model.open_places(request, earlier, blamed.shift) == 0 and not earlier.has(blamed) {
    expect explanation == "\"Shift {blamed.shift}\" has more fixed people than it needs"
    return "too many"
  }

  opening = "\"Shift {blamed.shift}\" can't be fixed: Person {blamed.person}"
  expect read_reasons(explanation, opening) == true_reasons(request, earlier, blamed)
  "ruled out"
}

test "a fixed assignment's refusal names its shift, its person and each obstacle in English" {
  var kinds = Set<Text>()
  for seed in 0..300 {
    var rng = random.new(seed)
    var request = named_store(edit rng)
    for _ in 0..3 {
      request.fixed.push(tiny_stores.random_assignment(edit rng, request))
    }

    _ = roster.build(request) catch BadFixedAssignment(e) {
      earlier = request.fixed[..e.position]
      _ = kinds.add(check_refusal(request, earlier, request.fixed[e.position], e.explanation))
    }
  }

  expect kinds.size == 4
}

test "a published assignment is refused in the same English as a fixed one" {
  var kinds = Set<Text>()
  for seed in 0..300 {
    var rng = random.new(seed), request = named_store(edit rng)

    // A fixed assignment that clashes with next week's roster would be refused first.
    if model.first_breach(request, request.fixed) is some(at) { request.fixed.truncate(at) }
    for _ in 0..3 {
      request.published.push(tiny_stores.random_assignment(edit rng, request))
    }

    _ = roster.build(request) catch BadPublishedAssignment(e) {
      earlier = model.immovable(request, request.published[..e.position])
      _ = kinds.add(check_refusal(request, earlier, request.published[e.position], e.explanation))
    }
  }

  expect kinds.size == 4
}
