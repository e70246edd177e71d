import random
import ./request { PastShift }
import ./samples { hours, shift_at, worker }

fn available_during(spans: [Span]) -> Person { Person { ..worker("Ann"), availability: spans } }

test "a shift needs every one of its skills, spelled the same way" {
  ann = Person { ..worker("Ann"), skills: ["till", "Keys"] }
  closing = Shift { ..shift_at(14, 22), skills: ["keys", "till", "first aid"] }
  expect missing_skills(ann, closing) == ["keys", "first aid"]
  expect not is_eligible(ann, closing)
  expect is_eligible(ann, Shift { ..closing, skills: ["till"] })
}

test "availability has to cover the shift to the minute" {
  ann = available_during([hours(9, 17)])
  expect is_available(ann, hours(9, 17))
  expect not is_available(ann, Span { start: 9 * 60 - 1, end: 17 * 60 })
  expect not is_available(ann, Span { start: 9 * 60, end: 17 * 60 + 1 })
  expect not is_available(available_during([]), hours(9, 17))
}

test "a night shift can run across spans that touch or overlap, in any order" {
  expect is_available(available_during([hours(24, 48), hours(0, 24)]), hours(22, 30))
  expect is_available(available_during([hours(23, 30), hours(1, 2), hours(20, 25)]), hours(22, 30))
  expect not is_available(available_during([hours(0, 24), hours(25, 48)]), hours(22, 30))
}

// This runs out of steps if the work grows with the square of the number of spans.
test "any number of spans cover a shift, in any order, unless they leave out one minute" {
  var rng = random.new(0)
  longest = each(1, 5)
  shift = Span { start: 0, end: 300_000 }
  hole = rng.below(shift.end)
  var spans = List<Span>()
  for start in 0..shift.end {
    end = start + rng.between(1, longest)
    if start < hole { spans.push(Span { start, end: min(end, hole) }) }
    if start > hole { spans.push(Span { start, end }) }
  }

  order = each("forward", "backward", "shuffled")
  if order == "backward" { spans.reverse() }
  if order == "shuffled" { rng.shuffle(edit spans) }
  expect not is_available(available_during(spans), shift)

  spans.insert(rng.below(spans.size), Span { start: hole, end: hole + 1 })
  expect is_available(available_during(spans), shift)
}

test "exactly the required rest is enough, before a shift or after it" {
  ann = worker("Ann")
  expect not clash(ann, hours(14, 22), hours(33, 41))
  expect not clash(ann, hours(33, 41), hours(14, 22))

  early = Span { start: 33 * 60 - 1, end: 41 * 60 }
  expect clash(ann, hours(14, 22), early) and clash(ann, early, hours(14, 22))
}

test "someone who needs no rest still can't be in two places at once" {
  ann = Person { ..worker("Ann"), rest_minutes: 0 }
  expect not clash(ann, hours(9, 13), hours(13, 17))
  expect clash(ann, hours(9, 17), hours(10, 11))
}

test "closing last Sunday rules out opening on Monday" {
  ann = Person { ..worker("Ann"), history: [PastShift { time: hours(-10, -2) }] }
  expect not is_eligible(ann, shift_at(8, 16))
  expect is_eligible(ann, shift_at(9, 17))
}
