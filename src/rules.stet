// The rules about who may work a shift, one function for each.

import ./request { Person, Shift, Span }

// Returns the shift's skills that the person doesn't have.
pub fn missing_skills(person: Person, shift: Shift) -> List<Text> {
  shift.skills.filter(skill => not person.skills.has(skill))
}

// Returns whether the person is available for all of `time`, which may take several of their spans.
pub fn is_available(person: Person, time: Span) -> Bool {
  var reached = time.start
  while reached < time.end {
    span =
      person.availability.first_where(each => each.start <= reached < each.end) else return false
    reached = span.end
  }

  true
}

// Returns whether two shifts overlap, or leave the person too little rest between them.
pub fn clash(person: Person, a: Span, b: Span) -> Bool {
  a.start < b.end + person.rest_minutes and b.start < a.end + person.rest_minutes
}

// Returns the positions in the person's history of the shifts that clash with one at `time`.
pub fn clashing_history(person: Person, time: Span) -> List<Size> {
  var positions = List<Size>()
  for at, past in person.history {
    if clash(person, past.time, time) { positions.push(at) }
  }

  positions
}

// Returns whether the person could work the shift if they had no others this week.
pub fn is_eligible(person: Person, shift: Shift) -> Bool {
  missing_skills(person, shift).is_empty()
    and is_available(person, shift.time)
    and clashing_history(person, shift.time).is_empty()
}
