// The rules about who may work a shift, one function for each.

import ./promises
import ./request { Assignment, Person, Request, Shift, Span }

// Returns the shift's skills that the person doesn't have.
pub fn missing_skills(person: Person, shift: Shift) -> List<Text> {
  claim result.is_empty() == promises.has_skills(person, shift)

  shift.skills.filter(skill => not person.skills.has(skill))
}

// Returns whether the person is available for all of `time`, which may take several of their spans.
pub fn is_available(person: Person, time: Span) -> Bool {
  claim result == promises.is_free_during(person, time)

  var spans = person.availability.filter(span => span.start < time.end and time.start < span.end)
  spans.sort_by(span => span.start)

  var reached = time.start
  for at, span in spans {
    // They're free for all of the time that's been covered so far, and no earlier span goes
    // further.
    invariant every minute in time.start..reached { promises.is_free_at(person, minute) }
    invariant reached >= time.start and every earlier in spans[..at] { earlier.end <= reached }

    if span.start > reached { break }
    reached = max(reached, span.end)
  }

  reached >= time.end
}

// Returns whether two shifts overlap, or leave the person too little rest between them.
pub fn clash(person: Person, a: Span, b: Span) -> Bool {
  claim result == not promises.rests_between(person, a, b)

  a.start < b.end + person.rest_minutes and b.start < a.end + person.rest_minutes
}

// Returns the positions in the person's history of the shifts that clash with one at `time`.
pub fn clashing_history(person: Person, time: Span) -> List<Size> {
  claim every at in result { at < person.history.size }
  claim every at, past in person.history {
    result.has(at) == not promises.rests_between(person, past.time, time)
  }

  var positions = List<Size>()
  for at, past in person.history {
    if clash(person, past.time, time) { positions.push(at) }
  }

  positions
}

// Returns whether the person could work the shift if they had no others this week.
pub fn is_eligible(person: Person, shift: Shift) -> Bool {
  claim result == promises.may_work(person, shift)

  missing_skills(person, shift).is_empty()
    and is_available(person, shift.time)
    and clashing_history(person, shift.time).is_empty()
}

pub fn is_closed(request: Request, shift: Size) -> Bool {
  proved require shift < request.shifts.size
  claim result == promises.is_closed(request, shift)

  request.cutoff is some(cutoff) and request.shifts[shift].time.start < cutoff
}

// Returns whether the request has such a shift and such a person.
pub fn exists(request: Request, assignment: Assignment) -> Bool {
  claim result == promises.exists(request, assignment)

  assignment.shift < request.shifts.size and assignment.person < request.staff.size
}
