// The rules of NOTES.md, as the claims state them. Nothing here runs, or calls the code that it
// judges.

import ./request { Assignment, Person, Request, Shift, Span }

pub spec fn has_skills(person: Person, shift: Shift) -> Bool {
  every skill in shift.skills { person.skills.has(skill) }
}

pub spec fn is_free_at(person: Person, minute: Int) -> Bool {
  any span in person.availability { span.start <= minute < span.end }
}

pub spec fn is_free_during(person: Person, time: Span) -> Bool {
  every minute in time.start..time.end { is_free_at(person, minute) }
}

pub spec fn rests_between(person: Person, a: Span, b: Span) -> Bool {
  b.start - a.end >= person.rest_minutes or a.start - b.end >= person.rest_minutes
}

// The rules that don't depend on the person's other shifts this week.
pub spec fn may_work(person: Person, shift: Shift) -> Bool {
  has_skills(person, shift)
    and is_free_during(person, shift.time)
    and every past in person.history { rests_between(person, past.time, shift.time) }
}
