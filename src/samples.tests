// Short ways to write people and shifts in tests. Times are in hours from the start of Monday.

import ./request { Assignment, Person, Shift, Span }

pub fn hours(start: Int, end: Int) -> Span { Span { start: start * 60, end: end * 60 } }

pub fn shift_at(start: Int, end: Int) -> Shift {
  Shift { name: "{start}-{end}", time: hours(start, end) }
}

// Returns someone who's available all week, for up to 40 hours, and needs 11 hours of rest.
pub fn worker(name: Str) -> Person {
  Person {
    name,
    availability: [hours(0, 168)],
    contracted_minutes: 0,
    max_minutes: 40 * 60,
    rest_minutes: 11 * 60,
  }
}

pub fn on(shift: Size, person: Size) -> Assignment { Assignment { shift, person } }
