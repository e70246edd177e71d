// Short ways to write people and shifts in tests. Times are in hours from the start of Monday.

import /roster
import ./request { Assignment, Person, Request, Shift, Span }

pub fn hours(start: Int, end: Int) -> Span { Span { start: start * 60, end: end * 60 } }

pub fn shift_at(start: Int, end: Int) -> Shift {
  Shift { name: "{start}-{end}", time: hours(start, end) }
}

// Returns a shift from 9:00 to the hour `end`. Monday is day 0.
pub fn until(day: Int, end: Int, people_needed: Int = 1) -> Shift {
  Shift { ..shift_at(day * 24 + 9, day * 24 + end), people_needed }
}

pub const monday = Shift { ..until(0, 17), name: "Monday" }
pub const tuesday = Shift { ..until(1, 17), name: "Tuesday" }
pub const wednesday = Shift { ..until(2, 17), name: "Wednesday" }

// Returns someone who's available all week, for up to 40 hours, and needs 11 hours of rest.
pub fn worker(name: Str) -> Person {
  Person {
    name,
    availability: [hours(0, 168)],
    contracted_minutes: 0,
    max_minutes: 40 * 60,
    rest_minutes: 11 * 60,
  }
}

pub fn on_contract(name: Str, contracted_hours: Int, max_hours: Int = 40) -> Person {
  Person { ..worker(name), contracted_minutes: contracted_hours * 60, max_minutes: max_hours * 60 }
}

// Returns someone whose contract and maximum are the same.
pub fn working(name: Str, weekly_hours: Int) -> Person {
  on_contract(name, weekly_hours, weekly_hours)
}

pub const zed = Person { ..worker("Zed"), is_agency: true }

pub fn on(shift: Size, person: Size) -> Assignment { Assignment { shift, person } }

pub fn assign(shifts: [Shift], staff: [Person], fixed: [Assignment] = []) -> List<Assignment> {
  roster.build(Request { shifts, staff, fixed }).assignments
}
