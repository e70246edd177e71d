// The roster library for C++17 and later. Shifts and people are referred to by their positions in
// the request, and text is UTF-8.
#pragma once

#include <chrono>
#include <cstddef>
#include <cstdint>
#include <optional>
#include <stdexcept>
#include <string>
#include <utility>
#include <vector>

namespace roster {

using Minutes = std::chrono::minutes;

// The time from `start` up to `end`, which isn't included. Both are counted from any origin that
// the whole request shares. The clock mustn't jump, so use UTC in a week when daylight saving time
// begins or ends.
struct Span {
  Minutes start;
  Minutes end;
};

struct Shift {
  std::string name;  // This is only used in explanations.
  Span time;
  std::vector<std::string> skills = {};  // Each person on the shift needs all of these.
  std::int64_t people_needed = 1;
  std::int64_t unpopularity = 0;  // In points on your own scale. An ordinary shift has none.
};

// A shift from a recent roster.
struct PastShift {
  Span time;
  std::int64_t unpopularity = 0;
};

struct Person {
  std::string name;  // This is only used in explanations.
  std::vector<std::string> skills;
  std::vector<Span> availability;  // These may touch or overlap, and be in any order.
  Minutes contracted;              // How long they should work this week.
  Minutes maximum;                 // How long they may work this week.
  Minutes rest;                    // The least time between two of their shifts.
  // These count toward their rest and their share of unpopular shifts, but not this week's hours.
  std::vector<PastShift> history = {};
  // An agency worker is only called in as a last resort. Anyone else is one of the store's own.
  bool is_agency = false;
};

struct Assignment {
  std::size_t shift;
  std::size_t person;
};

inline bool operator==(Assignment a, Assignment b) {
  return a.shift == b.shift && a.person == b.person;
}

struct Request {
  std::vector<Shift> shifts;
  std::vector<Person> staff;
  std::vector<Assignment> fixed = {};
  // The roster that's being revised, by position in this request's shifts and staff, in any order.
  // One that's repeated, or is also fixed, counts once.
  std::vector<Assignment> published = {};
  // A shift that starts before this is closed. It keeps its fixed and published people, and gets
  // nobody else.
  std::optional<Minutes> cutoff = std::nullopt;
};

struct Hours {
  Minutes scheduled;
  Minutes under_contract;
  Minutes over_contract;
};

// Everything that rules one person out of one shift.
struct Obstacles {
  bool is_already_on_it;  // If they are, that's the only obstacle given.
  std::vector<std::string> missing_skills;
  bool is_unavailable;
  Minutes over_maximum;  // How far the shift would take them over it, or 0 if it wouldn't.
  std::vector<std::size_t> clashing_shifts;   // Theirs that overlap it or leave too little rest.
  std::vector<std::size_t> clashing_history;  // The same, as positions in their history.
  bool is_closed = false;  // The shift starts before the cutoff. A refusal never gives this.
};

struct Exclusion {
  Obstacles obstacles;
  std::string explanation;  // The obstacles in English, beginning with the person's name.
};

// A shift that has fewer people than it needs.
struct Gap {
  std::size_t shift;
  std::int64_t open_places;
  std::vector<Exclusion> exclusions;  // One for each person, in the order of the staff.
};

// A published assignment that isn't in the roster.
struct Dropped {
  Assignment assignment;
  // What keeps the person from being put back in the finished roster. If there are none, the reason
  // is that the shift is full of fixed or published people.
  std::optional<Obstacles> obstacles;
  std::string explanation;  // The reason in English, beginning with the person's name.
};

struct Roster {
  std::vector<Assignment> assignments;  // With the fixed ones, by shift and then by person.
  std::vector<Hours> hours;             // One for each person, in the order of the staff.
  std::vector<Gap> gaps;                // In order of shift.
  // The changes from what was published, each by shift and then by person.
  std::vector<Assignment> added = {};  // With any fixed ones that weren't published.
  std::vector<Dropped> dropped = {};
};

enum class FixedFault { no_such_shift, no_such_person, too_many_people, ruled_out };

// What the two refusals below have in common.
struct BadAssignment : std::invalid_argument {
  BadAssignment(const std::string &explanation, std::size_t position, FixedFault fault,
                std::optional<Obstacles> obstacles)
      : std::invalid_argument(explanation),
        position(position),
        fault(fault),
        obstacles(std::move(obstacles)) {}

  std::size_t position;  // In the request's fixed or published assignments.
  FixedFault fault;
  std::optional<Obstacles> obstacles;  // These are given when the fault is `ruled_out`.
};

// Says why a fixed assignment can't be kept, given those before it.
struct BadFixedAssignment : BadAssignment {
  using BadAssignment::BadAssignment;
};

// Says why a published assignment names no shift or person, or can't stay on its closed shift,
// given the fixed ones and the earlier published ones on closed shifts.
struct BadPublishedAssignment : BadAssignment {
  using BadAssignment::BadAssignment;
};

// Builds the week's roster. The same request always gives the same roster, and several threads may
// call this at once.
//
// Throws a plain std::invalid_argument for a number that's out of range, a span that doesn't end
// after it starts, or text that isn't UTF-8. Otherwise it may throw BadFixedAssignment, and failing
// that, BadPublishedAssignment.
Roster build(const Request &request);

}  // namespace roster
