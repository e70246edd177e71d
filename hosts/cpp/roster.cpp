// Converts between roster.hpp's types and those of the library's C interface. It decides nothing.
#include "roster.hpp"

#include <memory>
#include <new>

#include "roster.h"

namespace roster {
namespace {

// Lends a request to the library. The C structs point into the request and into this object, so
// both have to outlive the call. Their capacities are 0, which tells the library that it's a loan.
class Lender {
 public:
  roster_Request lend(const Request &request) {
    roster_Request lent{};
    lent.shifts = list<roster_ShiftList>(request.shifts);
    lent.staff = list<roster_PersonList>(request.staff);
    lent.fixed = list<roster_AssignmentList>(request.fixed);
    lent.published = list<roster_AssignmentList>(request.published);
    if (request.cutoff) lent.cutoff = {true, request.cutoff->count()};
    return lent;
  }

 private:
  roster_Text lend(const std::string &text) { return {text.data(), text.size(), 0}; }

  roster_Span lend(const Span &span) {
    roster_Span lent;
    lent.start = span.start.count();
    lent.end = span.end.count();
    return lent;
  }

  roster_PastShift lend(const PastShift &past) { return {lend(past.time), past.unpopularity}; }

  roster_Assignment lend(const Assignment &assignment) {
    roster_Assignment lent;
    lent.shift = static_cast<std::int64_t>(assignment.shift);
    lent.person = static_cast<std::int64_t>(assignment.person);
    return lent;
  }

  roster_Shift lend(const Shift &shift) {
    roster_Shift lent{};
    lent.name = lend(shift.name);
    lent.time = lend(shift.time);
    lent.skills = list<roster_TextList>(shift.skills);
    lent.people_needed = shift.people_needed;
    lent.unpopularity = shift.unpopularity;
    return lent;
  }

  roster_Person lend(const Person &person) {
    roster_Person lent{};
    lent.name = lend(person.name);
    lent.skills = list<roster_TextList>(person.skills);
    lent.availability = list<roster_SpanList>(person.availability);
    lent.contracted_minutes = person.contracted.count();
    lent.max_minutes = person.maximum.count();
    lent.rest_minutes = person.rest.count();
    lent.history = list<roster_PastShiftList>(person.history);
    lent.is_agency = person.is_agency;
    return lent;
  }

  template <typename List, typename Item>
  List list(const std::vector<Item> &items) {
    auto lent = std::make_shared<std::vector<decltype(lend(items[0]))>>();
    lent->reserve(items.size());
    for (const Item &item : items) lent->push_back(lend(item));
    lists_.push_back(lent);
    return {lent->data(), lent->size(), 0};
  }

  std::vector<std::shared_ptr<void>> lists_;
};

// Owns all that one call allocates, including its result.
struct Heap {
  Heap() = default;
  Heap(const Heap &) = delete;
  Heap &operator=(const Heap &) = delete;
  ~Heap() { roster_free_heap(&raw); }

  roster_Heap raw{};
};

// Throws unless the call returned. `Error` is for a call that panicked or was given a bad value.
template <typename Error>
void throw_if_stopped(roster_TryStatus status, const std::string &context) {
  if (status == roster_OUT_OF_MEMORY) throw std::bad_alloc();
  if (status != roster_RETURNED) throw Error(context + ": " + roster_stopped());
}

template <typename List, typename Check>
void check_each(const std::string &name, const List &list, Check check) {
  for (std::size_t i = 0; i < list.size; i++) {
    throw_if_stopped<std::invalid_argument>(check(nullptr, &list.data[i]),
                                            name + "[" + std::to_string(i) + "] is invalid");
  }
}

template <typename List, typename Copy>
auto copy_list(const List &list, Copy copy) {
  std::vector<decltype(copy(list.data[0]))> items;
  items.reserve(list.size);
  for (std::size_t i = 0; i < list.size; i++) items.push_back(copy(list.data[i]));
  return items;
}

std::string copy_text(const roster_Text &text) { return {text.data, text.data + text.size}; }

std::size_t copy_position(std::int64_t position) { return static_cast<std::size_t>(position); }

Assignment copy_assignment(const roster_Assignment &assignment) {
  return {copy_position(assignment.shift), copy_position(assignment.person)};
}

Hours copy_hours(const roster_Hours &hours) {
  return {Minutes(hours.scheduled_minutes), Minutes(hours.minutes_under_contract),
          Minutes(hours.minutes_over_contract)};
}

Obstacles copy_obstacles(const roster_Obstacles &obstacles) {
  return {obstacles.is_already_on_it,
          copy_list(obstacles.missing_skills, copy_text),
          obstacles.is_unavailable,
          Minutes(obstacles.minutes_over_max),
          copy_list(obstacles.clashing_shifts, copy_position),
          copy_list(obstacles.clashing_history, copy_position),
          obstacles.is_closed};
}

Exclusion copy_exclusion(const roster_Exclusion &exclusion) {
  return {copy_obstacles(exclusion.obstacles), copy_text(exclusion.explanation)};
}

Gap copy_gap(const roster_Gap &gap) {
  return {copy_position(gap.shift), gap.open_places, copy_list(gap.exclusions, copy_exclusion)};
}

Dropped copy_dropped(const roster_Dropped &dropped) {
  std::optional<Obstacles> obstacles;
  if (dropped.reason.kind == roster_DropReason_ruled_out) {
    obstacles = copy_obstacles(dropped.reason.ruled_out);
  }
  return {copy_assignment(dropped.assignment), obstacles, copy_text(dropped.explanation)};
}

template <typename Error, typename Refusal>
Error copy_refusal(const Refusal &refusal) {
  std::string explanation = copy_text(refusal.explanation);
  std::size_t position = copy_position(refusal.position);
  switch (refusal.fault.kind) {
    case roster_FixedFault_no_such_shift:
      return {explanation, position, FixedFault::no_such_shift, std::nullopt};
    case roster_FixedFault_no_such_person:
      return {explanation, position, FixedFault::no_such_person, std::nullopt};
    case roster_FixedFault_too_many_people:
      return {explanation, position, FixedFault::too_many_people, std::nullopt};
    case roster_FixedFault_ruled_out:
      return {explanation, position, FixedFault::ruled_out,
              copy_obstacles(refusal.fault.ruled_out)};
  }
  throw std::logic_error("the roster library gave an unknown fault");
}

[[noreturn]] void throw_refusal(const roster_BadFixedAssignmentOrBadPublishedAssignment &refusal) {
  if (refusal.kind == roster_BadFixedAssignmentOrBadPublishedAssignment_BadFixedAssignment) {
    throw copy_refusal<BadFixedAssignment>(refusal.BadFixedAssignment);
  }
  throw copy_refusal<BadPublishedAssignment>(refusal.BadPublishedAssignment);
}

}  // namespace

Roster build(const Request &request) {
  Lender lender;
  const roster_Request lent = lender.lend(request);
  check_each("shifts", lent.shifts, roster_try_check_shift);
  check_each("staff", lent.staff, roster_try_check_person);
  check_each("fixed", lent.fixed, roster_try_check_assignment);
  check_each("published", lent.published, roster_try_check_assignment);
  if (lent.cutoff.is_some) {
    throw_if_stopped<std::invalid_argument>(roster_try_check_time(nullptr, lent.cutoff.value),
                                            "cutoff is invalid");
  }

  Heap heap;
  roster_RosterOrBadFixedAssignmentOrBadPublishedAssignment result;
  throw_if_stopped<std::runtime_error>(roster_try_build(&heap.raw, &lent, &result),
                                       "the roster library stopped");
  if (result.kind == roster_RosterOrBadFixedAssignmentOrBadPublishedAssignment_failed) {
    throw_refusal(result.failed);
  }
  return {copy_list(result.ok.assignments, copy_assignment), copy_list(result.ok.hours, copy_hours),
          copy_list(result.ok.gaps, copy_gap), copy_list(result.ok.added, copy_assignment),
          copy_list(result.ok.dropped, copy_dropped)};
}

}  // namespace roster
