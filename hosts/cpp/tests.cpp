// Tests that each value gets across to the library and back. The library has its own tests.
#include <cstdlib>
#include <future>
#include <iostream>
#include <type_traits>

#include "roster.hpp"

using namespace roster;
using namespace std::chrono_literals;

#define EXPECT(...) expect((__VA_ARGS__), #__VA_ARGS__, __LINE__)

namespace {

void expect(bool is_true, const char *condition, int line) {
  if (is_true) return;
  std::cerr << "tests.cpp:" << line << ": failed: " << condition << "\n";
  std::exit(1);
}

template <typename Error>
Error refusal_of(const Request &request) {
  try {
    build(request);
  } catch (const Error &error) {
    return error;
  }
  std::cerr << "failed: a bad request was accepted\n";
  std::exit(1);
}

Person worker(std::string name) { return {std::move(name), {}, {{0h, 168h}}, 0h, 40h, 11h}; }

// Ann can take one of the two places on "Open", and everything possible rules Zoë out of the other.
Request short_staffed() {
  return {
      {{"Open", {6h, 14h}, {"keys", "till"}, 2}, {"Delivery", {15h, 18h}}},
      {{"Ann", {"till", "keys"}, {{0h, 24h}}, 10h, 40h, 11h},
       {"Zoë", {"till"}, {{12h, 24h}}, 1h, 10h, 11h, {{{-60h, -52h}}, {{-10h, -2h}}}}},
      {{1, 1}},
  };
}

void test_empty_request() {
  Roster roster = build({});
  EXPECT(roster.assignments.empty() && roster.hours.empty() && roster.gaps.empty());
}

void test_assignments_and_hours() {
  Roster roster = build(short_staffed());
  EXPECT(roster.assignments == std::vector<Assignment>{{0, 0}, {1, 1}});
  EXPECT(roster.hours.size() == 2);
  EXPECT(roster.hours[0].scheduled == 8h && roster.hours[1].scheduled == 3h);
  EXPECT(roster.hours[0].under_contract == 2h && roster.hours[0].over_contract == 0h);
  EXPECT(roster.hours[1].under_contract == 0h && roster.hours[1].over_contract == 2h);
}

void test_gaps() {
  Roster roster = build(short_staffed());
  EXPECT(roster.gaps.size() == 1);
  const Gap &gap = roster.gaps[0];
  EXPECT(gap.shift == 0 && gap.open_places == 1 && gap.exclusions.size() == 2);
  EXPECT(gap.exclusions[0].obstacles.is_already_on_it);
  EXPECT(!gap.exclusions[0].obstacles.is_unavailable);
  EXPECT(gap.exclusions[0].explanation == "Ann is already on this shift");

  const Obstacles &obstacles = gap.exclusions[1].obstacles;
  EXPECT(!obstacles.is_already_on_it && obstacles.is_unavailable && obstacles.over_maximum == 1h);
  EXPECT(!obstacles.is_closed);
  EXPECT(obstacles.missing_skills == std::vector<std::string>{"keys"});
  EXPECT(obstacles.clashing_shifts == std::vector<std::size_t>{1});
  EXPECT(obstacles.clashing_history == std::vector<std::size_t>{1});
  EXPECT(gap.exclusions[1].explanation.rfind("Zoë lacks the skill \"keys\"; ", 0) == 0);
}

void test_closed_shifts() {
  Request request{{{"Open", {0h, 8h}}}, {worker("Ann")}};
  EXPECT(build(request).gaps.empty());
  request.cutoff = 0h;
  EXPECT(build(request).gaps.empty());

  request.cutoff = 1min;
  Exclusion exclusion = build(request).gaps.at(0).exclusions.at(0);
  EXPECT(exclusion.obstacles.is_closed && !exclusion.obstacles.is_unavailable);
  EXPECT(exclusion.explanation == "Ann can't be added, as the shift is closed");
}

void test_changes() {
  Request request{{{"Mon", {9h, 17h}}, {"Tue", {33h, 41h}}, {"Wed", {57h, 65h}}},
                  {worker("Ann"), worker("Bo")}};
  request.staff[1].availability = {{0h, 48h}};
  request.fixed = {{1, 1}};
  request.published = {{2, 1}, {1, 0}, {0, 1}};

  Roster roster = build(request);
  EXPECT(roster.added == std::vector<Assignment>{{1, 1}, {2, 0}});
  EXPECT(roster.dropped.size() == 2);
  EXPECT(roster.dropped[0].assignment == Assignment{1, 0} && !roster.dropped[0].obstacles);
  EXPECT(roster.dropped[1].assignment == Assignment{2, 1});
  EXPECT(roster.dropped[1].obstacles.value().is_unavailable);
  EXPECT(roster.dropped[1].explanation == "Bo is unavailable for some or all of it");
}

void test_unpopular_shifts() {
  Request request{{{"Close", {14h, 22h}, {}, 1, 2}}, {worker("Ann"), worker("Bo")}};
  request.staff[0].contracted = 20h;
  request.staff[1].contracted = 10h;
  EXPECT(build(request).assignments == std::vector<Assignment>{{0, 0}});

  request.staff[0].history = {{{-34h, -26h}, 1}};
  EXPECT(build(request).assignments == std::vector<Assignment>{{0, 1}});
}

void test_agency_workers() {
  Request request{{{"Mon", {9h, 17h}}}, {worker("Ann"), worker("Zed")}};
  request.staff[1].contracted = 8h;
  EXPECT(build(request).assignments == std::vector<Assignment>{{0, 1}});

  request.staff[1].is_agency = true;
  Roster roster = build(request);
  EXPECT(roster.assignments == std::vector<Assignment>{{0, 0}});
  EXPECT(roster.hours[1].under_contract == 8h);
}

void test_bad_fixed_assignments() {
  auto refusal_with = [](Assignment second) {
    Request request = short_staffed();
    request.fixed.push_back(second);
    auto refusal = refusal_of<BadFixedAssignment>(request);
    EXPECT(refusal.position == 1);
    EXPECT(refusal.obstacles.has_value() == (refusal.fault == FixedFault::ruled_out));
    return refusal;
  };

  EXPECT(refusal_with({2, 0}).fault == FixedFault::no_such_shift);
  EXPECT(refusal_with({0, 2}).fault == FixedFault::no_such_person);
  EXPECT(refusal_with({1, 0}).fault == FixedFault::too_many_people);
  EXPECT(refusal_with({0, 1}).obstacles.value().is_unavailable);
  EXPECT(refusal_with({2, 0}).what() == std::string("there's no shift 2"));
}

void test_bad_published_assignments() {
  static_assert(!std::is_base_of_v<BadFixedAssignment, BadPublishedAssignment>);
  auto refusal_with = [](Assignment third) {
    Request request = short_staffed();
    request.published = {{0, 0}, {1, 1}, third};
    request.cutoff = 24h;
    auto refusal = refusal_of<BadPublishedAssignment>(request);
    EXPECT(refusal.position == 2);
    EXPECT(refusal.obstacles.has_value() == (refusal.fault == FixedFault::ruled_out));
    return refusal;
  };

  EXPECT(refusal_with({2, 0}).fault == FixedFault::no_such_shift);
  EXPECT(refusal_with({0, 2}).fault == FixedFault::no_such_person);
  EXPECT(refusal_with({1, 0}).fault == FixedFault::too_many_people);
  EXPECT(refusal_with({0, 1}).obstacles.value().is_unavailable);
  EXPECT(refusal_with({2, 0}).what() == std::string("there's no shift 2"));
}

void test_bad_values_are_named() {
  auto expect_invalid = [](const std::string &item, auto spoil) {
    Request request = short_staffed();
    spoil(request);
    std::string message = refusal_of<std::invalid_argument>(request).what();
    EXPECT(message.rfind(item + " is invalid: ", 0) == 0);
  };

  expect_invalid("shifts[1]", [](Request &r) { r.shifts[1].time = {22h, 6h}; });
  expect_invalid("shifts[1]", [](Request &r) { r.shifts[1].time.end = Minutes::max(); });
  expect_invalid("shifts[0]", [](Request &r) { r.shifts[0].people_needed = -1; });
  expect_invalid("shifts[0]", [](Request &r) { r.shifts[0].unpopularity = -1; });
  expect_invalid("staff[1]", [](Request &r) { r.staff[1].name = "Zo\xEB"; });
  expect_invalid("staff[0]", [](Request &r) { r.staff[0].rest = -1min; });
  expect_invalid("staff[1]", [](Request &r) { r.staff[1].history[1].time = {1h, 1h}; });
  expect_invalid("fixed[0]", [](Request &r) { r.fixed[0].person = std::string::npos; });
  expect_invalid("published[0]", [](Request &r) { r.published = {{std::string::npos, 0}}; });
  expect_invalid("cutoff", [](Request &r) { r.cutoff = Minutes(2'147'483'648); });
  expect_invalid("cutoff", [](Request &r) { r.cutoff = Minutes(-2'147'483'648); });
  EXPECT(build(short_staffed()).gaps.size() == 1);
}

void test_threads_get_the_same_roster() {
  Request request;
  for (int i = 0; i < 6; i++) request.staff.push_back(worker("Worker"));
  for (int i = 0; i < 20; i++) {
    request.shifts.push_back({"Shift", {i * 8h, i * 8h + 7h}, {}, 2, i % 3});
  }

  std::vector<std::future<Roster>> calls;
  for (int i = 0; i < 4; i++) calls.push_back(std::async(std::launch::async, build, request));
  Roster expected = build(request);
  for (auto &call : calls) EXPECT(call.get().assignments == expected.assignments);
}

}  // namespace

int main() {
  test_empty_request();
  test_assignments_and_hours();
  test_gaps();
  test_closed_shifts();
  test_changes();
  test_unpopular_shifts();
  test_agency_workers();
  test_bad_fixed_assignments();
  test_bad_published_assignments();
  test_bad_values_are_named();
  test_threads_get_the_same_roster();
}
