// Times a big store, and checks its roster as a caller would.
// Usage: large PEOPLE SHIFTS MOST [SICK [AGENCY]]
// Each shift needs from one to MOST people. There have to be enough places to meet every contract,
// which is a little over four per person. With SICK, the roster is then revised for that many
// people being sick on Wednesday. With AGENCY, all of that is done again, with that many of the
// people marked as agency workers.
#include <algorithm>
#include <array>
#include <cstdlib>
#include <ctime>
#include <iostream>
#include <random>
#include <set>

#include "roster.hpp"

using namespace std::chrono_literals;

namespace {

// Everyone is available all week and has half of the skills, which leaves a lot to search.
roster::Request big_store(int people, int shifts, int most_needed) {
  const std::string skills[] = {"till", "bakery", "stock", "deli"};
  std::minstd_rand random;
  auto below = [&](int limit) { return static_cast<int>(random() % limit); };

  roster::Request request;
  for (int i = 0; i < people; i++) {
    roster::Minutes contracted = 16h + below(4) * 8h;
    request.staff.push_back({"Person " + std::to_string(i), {skills[i % 4], skills[(i + 1) % 4]},
                             {{0h, 168h}}, contracted, contracted + 6h, 11h});
    request.staff.back().history.push_back({{-34h, -26h}, below(4)});
  }

  for (int i = 0; i < shifts; i++) {
    roster::Minutes start = below(7) * 24h + 6h + below(32) * 15min;
    roster::Minutes end = start + 4h + below(11) * 30min;
    int unpopularity = (start >= 5 * 24h) + (end % 24h > 20h);
    request.shifts.push_back({"Shift " + std::to_string(i), {start, end}, {skills[below(4)]},
                              1 + i % most_needed, unpopularity});
  }
  return request;
}

void expect(bool is_true, const char *what) {
  if (is_true) return;
  std::cerr << "failed: " << what << "\n";
  std::exit(1);
}

void check_gaps(const roster::Request &request, const roster::Roster &result) {
  bool can_cover_all = request.shifts.size() <= 4 * request.staff.size();
  std::vector<std::int64_t> places(request.shifts.size());
  for (roster::Assignment assignment : result.assignments) places[assignment.shift]++;
  for (const roster::Gap &gap : result.gaps) {
    expect(gap.exclusions.size() == request.staff.size(), "a gap explains everyone");
    expect(gap.open_places > 0, "a gap has an open place");
    if (can_cover_all) expect(places[gap.shift] > 0, "no shift is empty");
    places[gap.shift] += gap.open_places;
  }

  for (std::size_t shift = 0; shift < places.size(); shift++) {
    expect(places[shift] == request.shifts[shift].people_needed, "each place is filled or open");
  }
}

// One person's shifts, in order of time.
using Week = std::vector<roster::Shift>;

std::vector<Week> weeks_of(const roster::Request &request, const roster::Roster &result) {
  std::vector<Week> weeks(request.staff.size());
  for (auto [shift, person] : result.assignments) weeks[person].push_back(request.shifts[shift]);
  for (Week &week : weeks) {
    std::sort(week.begin(), week.end(),
              [](const auto &a, const auto &b) { return a.time.start < b.time.start; });
  }
  return weeks;
}

void check_rules(const roster::Person &person, const Week &week, const roster::Hours &hours) {
  roster::Minutes worked = 0h, last_end = person.history[0].time.end;
  for (const roster::Shift &shift : week) {
    expect(std::count(person.skills.begin(), person.skills.end(), shift.skills[0]) > 0,
           "everyone has the skill for their shifts");
    expect(shift.time.start - last_end >= person.rest, "everyone gets their rest");
    worked += shift.time.end - shift.time.start;
    last_end = shift.time.end;
  }

  expect(worked <= person.maximum, "nobody is over their maximum");
  expect(hours.scheduled == worked &&
             hours.over_contract - hours.under_contract == worked - person.contracted,
         "the reported hours are the real ones");
}

void check_fairness(const roster::Request &request, const std::vector<Week> &weeks, bool has_gaps) {
  std::vector<std::int64_t> points;
  for (std::size_t person = 0; person < weeks.size(); person++) {
    points.push_back(request.staff[person].history[0].unpopularity);
    for (const roster::Shift &shift : weeks[person]) points.back() += shift.unpopularity;
  }

  std::sort(points.begin(), points.end());
  expect(points.back() - points.front() <= 3, "everyone's points are within three of each other");

  // In a store that's short of staff, cover leaves less choice of who works what.
  if (has_gaps) return;

  // The luckiest and the unluckiest 2% are left out of the tighter test.
  std::size_t few = points.size() / 50;
  expect(points[points.size() - 1 - few] - points[few] <= 1, "nearly everyone's are within one");
}

void check_changes(const roster::Request &request, const roster::Roster &revised) {
  auto is_closed = [&](std::size_t shift) {
    return request.shifts[shift].time.start < request.cutoff;
  };

  std::set<std::pair<std::size_t, std::size_t>> told;
  for (auto [shift, person] : request.published) told.insert({shift, person});
  for (const roster::Dropped &dropped : revised.dropped) {
    auto [shift, person] = dropped.assignment;
    expect(told.erase({shift, person}) == 1 && !is_closed(shift), "a drop is a real change");
  }
  for (auto [shift, person] : revised.added) {
    expect(told.insert({shift, person}).second && !is_closed(shift), "so is an addition");
  }

  expect(told.size() == revised.assignments.size(), "the changes lead to the new roster");
  for (auto [shift, person] : revised.assignments) {
    expect(told.count({shift, person}) == 1, "everyone knows of their shifts");
  }
}

// `fresh_time` is the processor time that it took to build `published`.
void check_revision(roster::Request request, const roster::Roster &published, int sick,
                    std::clock_t fresh_time) {
  request.published = published.assignments;
  request.cutoff = 43h;
  for (int i = 0; i < sick; i++) request.staff[i].availability = {{0h, 48h}, {72h, 168h}};

  std::clock_t began = std::clock();
  roster::Roster revised = roster::build(request);
  std::clock_t time = std::clock() - began;
  std::cout << "  with " << sick << " sick: " << revised.gaps.size() << " gaps, "
            << revised.dropped.size() << " dropped and " << revised.added.size() << " added, in "
            << time * 1000 / CLOCKS_PER_SEC << " ms\n";

  expect(time <= fresh_time * 5 / 4, "a revision takes no longer than about a fresh build");
  expect(!published.gaps.empty() || revised.gaps.empty(), "a full roster stays full");
  check_gaps(request, revised);
  check_changes(request, revised);

  std::vector<Week> weeks = weeks_of(request, revised);
  for (std::size_t person = 0; person < weeks.size(); person++) {
    check_rules(request.staff[person], weeks[person], revised.hours[person]);
  }
}

// `unmarked` is the store's roster with nobody marked.
void check_agency(roster::Request request, const roster::Roster &unmarked, int sick, int agency) {
  for (int i = 1; i <= agency; i++) request.staff[request.staff.size() - i].is_agency = true;
  auto agency_hours = [&](const roster::Roster &result) {
    roster::Minutes total = 0h;
    for (int i = 1; i <= agency; i++) total += result.hours[result.hours.size() - i].scheduled;
    return total / 1h;
  };

  // Empty shifts, open places and open minutes, which are compared in that order.
  auto lack_of_cover = [&](const roster::Roster &result) {
    std::array<std::int64_t, 3> lack{};
    for (const roster::Gap &gap : result.gaps) {
      const roster::Shift &shift = request.shifts[gap.shift];
      lack[0] += gap.open_places == shift.people_needed;
      lack[1] += gap.open_places;
      lack[2] += gap.open_places * (shift.time.end - shift.time.start).count();
    }
    return lack;
  };

  std::clock_t began = std::clock();
  roster::Roster result = roster::build(request);
  std::clock_t time = std::clock() - began;
  std::cout << "with " << agency << " agency workers: " << result.gaps.size() << " gaps, "
            << agency_hours(result) << " of their " << agency_hours(unmarked) << " h, in "
            << time * 1000 / CLOCKS_PER_SEC << " ms\n";

  expect(lack_of_cover(result) <= lack_of_cover(unmarked), "marking people costs no cover");
  expect(!result.gaps.empty() || agency_hours(result) == 0, "enough own staff need no agency");
  check_gaps(request, result);

  std::vector<Week> weeks = weeks_of(request, result);
  for (std::size_t person = 0; person < weeks.size(); person++) {
    check_rules(request.staff[person], weeks[person], result.hours[person]);
  }

  check_revision(request, result, sick, time);
}

}  // namespace

int main(int argc, char **argv) {
  if (argc < 4 || argc > 6) {
    std::cerr << "usage: large PEOPLE SHIFTS MOST [SICK [AGENCY]]\n";
    return 2;
  }

  roster::Request request = big_store(std::stoi(argv[1]), std::stoi(argv[2]), std::stoi(argv[3]));
  auto began = std::chrono::steady_clock::now();
  roster::Roster result = roster::build(request);
  std::clock_t fresh_time = std::clock();
  auto elapsed = std::chrono::steady_clock::now() - began;
  std::cout << request.staff.size() << " people, " << request.shifts.size() << " shifts: "
            << result.gaps.size() << " gaps, in " << elapsed / 1ms << " ms\n";

  check_gaps(request, result);

  std::vector<Week> weeks = weeks_of(request, result);
  for (std::size_t person = 0; person < weeks.size(); person++) {
    check_rules(request.staff[person], weeks[person], result.hours[person]);
    expect(result.hours[person].under_contract == 0h, "every contract is met");
  }

  check_fairness(request, weeks, !result.gaps.empty());
  if (argc >= 5) check_revision(request, result, std::stoi(argv[4]), fresh_time);
  if (argc == 6) check_agency(request, result, std::stoi(argv[4]), std::stoi(argv[5]));
}
