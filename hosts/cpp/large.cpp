// Times a big store, and checks its roster as a caller would.
#include <algorithm>
#include <array>
#include <cstdio>
#include <cstdlib>
#include <ctime>
#include <iostream>
#include <optional>
#include <random>
#include <set>

#include "roster.hpp"

using namespace std::chrono_literals;

namespace {

const char usage[] = R"(usage: large --people=N --shifts=N [--most-needed=N] [--sick=N] [--agency=N]
  --most-needed  Each shift needs from one to N people, and by default just one. There have to be
                 enough places to meet every contract, which is a little over four per person.
  --sick         Revise the roster too, for N people being sick on Wednesday.
  --agency       Do it all again, with N of the people marked as agency workers.
)";

struct Options {
  int people = 0;
  int shifts = 0;
  int most_needed = 1;
  int sick = 0;
  int agency = 0;
};

std::optional<Options> read_options(int argc, char **argv) {
  Options options;
  for (int i = 1; i < argc; i++) {
    auto read = [&](const std::string &name, int &value) {
      char extra;
      return std::sscanf(argv[i], (name + "=%d%c").c_str(), &value, &extra) == 1 && value > 0;
    };
    bool is_known = read("--people", options.people) || read("--shifts", options.shifts) ||
                    read("--most-needed", options.most_needed) || read("--sick", options.sick) ||
                    read("--agency", options.agency);
    if (!is_known) return std::nullopt;
  }

  if (options.people == 0 || options.shifts == 0) return std::nullopt;
  if (options.sick > options.people || options.agency > options.people) return std::nullopt;
  return options;
}

// Everyone is available all week and has half of the skills, which leaves a lot to search.
roster::Request big_store(const Options &options) {
  const std::string skills[] = {"till", "bakery", "stock", "deli"};
  std::minstd_rand random;
  auto below = [&](int limit) { return static_cast<int>(random() % limit); };

  roster::Request request;
  for (int i = 0; i < options.people; i++) {
    roster::Minutes contracted = 16h + below(4) * 8h;
    request.staff.push_back({"Person " + std::to_string(i), {skills[i % 4], skills[(i + 1) % 4]},
                             {{0h, 168h}}, contracted, contracted + 6h, 11h});
    request.staff.back().history.push_back({{-34h, -26h}, below(4)});
  }

  for (int i = 0; i < options.shifts; i++) {
    roster::Minutes start = below(7) * 24h + 6h + below(32) * 15min;
    roster::Minutes end = start + 4h + below(11) * 30min;
    int unpopularity = (start >= 5 * 24h) + (end % 24h > 20h);
    request.shifts.push_back({"Shift " + std::to_string(i), {start, end}, {skills[below(4)]},
                              1 + i % options.most_needed, unpopularity});
  }
  return request;
}

struct Timed {
  roster::Roster result;
  std::chrono::microseconds time;  // Processor time, which other programs don't add to.
};

Timed timed_build(const roster::Request &request) {
  std::clock_t began = std::clock();
  roster::Roster result = roster::build(request);
  std::chrono::microseconds time = (std::clock() - began) * 1'000'000us / CLOCKS_PER_SEC;
  return {std::move(result), time};
}

void expect(bool is_true, const char *what) {
  if (is_true) return;
  std::cerr << "failed: " << what << "\n";
  std::exit(1);
}

void check_gaps(const roster::Request &request, const roster::Roster &result) {
  bool can_cover_all = request.shifts.size() <= 4 * request.staff.size();
  std::vector<std::int64_t> places(request.shifts.size());
  for (roster::Assignment assignment : result.assignments) places[assignment.shift]++;
  for (const roster::Gap &gap : result.gaps) {
    expect(gap.exclusions.size() == request.staff.size(), "a gap explains everyone");
    expect(gap.open_places > 0, "a gap has an open place");
    if (can_cover_all) expect(places[gap.shift] > 0, "no shift is empty");
    places[gap.shift] += gap.open_places;
  }

  for (std::size_t shift = 0; shift < places.size(); shift++) {
    expect(places[shift] == request.shifts[shift].people_needed, "each place is filled or open");
  }
}

// One person's shifts, in order of time.
using Week = std::vector<roster::Shift>;

std::vector<Week> weeks_of(const roster::Request &request, const roster::Roster &result) {
  std::vector<Week> weeks(request.staff.size());
  for (auto [shift, person] : result.assignments) weeks[person].push_back(request.shifts[shift]);
  for (Week &week : weeks) {
    std::sort(week.begin(), week.end(),
              [](const auto &a, const auto &b) { return a.time.start < b.time.start; });
  }
  return weeks;
}

void check_rules(const roster::Person &person, const Week &week, const roster::Hours &hours) {
  roster::Minutes worked = 0h, last_end = person.history[0].time.end;
  for (const roster::Shift &shift : week) {
    expect(std::count(person.skills.begin(), person.skills.end(), shift.skills[0]) > 0,
           "everyone has the skill for their shifts");
    expect(shift.time.start - last_end >= person.rest, "everyone gets their rest");
    worked += shift.time.end - shift.time.start;
    last_end = shift.time.end;
  }

  expect(worked <= person.maximum, "nobody is over their maximum");
  expect(hours.scheduled == worked &&
             hours.over_contract - hours.under_contract == worked - person.contracted,
         "the reported hours are the real ones");
}

// Checks what has to be true of every roster.
void check_roster(const roster::Request &request, const roster::Roster &result) {
  check_gaps(request, result);

  std::vector<Week> weeks = weeks_of(request, result);
  for (std::size_t person = 0; person < weeks.size(); person++) {
    check_rules(request.staff[person], weeks[person], result.hours[person]);
  }
}

void check_fairness(const roster::Request &request, const roster::Roster &result) {
  std::vector<Week> weeks = weeks_of(request, result);
  std::vector<std::int64_t> points;
  for (std::size_t person = 0; person < weeks.size(); person++) {
    points.push_back(request.staff[person].history[0].unpopularity);
    for (const roster::Shift &shift : weeks[person]) points.back() += shift.unpopularity;
  }

  std::sort(points.begin(), points.end());
  expect(points.back() - points.front() <= 3, "everyone's points are within three of each other");

  // In a store that's short of staff, cover leaves less choice of who works what.
  if (!result.gaps.empty()) return;

  // The luckiest and the unluckiest 2% are left out of the tighter test.
  std::size_t few = points.size() / 50;
  expect(points[points.size() - 1 - few] - points[few] <= 1, "nearly everyone's are within one");
}

void check_changes(const roster::Request &request, const roster::Roster &revised) {
  auto is_closed = [&](std::size_t shift) {
    return request.shifts[shift].time.start < request.cutoff;
  };

  std::set<std::pair<std::size_t, std::size_t>> told;
  for (auto [shift, person] : request.published) told.insert({shift, person});
  for (const roster::Dropped &dropped : revised.dropped) {
    auto [shift, person] = dropped.assignment;
    expect(told.erase({shift, person}) == 1 && !is_closed(shift), "a drop is a real change");
  }
  for (auto [shift, person] : revised.added) {
    expect(told.insert({shift, person}).second && !is_closed(shift), "so is an addition");
  }

  expect(told.size() == revised.assignments.size(), "the changes lead to the new roster");
  for (auto [shift, person] : revised.assignments) {
    expect(told.count({shift, person}) == 1, "everyone knows of their shifts");
  }
}

Timed check_fresh_build(const roster::Request &request) {
  Timed fresh = timed_build(request);
  const roster::Roster &result = fresh.result;
  std::cout << request.staff.size() << " people, " << request.shifts.size() << " shifts: "
            << result.gaps.size() << " gaps, in " << fresh.time / 1ms << " ms\n";

  check_roster(request, result);
  for (const roster::Hours &hours : result.hours) {
    expect(hours.under_contract == 0h, "every contract is met");
  }
  check_fairness(request, result);
  return fresh;
}

void check_revision(roster::Request request, const Timed &fresh, int sick) {
  request.published = fresh.result.assignments;
  request.cutoff = 43h;
  for (int i = 0; i < sick; i++) request.staff[i].availability = {{0h, 48h}, {72h, 168h}};

  auto [revised, time] = timed_build(request);
  std::cout << "  with " << sick << " sick: " << revised.gaps.size() << " gaps, "
            << revised.dropped.size() << " dropped and " << revised.added.size() << " added, in "
            << time / 1ms << " ms\n";

  expect(time <= fresh.time * 5 / 4, "a revision takes no longer than about a fresh build");
  expect(!fresh.result.gaps.empty() || revised.gaps.empty(), "a full roster stays full");
  check_roster(request, revised);
  check_changes(request, revised);
}

// `unmarked` is the store's roster with nobody marked.
void check_agency(roster::Request request, const roster::Roster &unmarked, const Options &options) {
  int agency = options.agency;
  for (int i = 1; i <= agency; i++) request.staff[request.staff.size() - i].is_agency = true;
  auto agency_hours = [&](const roster::Roster &result) {
    roster::Minutes total = 0h;
    for (int i = 1; i <= agency; i++) total += result.hours[result.hours.size() - i].scheduled;
    return total / 1h;
  };

  // Empty shifts, open places and open minutes, which are compared in that order.
  auto lack_of_cover = [&](const roster::Roster &result) {
    std::array<std::int64_t, 3> lack{};
    for (const roster::Gap &gap : result.gaps) {
      const roster::Shift &shift = request.shifts[gap.shift];
      lack[0] += gap.open_places == shift.people_needed;
      lack[1] += gap.open_places;
      lack[2] += gap.open_places * (shift.time.end - shift.time.start).count();
    }
    return lack;
  };

  Timed fresh = timed_build(request);
  const roster::Roster &result = fresh.result;
  std::cout << "with " << agency << " agency workers: " << result.gaps.size() << " gaps, "
            << agency_hours(result) << " of their " << agency_hours(unmarked) << " h, in "
            << fresh.time / 1ms << " ms\n";

  expect(lack_of_cover(result) <= lack_of_cover(unmarked), "marking people costs no cover");
  expect(!result.gaps.empty() || agency_hours(result) == 0, "enough own staff need no agency");
  check_roster(request, result);
  if (options.sick > 0) check_revision(request, fresh, options.sick);
}

}  // namespace

int main(int argc, char **argv) {
  std::optional<Options> options = read_options(argc, argv);
  if (!options) {
    std::cerr << usage;
    return 2;
  }

  roster::Request request = big_store(*options);
  Timed fresh = check_fresh_build(request);
  if (options->sick > 0) check_revision(request, fresh, options->sick);
  if (options->agency > 0) check_agency(request, fresh.result, *options);
}
