// A worked example. The roster is out, and on Tuesday evening Bo calls in sick for Wednesday.
#include <iostream>

#include "roster.hpp"

using namespace std::chrono_literals;

namespace {

enum Day { mon, tue, wed, thu, fri };
enum Name { ann, bo, cy, di };
const std::string day_names[] = {"Mon", "Tue", "Wed", "Thu", "Fri"};

roster::Span days(Day first, Day last) { return {first * 24h, (last + 1) * 24h}; }

std::size_t office(int day) { return 2 * day; }
std::size_t till(int day) { return 2 * day + 1; }

roster::Request published_week() {
  roster::Request week;
  for (int day = mon; day <= fri; day++) {
    roster::Span time = {day * 24h + 9h, day * 24h + 17h};
    week.shifts.push_back({day_names[day] + " office", time, {"keys"}});
    week.shifts.push_back({day_names[day] + " till", time});
  }

  // Name, skills, availability, contracted hours, maximum hours and rest.
  week.staff = {
      {"Ann", {"keys"}, {days(mon, fri)}, 24h, 32h, 11h},
      {"Bo", {"keys"}, {days(mon, fri)}, 24h, 32h, 11h},
      {"Cy", {}, {days(mon, fri)}, 16h, 24h, 11h},
      {"Di", {}, {days(thu, fri)}, 16h, 16h, 11h},
  };

  // These would be the `assignments` of the roster that you stored. If shifts or people have been
  // added or removed since, give the positions that they have now.
  week.published = {{office(mon), bo},  {till(mon), cy},  {office(tue), bo},  {till(tue), cy},
                    {office(wed), bo},  {till(wed), ann}, {office(thu), ann}, {till(thu), di},
                    {office(fri), ann}, {till(fri), di}};
  return week;
}

void print_changes(const roster::Request &week, const roster::Roster &revised) {
  for (const roster::Dropped &dropped : revised.dropped) {
    auto [shift, person] = dropped.assignment;
    std::cout << "Tell " << week.staff[person].name << " they're off " << week.shifts[shift].name
              << ": " << dropped.explanation << "\n";
  }
  for (auto [shift, person] : revised.added) {
    std::cout << "Tell " << week.staff[person].name << " they're on " << week.shifts[shift].name
              << "\n";
  }
  for (const roster::Gap &gap : revised.gaps) {
    std::cout << week.shifts[gap.shift].name << " needs " << gap.open_places << " more\n";
  }
}

}  // namespace

int main() {
  roster::Request week = published_week();

  // Take out Wednesday alone. Bo has to stay available for the shifts that he's already worked.
  week.staff[bo].availability = {days(mon, tue), days(thu, fri)};

  // It's 19:00 on Tuesday, so it's too late to change any shift that started before then.
  week.cutoff = tue * 24h + 19h;

  try {
    print_changes(week, roster::build(week));
  } catch (const roster::BadPublishedAssignment &error) {
    std::cerr << "published assignment " << error.position << ": " << error.what() << "\n";
    return 1;
  } catch (const std::exception &error) {
    std::cerr << error.what() << "\n";
    return 1;
  }
}
