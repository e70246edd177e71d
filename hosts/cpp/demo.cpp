// A small caller, which prints a week's roster for a corner shop.
#include <cstdio>
#include <iostream>

#include "roster.hpp"

using namespace std::chrono_literals;

namespace {

enum Day { mon, tue, wed, thu, fri, sat, sun };
const std::string day_names[] = {"Mon", "Tue", "Wed", "Thu", "Fri", "Sat", "Sun"};

// Times are counted from midnight at the start of Monday, so last week's are negative.
roster::Span on(int day, roster::Minutes start, roster::Minutes end) {
  return {day * 24h + start, day * 24h + end};
}

roster::Span days(Day first, Day last) { return {first * 24h, (last + 1) * 24h}; }

roster::Request corner_shop() {
  roster::Request week;
  for (int day = mon; day <= sun; day++) {
    int weekend = day >= sat ? 1 : 0;
    week.shifts.push_back({day_names[day] + " open", on(day, 7h, 15h), {"keys"}, 1, weekend});
    week.shifts.push_back({day_names[day] + " lunch", on(day, 11h, 15h), {}, 1 + weekend, weekend});
    week.shifts.push_back({day_names[day] + " close", on(day, 14h, 22h), {"keys"}, 1, 1 + weekend});
  }

  // Name, skills, availability, contracted hours, maximum hours and rest.
  week.staff = {
      {"Ann", {"keys"}, {days(mon, sat)}, 40h, 40h, 11h},
      {"Bo", {"keys"}, {days(mon, sun)}, 32h, 40h, 11h},
      {"Cy", {"keys"}, {days(mon, tue), days(thu, sat)}, 24h, 32h, 11h},
      {"Di", {}, {days(mon, sun)}, 20h, 24h, 11h},
      {"Ed", {}, {days(wed, wed), days(sat, sun)}, 12h, 12h, 12h},
  };

  // Ann closed on the last three days of last week, and has to open on Wednesday for a delivery.
  for (int day : {fri, sat, sun}) week.staff[0].history.push_back({on(day - 7, 14h, 22h), 2});
  week.fixed.push_back({wed * 3, 0});
  return week;
}

double in_hours(roster::Minutes minutes) { return minutes / 1.0h; }

void print(const roster::Request &week, const roster::Roster &result) {
  for (roster::Assignment assignment : result.assignments) {
    std::printf("%-10s %s\n", week.shifts[assignment.shift].name.c_str(),
                week.staff[assignment.person].name.c_str());
  }

  std::printf("\n");
  for (std::size_t person = 0; person < week.staff.size(); person++) {
    std::printf("%-4s %gh, on a contract of %gh\n", week.staff[person].name.c_str(),
                in_hours(result.hours[person].scheduled), in_hours(week.staff[person].contracted));
  }

  for (const roster::Gap &gap : result.gaps) {
    std::cout << "\n" << week.shifts[gap.shift].name << " needs " << gap.open_places << " more:\n";
    for (const roster::Exclusion &exclusion : gap.exclusions) {
      std::cout << "  " << exclusion.explanation << "\n";
    }
  }
}

}  // namespace

int main() {
  try {
    roster::Request week = corner_shop();
    print(week, roster::build(week));
  } catch (const std::exception &error) {
    std::cerr << error.what() << "\n";
    return 1;
  }
}
