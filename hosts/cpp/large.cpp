// Times a big store, and checks that its roster adds up. Usage: large PEOPLE SHIFTS
#include <iostream>
#include <random>

#include "roster.hpp"

using namespace std::chrono_literals;

namespace {

// Everyone is available all week and has half of the skills, which leaves a lot to search.
roster::Request big_store(int people, int shifts) {
  const std::string skills[] = {"till", "bakery", "stock", "deli"};
  std::minstd_rand random;
  auto below = [&](int limit) { return static_cast<int>(random() % limit); };

  roster::Request request;
  for (int i = 0; i < people; i++) {
    roster::Minutes contracted = 16h + below(4) * 8h;
    request.staff.push_back({"Person " + std::to_string(i), {skills[i % 4], skills[(i + 1) % 4]},
                             {{0h, 168h}}, contracted, contracted + 6h, 11h});
    request.staff.back().history.push_back({{-34h, -26h}, below(4)});
  }

  for (int i = 0; i < shifts; i++) {
    roster::Minutes start = below(7) * 24h + 6h + below(32) * 15min;
    roster::Minutes end = start + 4h + below(11) * 30min;
    int unpopularity = (start >= 5 * 24h) + (end % 24h > 20h);
    request.shifts.push_back({"Shift " + std::to_string(i), {start, end}, {skills[below(4)]}, 1,
                              unpopularity});
  }
  return request;
}

}  // namespace

int main(int argc, char **argv) {
  if (argc != 3) {
    std::cerr << "usage: large PEOPLE SHIFTS\n";
    return 2;
  }

  roster::Request request = big_store(std::stoi(argv[1]), std::stoi(argv[2]));
  auto began = std::chrono::steady_clock::now();
  roster::Roster result = roster::build(request);
  auto elapsed = std::chrono::steady_clock::now() - began;
  std::cout << request.staff.size() << " people, " << request.shifts.size() << " shifts: "
            << result.gaps.size() << " gaps, in " << elapsed / 1ms << " ms\n";

  bool is_right = result.assignments.size() + result.gaps.size() == request.shifts.size();
  for (std::size_t person = 0; person < request.staff.size(); person++) {
    is_right = is_right && result.hours[person].scheduled <= request.staff[person].maximum;
  }
  for (const roster::Gap &gap : result.gaps) {
    is_right = is_right && gap.exclusions.size() == request.staff.size();
  }
  return is_right ? 0 : 1;
}
