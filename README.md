# Weekly Shift Roster

This is a library for C++ programs that fills a week's shifts from the staff's skills, availability
and contracted hours. It returns the assignments and each person's hours, and explains every gap by
naming what ruled each person out. It can also revise a published roster, and say who has to be
told. It keeps no state, so storing and publishing are up to you.

## Building a roster
You need `stet` and a C++17 compiler. Save this as example.cpp, in this folder.

```cpp
#include <iostream>

#include "roster.hpp"

using namespace std::chrono_literals;

int main() {
  roster::Request week;
  // Name, time (from the start of Monday), skills, people needed and unpopularity.
  week.shifts = {{"Mon close", {14h, 22h}, {"keys"}, 1, 2}, {"Tue open", {30h, 38h}, {"keys"}}};
  // Name, skills, availability, contracted hours, maximum hours and rest.
  week.staff = {{"Ann", {"keys"}, {{0h, 168h}}, 16h, 40h, 11h},
                {"Bo", {}, {{0h, 24h}}, 8h, 20h, 11h}};
  week.fixed = {{0, 0}};  // Shift 0 goes to person 0.

  roster::Roster result = roster::build(week);
  for (auto [shift, person] : result.assignments) {
    std::cout << week.shifts[shift].name << ": " << week.staff[person].name << "\n";
  }
  for (const roster::Gap &gap : result.gaps) {
    std::cout << week.shifts[gap.shift].name << " has a gap:\n";
    for (const auto &exclusion : gap.exclusions) std::cout << "  " << exclusion.explanation << "\n";
  }
}
```

These commands build the library and run the example. The first can take a few minutes, since it
proves and tests the library.

```sh
stet release roster.stet --lib c -o out
(cd out && cc -O2 -c roster_rt.c roster_try.c)
c++ -std=c++17 -O2 -iquote out -iquote hosts/cpp example.cpp hosts/cpp/roster.cpp \
  out/roster_rt.o out/roster_try.o out/libroster.a -pthread -o out/example
out/example
```

The example prints this:

```text
Mon close: Ann
Tue open has a gap:
  Ann would get 8h of the required 11h rest after "Mon close"
  Bo lacks the skill "keys"; is unavailable for some or all of it
```

[roster.hpp](hosts/cpp/roster.hpp) describes every field and exception, and
[demo.cpp](hosts/cpp/demo.cpp) builds a whole week.

The library puts cover first, then keeping what was published, then saving agency hours, then
contracts, and then fairness. [NOTES.md](NOTES.md) has the exact order and the other rules. The same
request always gives the same roster. The search may miss the best one, so a gap doesn't mean that
no roster could fill it. You can list shifts that need nobody. Unless someone is fixed or published
on them, they make no difference to who works what.

## Revising a published roster
Send the whole week again as things now stand, with the old roster's assignments in `published`. Set
`cutoff` to close the shifts that start before it. The result's `dropped` and `added` say who has to
be told. [sick_day.cpp](hosts/cpp/sick_day.cpp) is a worked example.

Nobody loses a published shift just to meet contracts or to be fair. If the fixed and published
assignments keep every rule and leave no gap, exactly those come back. But cover comes first, so
filling one gap may move any number of people, even if nothing else has changed. Fix any assignment
that mustn't move.

A published assignment that now breaks a rule is dropped, but on a closed shift it throws
`BadPublishedAssignment`. So leave people available for the shifts that they've already worked. If
someone missed a closed shift, leave that assignment out, and send whoever stood in as fixed.

## Agency workers
Set `is_agency` on anyone who should only be called in as a last resort. The store's own staff will
go over their contracts, or their share of unpopular shifts, before that happens. Agency workers
still fill what would otherwise be left open, in as few hours as the search can find, whatever their
contracts say. In other ways they're treated like anyone else.

A revision doesn't drop more published assignments to save agency hours, so it may use an agency
worker where a fresh build wouldn't. To offer a worker's published shift to your own staff, leave it
out of `published`. It then can't be listed in `dropped`, so tell them yourself if they lose it.

## New starters
A fair share of unpopular shifts is the same points for everyone, whatever their contract. So a new
starter, who has no history, gets more of them until they've caught up. To start someone level, put
one old shift in their history that carries the store's average total of points. Date it well before
this week, since they need their rest after it too.

## How long it takes
With ordinary shifts, a store of 50 people takes about 0.2 s, one of 500 about 7 s, and one of 1,000
about 35 s. With 500 people and 2,000 gaps it takes 10 to 20 s and 600 MB. Other shifts can take far
longer, and a call has no time limit: 500 people on 98 one-hour shifts for 175 each, with no rest
required, took 168 s.

A revision is usually much quicker than a fresh build. Agency workers add no time if the store's own
staff fill a fresh roster, and otherwise a call can take two or three times as long.

## What's proved
These hold for every request whose numbers, spans and text are valid. The claims are on `build` in
[roster.stet](roster.stet).

- Nobody is scheduled while unavailable, without a required skill, beyond their maximum hours, or
  without their rest, including rest from the shifts in their history.
- Every fixed assignment is kept, and a closed shift has exactly its fixed and published people. No
  shift has more people than it needs, or anyone twice.
- None of these single changes could be made to the finished roster without breaking those rules:
  - Nobody could be added to a shift, or move to an empty one from one that has someone else on it.
  - No dropped assignment could be put back, even in place of someone who's neither fixed nor
    published there.
  - None of the store's own staff could take an agency worker's place, unless it was published for
    the worker and not for them.
- If handing one published assignment to a colleague would keep every rule and leave no gap, a
  revision leaves no gap and drops one at most.
- The hours, the gaps and the lists of changes are true and complete, and every list is in order.
- A gap gives each person at least one obstacle. It gives all of their real ones and no others, or
  just says that they're already on the shift. A dropped assignment has all of its obstacles too,
  and if it has none, its shift is full of fixed or published people.
- Every call ends, with a roster or a refusal. `BadFixedAssignment` is thrown exactly when a fixed
  assignment names no such shift or person, or breaks a rule. Failing that, `BadPublishedAssignment`
  is thrown exactly when a published one names no such shift or person, or breaks a rule on a closed
  shift. A refusal blames the first such assignment, and its fault is true.
- There's no internal error, apart from an overflow that would take billions of shifts or
  assignments, and would throw `std::runtime_error`.

The proofs take Stet's own libraries as given, and don't limit a call's time or memory. Running out
of memory throws `std::bad_alloc`.

## What's only tested
- How good a roster is, and so how few gaps, drops and agency hours it has, is only tested. Tiny
  stores get the best cover there is, and the very best roster 99 times in 100. In stores of 30 that
  have a perfect roster, 99% of places are filled with no hour to spare, 99.5% of contracted hours
  are worked, and 98% of people are within a point of their share of unpopular shifts.
- Tests show that open places are spread over the shifts whatever their points, that a shift which
  can't be filled leaves the others much as they were, and that unused shifts change nothing.
- Tests show that a published roster with no gap or broken rule comes back as it is, and that a sick
  day moves few people.
- Tests show that marking agency workers costs no cover. They also show that a store which gets no
  gap without its agency workers gets no gap and no agency hours with them, if nothing is published
  and nothing is fixed for them.
- The English of the explanations is read back and checked on hundreds of random stores.
- The C++ layer is only tested. It checks every number, span and text on each call, and throws
  `std::invalid_argument` for a bad one.

`stet prove` checks the proofs, and `stet test --scripts` runs the tests, which include stores of
500. `slow/revisions.sh` tries stores of 1,000. To change the search, start at the top of
[src/search.stet](src/search.stet).
