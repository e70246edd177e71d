# Weekly Shift Roster

A library for C++ programs that fills a week's shifts from the staff's skills, availability and
contracted hours. It returns the assignments and each person's hours, and explains every gap by
naming what ruled each person out. It can also revise a published roster, and say who has to be
told. It keeps no state, so storing and publishing are up to you.

```cpp
#include <iostream>

#include "roster.hpp"

using namespace std::chrono_literals;

int main() {
  roster::Request week;
  // Name, time (from the start of Monday), skills, people needed and unpopularity.
  week.shifts = {{"Mon close", {14h, 22h}, {"keys"}, 1, 2}, {"Tue open", {30h, 38h}, {"keys"}}};
  // Name, skills, availability, contracted hours, maximum hours and rest.
  week.staff = {{"Ann", {"keys"}, {{0h, 168h}}, 16h, 40h, 11h},
                {"Bo", {}, {{0h, 24h}}, 8h, 20h, 11h}};
  week.fixed = {{0, 0}};  // Shift 0 goes to person 0.

  roster::Roster result = roster::build(week);
  for (auto [shift, person] : result.assignments) {
    std::cout << week.shifts[shift].name << ": " << week.staff[person].name << "\n";
  }
  for (const roster::Gap &gap : result.gaps) {
    std::cout << week.shifts[gap.shift].name << " has a gap:\n";
    for (const auto &exclusion : gap.exclusions) std::cout << "  " << exclusion.explanation << "\n";
  }
}
```
```text
Mon close: Ann
Tue open has a gap:
  Ann would get 8h of the required 11h rest after "Mon close"
  Bo lacks the skill "keys"; is unavailable for some or all of it
```

[roster.hpp](hosts/cpp/roster.hpp) describes every field and exception.
[demo.cpp](hosts/cpp/demo.cpp) is a whole week, with last week's history.

## Revising a published roster
Send the whole week again, as things now stand, with the assignments that you published. Add a
cutoff to close the shifts that start before it. Say that Bo calls on Tuesday evening, and will be
sick on Wednesday:

```cpp
week.published = result.assignments;  // By position in this request's shifts and staff.
week.staff[bo].availability = {{0h, 48h}, {72h, 120h}};
week.cutoff = 43h;  // Tuesday at 19:00.
roster::Roster revised = roster::build(week);
```

`revised.dropped` and `revised.added` say who has to be told.
[sick_day.cpp](hosts/cpp/sick_day.cpp) is the whole example. Only Ann can take over Bo's keys, so it
prints:
```text
Tell Bo they're off Wed office: Bo is unavailable for some or all of it
Tell Ann they're off Wed till: Ann is working "Wed office", which overlaps it
Tell Ann they're on Wed office
Tell Cy they're on Wed till
```

Whatever changed, if handing one published assignment to a colleague would keep every rule and leave
no gap, at most one is dropped.

A closed shift keeps its fixed and published people, and gets nobody else. On any other shift, a
published assignment that now breaks a rule is dropped. On a closed one it throws
`BadPublishedAssignment`, and so does one anywhere that names no such shift or person. So leave
someone available for the shifts that they've already worked. If they missed a closed shift, leave
that assignment out of `published`, and send whoever stood in as fixed.

## Agency workers
Mark anyone who should only be called in as a last resort. Everyone else is one of the store's own
staff.

```cpp
week.staff[zed].is_agency = true;
```

An agency worker doesn't get a shift that one of the store's own staff could simply take in their
place, even if that takes the person over their contract, or their share of unpopular shifts. Cover
still comes first, so agency workers fill what would otherwise be left open. The search then gives
them as few hours in all as it can, whatever their contracts say. In other ways they're like anyone
else: the same rules apply, their hours are reported, and a gap says what ruled them out.

Listing agency workers costs nothing if the store gets no gap without them. It then gets no gap and
no agency hours with them, so long as nothing is published and nothing is fixed for them.

An agency worker keeps a shift that's fixed for them. A revision doesn't drop more published
assignments, theirs or anyone else's, to save agency hours. So it may call in an agency worker where
a fresh build wouldn't. If a shift now needs fewer people than were published, an agency worker goes
before any of the store's own staff who's still free for it, or who would be if another of its own
simply took their new work. To offer an agency worker's shift to the store's own staff, leave that
assignment out of `published`. It then can't be listed in `dropped`, so tell the worker yourself if
they lose it.

## Building
This builds and runs the demo. For your own program, put its source in place of demo.cpp.

```sh
stet release roster.stet --lib c -o out
(cd out && cc -O2 -c roster_rt.c roster_try.c)
c++ -std=c++17 -O2 -iquote out -iquote hosts/cpp hosts/cpp/demo.cpp hosts/cpp/roster.cpp \
  out/roster_rt.o out/roster_try.o out/libroster.a -pthread -o out/demo
out/demo
```

## How it chooses
It fills the hardest shifts first, and then improves the roster by swaps and chains of swaps. Among
rosters that keep the rules, it prefers these, in order:
1. Fewer empty shifts, even if more places are then open in all. A shift is empty if it needs
   someone and has nobody.
2. Fewer open places.
3. Fewer published assignments dropped.
4. Fewer open hours.
5. Fewer agency hours in all.
6. Fewer contracted hours left unworked.
7. Open places spread over the shifts in proportion to what each needs. [NOTES.md](NOTES.md) has
   the exact measure.
8. Unpopular shifts shared more evenly, counting each person's history.
9. Any extra or missing hours shared more evenly.

The last two only compare rosters that cover the same amount of unpopular work. So unpopularity
decides who works a shift, and the search doesn't leave one open to make the sharing look better.

A revision starts from what was published, so nobody loses a shift just to meet contracts or share
things more evenly. But cover comes first. In a store with no hour to spare, filling one gap may
move many people. And if the published roster had gaps, a revision may find a way to fill one, even
though nothing has changed. Fix any assignment that mustn't move.

A fair share is the same points for everyone, whatever their contract. So a new starter, who has no
history, gets more unpopular shifts until they've caught up. In an 18-person store with three weeks
of history, one got 7 to 9 points where they'd otherwise have had 3 or 4. To start someone level,
put one old shift in their history that carries the store's average total of points. With that, the
same starter got 2 or 3. Date it well before this week, since they need their rest after it too.

You can send a whole template, with 0 people for the shifts that you aren't using. If nobody is
fixed or published on such a shift, it makes no difference to who works what, wherever it's listed.

The search may miss the best roster, so a gap doesn't mean that no roster could fill it. The same
request always gives the same roster. A store of 50 people takes about 0.2 s, one of 500 about 7 s,
and one of 1,000 about 35 s. With 500 people and 2,000 gaps it takes 10 to 20 s, and 600 MB for the
million explanations. A revision is usually much quicker than a fresh build, and takes about as long
if gaps remain or little was published. Agency workers add no time if the store's own staff fill a
fresh roster. Otherwise a call takes about twice as long, since it builds a roster and then saves
agency hours. It can take three times as long if the store's own staff nearly suffice, and the
agency workers can't fill their gaps, since it then builds a second roster with nobody marked.

## What's proved
These hold for every request whose numbers, spans and text are valid. The claims are on `build` in
[roster.stet](roster.stet), in the terms of [src/promises.stet](src/promises.stet).

Every roster keeps these rules:
- Nobody is scheduled while unavailable, or without a required skill.
- Nobody goes beyond their maximum hours. Shifts in their history don't count toward it.
- Everyone gets their required rest, including rest from the shifts in their history.
- Every fixed assignment is kept. No shift has more people than it needs, or anyone twice.
- A closed shift has exactly its fixed and published people.

None of these changes could be made to the finished roster without breaking one of the rules:
- Adding someone to a shift.
- Moving someone to an empty shift, from one that has someone else on it.
- Putting back a published assignment that was dropped, either in an open place or in place of
  someone who's neither fixed nor published on that shift.
- Giving an agency worker's shift to one of the store's own staff. The exception is a shift that was
  published for the agency worker, and not for that person.

That covers one change at a time, with everyone's other shifts left as they are. So a shift that the
search has just given someone can be what keeps them out of a gap, off their published shift, or
from taking an agency worker's place.

A revision leaves no gap and drops at most one assignment, if the fixed and published ones would
keep every rule and leave no gap once one was handed to a colleague. That one can't be fixed or on a
closed shift. Apart from this, it isn't proved that a gap, a drop or an agency worker's shift was
unavoidable. How few there are is only tested.

What's reported is true of the finished roster:
- Each shift that's short of people has one gap, with its number of open places. No other has a gap.
- A gap gives at least one obstacle for each person. Each obstacle is real and none is left out,
  except that someone who's already on the shift gets only that one.
- The added and dropped lists are exactly the changes from what was published. A dropped assignment
  has all of its real obstacles. If it has none, its shift is full of fixed or published people.
- Each person's scheduled hours are the total of their shifts, and their hours under or over
  contract are the difference from it.
- The assignments and both lists of changes are in order of shift and then of person, and the gaps
  in order of shift.

Every call ends, with a roster or one of two refusals:
- `BadFixedAssignment` is thrown exactly when a fixed assignment names a shift or a person that
  doesn't exist, or breaks a rule, given the fixed ones before it.
- Failing that, `BadPublishedAssignment` is thrown exactly when a published assignment names a shift
  or a person that doesn't exist, or is on a closed shift and breaks a rule. It's judged with the
  fixed ones, and the earlier published ones on closed shifts.
- A refusal blames the first such assignment, and its fault is true. If it gives obstacles, they're
  all real, and none is left out.

The proofs stop here:
- They rule out internal errors, such as a bad index, apart from an overflow in the sums that guide
  the search. That would take billions of shifts or assignments, counting the history, and would
  throw `std::runtime_error`.
- They don't limit a call's time or memory. Running out of memory throws `std::bad_alloc`.
- They cover obstacles, reasons and faults, but not the English that goes with them.
- They don't show that the search follows the order in "How it chooses", or finds a good roster.
  Meeting contracts and sharing unpopular shifts are only tested.
- They take Stet's own libraries as given, and don't reach the C++ layer.

## What's only tested
- How good the roster is. In tiny stores no single swap improves it, and it has the fewest empty
  shifts, and then open places, that trying every roster can find. Larger stores are built around a
  hidden roster that's perfect, and these figures are over several such stores:
  - With 30 people and no hour to spare, 99% of the places are filled.
  - With 30 people and every shift's need doubled, no shift is empty.
  - With 30 or 100 people, 99.5% of contracted hours are worked, and nobody is more than 2 h short.
  - In the same stores, 75% of people get exactly their share of unpopular shifts, 98% are within
    one point of it, and everyone is within three.
- How little a revision changes.
  - A published roster that keeps the rules and has no gap comes back as it is, whatever its order.
  - Tiny revisions have the best cover there is, and drop as little as that allows.
  - With 18 people and only 2 h each to spare, a sick day usually takes a chain of moves. Cover is
    as good as a fresh build's, and on average at most three other assignments are dropped. A fresh
    build changes over ten times as many.
- How few agency hours there are, and that they're never saved at the cost of cover.
  - Tiny stores and revisions with agency workers get the best roster there is, 99 times in 100.
  - Stores of 18 whose own staff can fill every place, with 2 h each to spare, call in nobody. Nor
    do stores of 200 and, by `slow/revisions.sh`, of 1,000, that have enough staff of their own.
  - A store that gets no gap without its agency workers gets no gap and no agency hours with them,
    if nothing is published, and nothing is fixed for them. That's tried on tiny stores, and on
    stores of 18 with no hour to spare.
  - None of the store's own staff loses a published place to an agency worker, to work a new shift
    that another of its own could simply take. Nor is an agency worker called in if one drop would
    do without.
  - In short-staffed stores, marking people never makes a roster worse by the first four things
    that the search prefers.
- That a shift which can't be filled leaves the others alone. In stores of 18 with no hour to spare,
  gaps elsewhere are at most a quarter more common with one, over five reasons why it can't be.
- That shifts which need nobody make no difference, in tiny stores and in stores of 18.
- That open places are spread. In a shop with 14 shifts for three people, and a staff of up to 11,
  the shifts are within one person of each other.
- That gaps aren't steered toward unpopular shifts, or away from them. In short-staffed stores of
  20 or 25 people, they're as unpopular as when the search is given no points, to within 20%.
- A store of 500 people, through the C++ layer. Every contract is met, and everyone's points are
  within three of each other. When there are enough staff, 96% of them are within one. With
  5,000 places on 2,000 shifts, and staff for just over half of them, no shift is empty.
- That a revision takes no longer than about a fresh build, in a store of 500 and, by
  `slow/revisions.sh`, in stores of 1,000.
- The English of the explanations. On hundreds of random stores, each gap's, drop's and refusal's is
  read back, and has to name just the true obstacles, with the right shifts and amounts.
- The C++ layer, which copies values in and out.

Numbers, spans and text are checked first on every call, and a bad one throws a plain
`std::invalid_argument`. That includes the cutoff, and a fixed or published assignment's position
above 2^56, such as -1. The C++ tests are in [tests.cpp](hosts/cpp/tests.cpp), which `test/hosts.sh`
builds and runs.
