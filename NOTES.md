# Notes

## Rules that must always hold
1. Nobody is scheduled while they're unavailable, or for a shift that they lack a skill for.
2. Nobody is scheduled beyond their maximum hours.
3. Nobody goes without their required rest, even between last week's shifts and this week's.
4. Fixed assignments never move.
5. No shift gets more people than it needs, or the same person twice.
6. A shift is left open only if nobody could be added to it without breaking a rule.
7. Every gap is reported, with what ruled each person out, and the reported hours are the real ones.
8. A refusal blames the first fixed assignment that breaks a rule. If none does, it blames the first
   published one that names no such shift or person, or that's on a closed shift and breaks a rule,
   given the fixed ones and the earlier published ones on closed shifts. Its reason is true.
9. Every valid request gets an answer: a roster, or a refusal of a fixed or published assignment.
10. A shift is empty only if nobody could move to it, without breaking a rule, by giving up one
    shift that isn't fixed for them and that has someone else on it. A shift is empty if it needs at
    least one person and has nobody. A fixed person counts as somebody.
11. A closed shift has exactly its fixed and published people. A shift is closed if it starts before
    the cutoff. In the other rules, changing a closed shift counts as breaking a rule.
12. A published assignment is dropped only if putting it back in the finished roster would break a
    rule, even in place of someone who's neither fixed nor published on that shift.
13. The added and dropped lists are exactly the changes from what was published, and every reason
    is true.
14. An agency worker doesn't get a shift that one of the store's own staff could simply take in
    their place, which means without breaking a rule or changing any other assignment. Rules 4, 11
    and 12 come first. So an agency worker keeps a shift that's fixed for them or closed, and only
    gives up a published one in this way to someone who's published on it too.
15. If handing one published assignment to a colleague would keep every rule and leave no gap, a
    revision leaves no gap, and drops one at most.
16. Say that a request has nothing published, and nothing fixed for an agency worker. If it gets no
    gap with its agency workers left off the staff, it gets no gap and no agency hours with them.

## Other rules
- Among rosters that keep the rules, the search prefers these, in order. No gain in a later one
  makes up for a loss in an earlier one.
  - Fewer empty shifts.
  - Fewer open places.
  - Fewer published assignments dropped.
  - Fewer open hours.
  - Fewer agency hours in all.
  - Fewer contracted hours left unworked, including an agency worker's.
  - Open places spread in proportion to what each shift needs.
  - Unpopular shifts shared more evenly, over the history and this week together.
  - Any extra or missing hours shared more evenly.

  The last two only compare rosters that cover the same amount of unpopular work, so unpopularity
  has no say in which shifts are left open.
- Open places are best spread when the sum over the shifts of (open places)² / (people needed) is
  least. To be exact, a shift's kth open place counts (2k − 1) / (people needed), rounded down to a
  multiple of 1 / 219,060,189,739,591,200. Nothing is rounded for a shift that needs up to 42.
- Marking agency workers never gives a roster that's worse, in the first four of those preferences,
  than the one that the same request gets with nobody marked.
- None of the store's own staff loses a published place to an agency worker, just to do new work
  that another of its own could simply take. New work is what's neither fixed nor published. So if a
  shift now needs fewer people, its agency workers go before any own staff who are free for it.
- Gaps elsewhere are about as rare with a shift that can't be filled as without it.
- Every shift in a history counts in full toward rest and unpopular shifts, whenever it was, so the
  caller decides what's recent. None counts toward the hours or the maximum, even in this week.
- A shift's whole length counts toward the hours of the request that it's in, even if it runs past
  the end of the week. The library has no calendar, so the week is whatever shifts it's sent.
- A contract is only a target. If it's above the person's maximum, the maximum wins, and the rest
  shows as hours under contract.
- Rest is the least time between two of a person's shifts. There's no weekly day off, no exception
  for split shifts, and no unpaid break.
- Someone with no availability is never scheduled.
- Skills match only if they're spelled exactly alike, including their case.
- A published assignment that's repeated, or is also fixed, counts once. The order of the published
  list only matters to a refusal.
- Every assignment that wasn't published is listed as added, even if it's fixed or nothing was
  published.
- A shift that now needs nobody counts as full, as the reason for dropping someone from it.
- A fixed assignment that's listed twice is refused, as it may have been meant for a second person.
  The reason given is that they're already on the shift, even if it's also full.
- Being on a closed shift is no fault, so a refusal never gives that obstacle. A refusal of a
  published assignment has a fixed one's English, word for word, so it too says "fixed".
- Times, the cutoff, contracts, maximums, rests and unpopularity can't be beyond 2,147,483,647, and
  only times and the cutoff can be negative. A position above 2^56, such as -1, is invalid too.
