# Notes

## Open questions about the spec
- **Which shifts are left open when there aren't enough staff?** It fills as many places as it can,
  so long shifts are left open before short ones. Unpopularity has no say, and gaps aren't spread
  out, so one shift can have nobody while another has all three of its people. It could instead get
  one person onto every shift first, or cover the unpopular ones first.
- **What if a fixed assignment breaks a rule?** It can't both stay and obey the rule, so the whole
  request is refused, with the assignment and the reasons. That includes a missing skill, so a
  manager can't fix a trainee on a shift that they aren't yet qualified for.
- **What is the required rest?** Each person has a least number of minutes between any two of their
  shifts. There's no weekly day off, no exception for split shifts, and no unpaid break.
- **Are contracted hours a rule?** They're a target. Only the maximum is a rule.
- **What's a fair share of unpopular shifts?** The same number of points for everyone, over the
  history and this week together, whatever their contract. So a new starter, who has no history,
  gets more of them until they've caught up.

## Rules that must always hold
1. Nobody is scheduled while they're unavailable, or for a shift that they lack a skill for.
2. Nobody is scheduled beyond their maximum hours.
3. Nobody goes without their required rest, even between last week's shifts and this week's.
4. Fixed assignments never move.
5. No shift gets more people than it needs, or the same person twice.
6. A shift is left open only if nobody could be added to it without breaking a rule.
7. Every gap is reported, with what ruled each person out, and the reported hours are the real ones.
8. A refusal blames the first fixed assignment that breaks a rule, and its reason is true.
9. Every valid request gets an answer: a roster, or a refusal of a fixed assignment.

## Other rules
- A shift's whole length counts toward the hours of the request that it's in, even if it runs past
  the end of the week. The library has no calendar, so the week is whatever shifts it's sent.
- Someone with no availability is never scheduled.
- Skills match only if they're spelled exactly alike, including their case.
- If a contract is above the person's maximum, the maximum wins, and the rest shows as hours under
  contract.
- Every shift in a history counts in full, whenever it was, so the caller decides what's recent.
- A shift in a history never counts toward the maximum, even if it's in this week. To plan the rest
  of a week again, the caller sends the shifts that were already worked as fixed ones.
- A fixed assignment that's listed twice is refused, as it may have been meant for a second person.
  The reason given is that they're already on the shift, even if it's also full.
- Times, contracts, maximums, rests and unpopularity can't be beyond 2,147,483,647, and only times
  can be negative.
