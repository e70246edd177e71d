# Reviews

## 2027-01-07, at 9ac8fb6
One bug. No rule that must always hold was seen to break.

### What was tried
All of it went through the C++ layer, on a release build.
- 20,000 random small requests, with agency workers, revisions, cutoffs and many ties. Each of the
  17,123 rosters was checked by a separate model, and against the best there is on cover, drops,
  agency hours and contracts. All kept the rules, and 80 weren't the best.
- Thousands of stores of 8 to 200 people that were built around a known roster, and revised for a
  sick day or a lower maximum. When a colleague could simply take the one shift that a lower
  maximum cost, nothing else was dropped and no agency worker was called in.
- Stores of up to 1,000 people, in several shapes, for time and memory.
- The limits on numbers, rest and availability to the minute, empty lists, odd and invalid text,
  and 48,000 calls from eight threads. The threads' answers matched, and memory didn't grow.

### Bug: a revision keeps an agency worker for 40 h where it needs none, and drops own staff instead
**Input.** Monday to Friday each have Till, which needs "till", and Deli, which needs "deli". Both
run from 9:00 to 17:00 and have no points. Everyone is available all week, with a maximum of 40 h,
11 h of rest and no history.

| Person | Skills | Contract | Agency |
|-|-|-|-|
| Ann | till, deli | 40 h | no |
| Bo | deli | 0 h | no |
| Zed | till | 0 h | yes |

Ann and Zed are both published on all five Tills. That's the library's own roster when Till needs
two and Deli needs nobody. Now Till and Deli each need one. Nothing is fixed, and there's no cutoff.

**Right answer.** Ann keeps Till, Bo gets Deli, and Zed is dropped. That has no gap, five drops and
no agency hours. The library accepts this roster, and returns it if Bo is fixed on Deli.

**What it did.** Zed keeps all five Tills, Ann is dropped from them and put on Deli, and Bo gets
nothing. That has no gap, five drops and **40 agency hours**. It's what the store gets with Zed not
marked at all. The order of the staff makes no difference, and it happens with Monday alone too.

**Why it's wrong.** The two rosters tie on cover and drops, so agency hours decide, and the ticket
puts them before anyone's contract. Yet raising Bo's contract to 40 h, and nothing else, cuts the
agency hours to 8. Rule 14's exception doesn't excuse it, since someone has to leave each Till, and
Ann is published there too. The claim still holds, because Ann's new shift keeps her from simply
taking Zed's. The ticket lets the search miss the very fewest hours, but this is the most there
could be, in a store of three.

It happens in ordinary stores too. In 347 stores of 18, a place was moved from a shift that had an
agency worker to another shift that day. In 8, the revision used more agency hours than a roster
with the same cover and drops.

### For the owner to decide
README.md or NOTES.md allows each of these, but they could hurt a store.
1. **Agency workers are called in by stores that the library can fill without them.** Take 400
   stores of 18, where everyone's maximum is their contract. With no agency workers listed, 284 got
   no gap. Listing three then gave agency work, of up to 8 h, to 158 of those. With 2 h each to
   spare, it was 2 of 400. Is that within "may miss the very fewest"?
2. **One shift that can't be filled leaves others open.** To 200 such stores of 50, add a shift for
   two that clashes with nothing, and one new person who alone can work it. The stores with a gap
   elsewhere go from 71 to 181. Of 200 stores of 18, they go from 58 to 116.
3. **A revision may move much of the store to fill one place, even when nothing has changed.** Of
   58 such stores of 18 whose roster had a gap, 24 changed when it was sent back as published. The
   worst dropped 21 of its 66 assignments for one place. One sick day dropped up to 19. Should
   there be a limit?
4. **An agency worker keeps a published shift that one of the store's own staff is free for.** This
   is the open question in NOTES.md.
5. **Someone who goes home sick during a closed shift gets the whole revision refused,** if the
   caller ends their availability then. So does lowering a maximum to less than the closed shifts'
   hours. The English says that the shift "can't be fixed", though nothing was fixed.
6. **This week's shifts don't count toward the maximum if they're sent as history.** With 16 h on
   Monday and Tuesday in her history, someone with a maximum of 40 h got 40 h more, with no warning.
7. **A call can take minutes,** where README.md gives 7 s for 500 people and 35 s for 1,000. With
   500 people on 98 one-hour shifts that each need 175, and no rest required, it took 173 s. With
   1,000 people who could each work any of 8,000 shifts, it took 107 s and 1.2 GB.
