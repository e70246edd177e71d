# Reviews

## 2027-01-07, at 9ac8fb6
One bug. No rule that must always hold was seen to break.

### What was tried
All of it went through the C++ layer, on a release build.
- 20,000 random small requests, with agency workers, revisions, cutoffs and many ties. Each of the
  17,123 rosters was checked by a separate model, and against the best there is on cover, drops,
  agency hours and contracts. All kept the rules, and 80 weren't the best.
- Thousands of stores of 8 to 200 people that were built around a known roster, and revised for a
  sick day or a lower maximum. When a colleague could simply take the one shift that a lower
  maximum cost, nothing else was dropped and no agency worker was called in.
- Stores of up to 1,000 people, in several shapes, for time and memory.
- The limits on numbers, rest and availability to the minute, empty lists, odd and invalid text,
  and 48,000 calls from eight threads. The threads' answers matched, and memory didn't grow.

### Bug: a revision keeps an agency worker for 40 h where it needs none, and drops own staff instead
**Input.** Monday to Friday each have Till, which needs "till", and Deli, which needs "deli". Both
run from 9:00 to 17:00 and have no points. Everyone is available all week, with a maximum of 40 h,
11 h of rest and no history.

| Person | Skills | Contract | Agency |
|-|-|-|-|
| Ann | till, deli | 40 h | no |
| Bo | deli | 0 h | no |
| Zed | till | 0 h | yes |

Ann and Zed are both published on all five Tills. That's the library's own roster when Till needs
two and Deli needs nobody. Now Till and Deli each need one. Nothing is fixed, and there's no cutoff.

**Right answer.** Ann keeps Till, Bo gets Deli, and Zed is dropped. That has no gap, five drops and
no agency hours. The library accepts this roster, and returns it if Bo is fixed on Deli.

**What it did.** Zed keeps all five Tills, Ann is dropped from them and put on Deli, and Bo gets
nothing. That has no gap, five drops and **40 agency hours**. It's what the store gets with Zed not
marked at all. The order of the staff makes no difference, and it happens with Monday alone too.

**Why it's wrong.** The two rosters tie on cover and drops, so agency hours decide, and the ticket
puts them before anyone's contract. Yet raising Bo's contract to 40 h, and nothing else, cuts the
agency hours to 8. Rule 14's exception doesn't excuse it, since someone has to leave each Till, and
Ann is published there too. The claim still holds, because Ann's new shift keeps her from simply
taking Zed's. The ticket lets the search miss the very fewest hours, but this is the most there
could be, in a store of three.

It happens in ordinary stores too. In 347 stores of 18, a place was moved from a shift that had an
agency worker to another shift that day. In 8, the revision used more agency hours than a roster
with the same cover and drops.

### For the owner to decide
README.md or NOTES.md allows each of these, but they could hurt a store.
1. **Agency workers are called in by stores that the library can fill without them.** Take 400
   stores of 18, where everyone's maximum is their contract. With no agency workers listed, 284 got
   no gap. Listing three then gave agency work, of up to 8 h, to 158 of those. With 2 h each to
   spare, it was 2 of 400. Is that within "may miss the very fewest"?
2. **One shift that can't be filled leaves others open.** To 200 such stores of 50, add a shift for
   two that clashes with nothing, and one new person who alone can work it. The stores with a gap
   elsewhere go from 71 to 181. Of 200 stores of 18, they go from 58 to 116.
3. **A revision may move much of the store to fill one place, even when nothing has changed.** Of
   58 such stores of 18 whose roster had a gap, 24 changed when it was sent back as published. The
   worst dropped 21 of its 66 assignments for one place. One sick day dropped up to 19. Should
   there be a limit?
4. **An agency worker keeps a published shift that one of the store's own staff is free for.** This
   is the open question in NOTES.md.
5. **Someone who goes home sick during a closed shift gets the whole revision refused,** if the
   caller ends their availability then. So does lowering a maximum to less than the closed shifts'
   hours. The English says that the shift "can't be fixed", though nothing was fixed.
6. **This week's shifts don't count toward the maximum if they're sent as history.** With 16 h on
   Monday and Tuesday in her history, someone with a maximum of 40 h got 40 h more, with no warning.
7. **A call can take minutes,** where README.md gives 7 s for 500 people and 35 s for 1,000. With
   500 people on 98 one-hour shifts that each need 175, and no rest required, it took 173 s. With
   1,000 people who could each work any of 8,000 shifts, it took 107 s and 1.2 GB.

## 2027-01-07, at 30e2c88
A second review of the same code, where the first didn't look. One new bug. The first review's bug
is still open.

### What was tried
All of it went through the C++ layer, on a release that was built as README.md says.
- 2,000 requests with nobody marked, against the library from before agency workers (682d8b6). The
  rosters and the English were the same, and so was the time.
- About 26,000 revisions that lose one assignment which a colleague could simply take. The causes
  were more rest, a new skill, a moved or longer shift, new history, a new fixed assignment, and a
  lower maximum in stores where only one to three people have hours to spare.
- Stores built around a known roster that work nights, 12-hour shifts or a few standard shifts, and
  stores that are short on just some shifts, or list shifts that need nobody.
- Closed shifts sent as published and as fixed, which gave rosters that were as good. Points didn't
  steer the gaps, in revisions or with agency workers.
- The time of a revision, for up to 1,000 people on a few large shifts. At worst it was a third more
  than a fresh build's.
- Running out of memory and calling again, 20,000 short-lived threads, 320,000 refusals from eight
  threads, a 64 KB stack, a fork, calls before and after `main`, and linking as a shared library.
  All of those worked, and the threads and refusals didn't make memory grow.

### Bug: a revision drops other people's shifts, though a colleague could simply take the one that's lost
**Input.** There are seven shifts, listed in order of time. Each needs one person and no skill, and
has no points. The staff are in the order below. All are the store's own, and are available all
week, with 11 h of rest and no history. Nothing is fixed, and there's no cutoff.

| Person | Contract | Maximum | Published |
|-|-|-|-|
| Ann | 8 h | 8 h | Fri 10-14, Sun 17-21 |
| Bo | 8 h | 16 h | Wed 14-22 |
| Cy | 0 h | 0 h | nothing |
| Di | 18 h | 18 h | Tue 6-14, Wed 9-15, Thu 9-15, Sat 9-15 |

Di's contract and maximum were 26 h, and with those the published roster comes back as it is.

**Right answer.** Bo takes Tuesday from Di, and nothing else changes. That has no gap and one drop.
The library returns it if Bo is fixed on Tuesday.

**What it did.** It dropped **five of the seven** assignments, including all of Ann's and Bo's. Ann
gets Wed 14-22. Bo gets Thursday, Saturday and Sunday. Di keeps Tuesday and Wed 9-15, and gets
Friday. There's no gap, and everyone works the same hours as in the right answer, so the four extra
drops gain nothing. Ann is told that she "would be 4h over the maximum of 8h", though her own shifts
fitted it.

**Why it's wrong.** The ticket on revisions (1996971) lets the search miss the best roster, "but
when a full roster loses one assignment that a colleague can simply take, it should drop nothing
else". README.md says the same of a lowered maximum: "Whenever a colleague can simply take the one
shift, nothing else is dropped". No claim is broken, since each person's new shifts keep them from
being put back.

This input has to be copied exactly, since 22 of the 24 orders of the staff get the right answer.
But it happens in ordinary stores too, and more often in larger ones. These had shifts at 6-14,
9-15, 10-14, 14-22 and 17-21 each day, and no skills. Everyone's maximum was their contract, except
for one to three people with 4 or 8 h to spare. The library's own roster was published, and one
person's maximum was lowered by 2 to 8 h. Only cases where one drop would do are counted.

| People | Revisions | Dropped more than one | Most dropped |
|-|-|-|-|
| 6 | 3,266 | 4 | 3 |
| 18 | 2,355 | 14 | 5 |
| 50 | 888 | 16 | 3 |
| 150 | 174 | 10 | 5 |

It also happened once when a shift was made 2 h longer, and once when someone was fixed on an extra
shift.

### For the owner to decide
README.md lets the search miss the best roster, but these could hurt a store. The numbers go on from
the first review's.

8. **A small store that's short of staff can get an empty shift that it needn't have.** Take stores
   that can be filled, with 2 h each to spare, and raise a quarter of the shifts' needs by three.
   The old roster still puts someone on every shift. Yet a fresh build left a shift empty in 27 of
   1,000 stores of 6, in 49 of 1,000 stores of 10, and in 13 of 1,000 stores of 18. Avoiding that is
   the search's first aim. Is it good enough?
9. **Listing shifts that need nobody makes the roster worse.** A caller might send a whole template,
   with 0 for the shifts that it isn't using. Of 400 stores of 18, with about 60 real shifts and no
   hour to spare, 116 had a gap. With 100 unused shifts listed too, 192 had one, and with 840, 313
   did. README.md doesn't tell callers to leave them out.
