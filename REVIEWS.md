# Reviews

## 2027-01-08, at e968090
One bug found, which is about speed. All of this was tried from C, on the release build.

### Bug: two acres take minutes when crops keep and earlier years were sown in short rows
**Input.** The 24 crops and three functions of hosts/c/catalog.c, with 200 beds of 100 feet, 52
weeks, a `this_week` of 0, a `min_feet` of 5 and a beam of 16.
- In each of the last two years, every bed was full of 5-foot rows. Row `i` of bed `b`, `y` years
  ago, grew crop `(b + 7*i + 12*y) % 24`. It was sown in week `first_sowing - 52*y`, and took the
  table's `weeks_to_harvest` and `harvest_weeks`.
- Each crop is worth its `cents_per_ounce`. It's wanted at `260 * ounces_per_foot` a week, from week
  `first_sowing + weeks_to_harvest + 1` to week `last_sowing + weeks_to_harvest + harvest_weeks - 1`.
- Cabbage, carrot, beet, onion, potato and squash are wanted to week 51 instead, and keep 26 weeks.
  The other 18 keep 2 weeks. There's no opening store.

**Right answer.** A plan in seconds. These are SPEC.md's two acres, and no row is shorter than the
grower's own `min_feet`. With six crops that keep, README.md gives 2 to 6 s for crowded ground and
three years of history, and the ticket on stores (0ffaafa) asks for "a few seconds". README.md warns
of short beds and long seasons, but not of short rows.

**What it did.** It took 132 s, and 80 s with just the six crops keeping. Each plan below meets 77 to
86% of the demand's value, and only the old rows' length and the keeping times differ:

| Old rows | Nothing keeps | Six crops keep | The other 18 also keep 2 weeks |
|-|-|-|-|
| 100 feet | 1.1 s | 2.9 s | 5.3 s |
| 10 feet | 5.4 s | 19 s | 34 s |
| 5 feet | 24 s | 80 s | 132 s |

A like farm with random old crops and a `min_feet` of 3 took 69 s with rows of 5 to 15 feet, and
195 s with rows of 2 to 7 feet. The latter still took 30 s at a beam of 1.

One crop is enough to show it, on the same beds and settings. It can be sown in weeks 14 to 34, takes
3 weeks, gives 16 a foot for 5 weeks, and stays off its ground for 104 weeks after it's cleared. In
week −30 it was sown on the 5 feet from foot 18, 38, 58 and 78 of every bed. Weeks 17 to 45 each want
48,000. That takes 40 s if it keeps 4 weeks, and 2.7 s if it keeps 0.

### What else was tried
- 3,000 small gardens were each compared with 15 related requests. The plantings were the same with
  `planted` and the lots shuffled, with an empty lot added, and with values or units scaled up. A
  plan that was passed back gained nothing. A season cut in two, with the closing store carried over,
  gave the same records. Adding a bed never lost value, and dropping the stores never gained any.
- 130 random farms of two acres, with soil that differs by bed, uneven harvests and 1 to 24 crops,
  took 17 s at most. So did each of 15 years in a row, on four farms that kept their own plans as
  history. Three years as one season, with stores, took 33 s, and four beds at a beam of 1,000, 47 s.
- The C interface coped with a request in read-only memory, shared lists, dirty padding, a plan's own
  lists passed back, floating-point traps, a 128 KB stack, and each allocation failing in turn.
  valgrind found no leak or bad access in a small plan.

### Known gaps that could hurt, for the owner to decide
Both come under README.md's "may not be the best possible". The last review's five still stand.

1. **A large demand goes to long beds ahead of better ones.** There are 50 beds of 50 feet that give 1
   a foot, and 50 of 20 feet that give 2. One crop can be sown in week 0, and 2,000 are wanted in week
   2, when it's picked. The good beds would meet that with 1,000 feet. The plan sows 1,900 feet, and
   leaves 45 good beds bare. With five beds of each kind and a demand of 200, it gets it right.
2. **Planning again in midseason can make things worse.** When just what had been sown was passed
   back, as README.md says to, 22 of the 3,000 gardens lost more than their first plan had, by up to
   3% of the demand's value. Passing the rest of the first plan as bookings avoids that. A wider beam
   (44 gardens), a longer keeping time (27) or the demands in reverse order (50) could also lose more,
   by up to 7%.

## 2027-01-08, at fbe93a7
No bug found. All of this was tried from C, on the release build.

- 19,890 random small gardens, with stores, bookings, bans and midseason starts, were audited a foot
  and a lot at a time. Ground, rotation, rows, calendar, maps, store records and shortfalls were
  right. A store never lost value, and a repeated request got the same plan.
- 20,000 requests and answers with numbers at or past their limits were planned or refused, with no
  abort. So were empty lists as null pointers, eight threads at once, and a call from a callback.
- Of 11,390 small gardens whose demand was known to fit, 7 were left short, by 8% at most.
- README.md's example and demo print what it shows. 2,000 crowded beds took 52 s, as it says.
- 739 random farms of 200 beds took 15 s at most. The slowest other farms of two acres, at a beam of
  16, were 240 crops (35 s), 800 short beds with stores (30 s), 120 crops with stores (19 s), one
  bed of 20,000 feet (17 s), and sowing all year with stores (16 s).

### Known gaps that could hurt, for the owner to decide
Each is as NOTES.md or README.md says. Unless it says otherwise, a case has one bed of 30 feet, and
a `min_feet` of 5.

1. **A booking that breaks the rotation gets no warning, and can idle its ground.** With the crops
   in hosts/c/catalog.c, tomatoes are booked for the whole bed in week 22, and weeks 16 to 20 each
   want 120 of lettuce. Nothing is short. Add that tomatoes were sown there in week −30, and the plan
   still lists the booking, sows no lettuce, and is short in all five weeks. Nothing says why.
   Should the plan flag such a booking?
2. **Answers that change can hide a shortfall.** A week wants 100, and `yield_per_foot` gives 9 to
   11 at random, as a caller might to allow for the weather. Of 1,000 calls, 21 aborted, and 136
   reported no shortfall though their calendars picked under 100. One had 90 in its calendar and 110
   in its store record. The caller is at fault, but should a plan that disagrees with itself abort?
3. **A row that's partly booked is still in pieces** (NOTES.md's open question). Feet 0 to 10 and 10
   to 20 are booked for one crop in week 0, and demand takes the other 10. The calendar has three
   sowings, three pickings and three clearings for what the grower sees as one row.
4. **A booked row is never lengthened.** Feet 0 to 26 are booked for week 0, at 1 a foot, and 30 are
   wanted. The plan leaves the last 4 feet bare, and is 4 short, though the row isn't sown yet.
5. **A crop that has to follow a cover crop goes short unless the cover is booked.** With an empty
   bed and time for both, nothing is sown, and all of its demand is short.

A planting still keeps surplus feet that a short week could use: the garden in tests/slivers.tests,
cut to 7 weeks, is 17 short where 12 is possible. The owner has already settled that.
