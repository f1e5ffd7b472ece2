# Reviews

## 2027-01-08, at fbe93a7
No bug found. All of this was tried from C, on the release build.

- 19,890 random small gardens, with stores, bookings, bans and midseason starts, were audited a foot
  and a lot at a time. Ground, rotation, rows, calendar, maps, store records and shortfalls were
  right. A store never lost value, and a repeated request got the same plan.
- 20,000 requests and answers with numbers at or past their limits were planned or refused, with no
  abort. So were empty lists as null pointers, eight threads at once, and a call from a callback.
- Of 11,390 small gardens whose demand was known to fit, 7 were left short, by 8% at most.
- README.md's example and demo print what it shows. 2,000 crowded beds took 52 s, as it says.
- 739 random farms of 200 beds took 15 s at most. The slowest other farms of two acres, at a beam of
  16, were 240 crops (35 s), 800 short beds with stores (30 s), 120 crops with stores (19 s), one
  bed of 20,000 feet (17 s), and sowing all year with stores (16 s).

### Known gaps that could hurt, for the owner to decide
Each is as NOTES.md or README.md says. Unless it says otherwise, a case has one bed of 30 feet, and
a `min_feet` of 5.

1. **A booking that breaks the rotation gets no warning, and can idle its ground.** With the crops
   in hosts/c/catalog.c, tomatoes are booked for the whole bed in week 22, and weeks 16 to 20 each
   want 120 of lettuce. Nothing is short. Add that tomatoes were sown there in week −30, and the plan
   still lists the booking, sows no lettuce, and is short in all five weeks. Nothing says why.
   Should the plan flag such a booking?
2. **Answers that change can hide a shortfall.** A week wants 100, and `yield_per_foot` gives 9 to
   11 at random, as a caller might to allow for the weather. Of 1,000 calls, 21 aborted, and 136
   reported no shortfall though their calendars picked under 100. One had 90 in its calendar and 110
   in its store record. The caller is at fault, but should a plan that disagrees with itself abort?
3. **A row that's partly booked is still in pieces** (NOTES.md's open question). Feet 0 to 10 and 10
   to 20 are booked for one crop in week 0, and demand takes the other 10. The calendar has three
   sowings, three pickings and three clearings for what the grower sees as one row.
4. **A booked row is never lengthened.** Feet 0 to 26 are booked for week 0, at 1 a foot, and 30 are
   wanted. The plan leaves the last 4 feet bare, and is 4 short, though the row isn't sown yet.
5. **A crop that has to follow a cover crop goes short unless the cover is booked.** With an empty
   bed and time for both, nothing is sown, and all of its demand is short.

A planting still keeps surplus feet that a short week could use: the garden in tests/slivers.tests,
cut to 7 weeks, is 17 short where 12 is possible. The owner has already settled that.
