# Notes

## Open questions
1. Should a planting give up feet that it doesn't need, if a short week could use them? Today it keeps them, since a needed planting may be longer than demand calls for. Cut the season in tests/slivers.tests to 7 weeks, and the plan sows 7 and 11 feet and is 17 short, where 12 and 6 feet would be 12 short. The alternative is to trim plantings and search again, which takes longer.
2. Should the search try a planting that only nearly meets its week? Today a planting meets the week or fills its opening. So on 8 feet with a `min_feet` of 4, where lettuce gives 4 a foot and two weeks running want 17 and 15, the first week may get none, and its 4 feet go to a much cheaper crop. The alternative is to try more lengths, which slows every plan.
3. Does "a few seconds at most" for two acres include short beds? Today 200 beds of 100 feet take up to 2 s, but 800 of 25 feet take about 6 s. Cutting that would take a narrower beam, or a search that doesn't visit and copy every bed at each step.

## Rules that must always hold
1. No two plantings occupy the same foot of bed in the same week.
2. Every new planting passes the rotation check on every foot that it covers, and so does whatever follows it there.
3. Crops that are already planted never move, and never drop out of the plan.
4. The shortfalls are exactly the weeks when demand is more than the planned harvest, and each is demand minus harvest.
5. Every new planting lies inside its bed, is sown in what's left of the season, and takes as long as the caller said.
6. No new planting is a sliver, shorter than the shortest stretch that the grower finds useful.
7. A week isn't left short while there's still room for a planting that would help it, or room to help it by lengthening a new planting.
8. No new planting is needless. Striking it alone from the plan would make a shortfall appear or grow, or make something that's sown later on its ground fail the rotation check.
9. The calendar has each of the season's sowings, clearings and pickings once, with the right amount, and each week of a map shows just what stands in the bed, on the right feet.
10. A valid request with valid answers gets a plan, and a refusal names a real fault.

## Other rules
- Value decides what goes short. The caller gives each crop a value per unit, and of the plans that the search tries, the one that loses the least value wins. So a cheap crop may get no ground at all.
- A harvest counts only in its own week, and a week with a surplus isn't reported as a negative shortfall. Demand for a stored crop belongs in the week that it's lifted.
- An existing planting that breaks the rotation stays. If it's booked for a later week, nothing new goes ahead of it on the same ground unless it then passes the check there.
- A needed planting may be longer than demand calls for. One that only a later crop needs stays whole, even if that crop follows just one foot of it, and whether that crop is new or booked.
- If either of two plantings could be struck, but not both, the one with more foot-weeks goes.
- Bare slivers are avoided, not forbidden. A planting may be made longer than demand needs to take one in, and one may be left if that meets more demand or wastes less ground.
- If two new plantings could each help a short week with the same leftover sliver, it goes to the one that gains more value. What's already planted or booked is never lengthened.
- A week that needs less than `min_feet` still gets `min_feet`.
- A new planting may hold its ground past the end of the season. It still keeps clear of later bookings, but the calendar, the maps' weeks and the shortfalls stop at the season's end.
- The search only tries a crop for its own demand, and never adds one just for another to follow. So a cover crop has to be booked in `planted`.
- The calendar and the shortfalls cover the whole season, including the weeks before `this_week`.
- The dates of what's already planted come from the request, and its yields from the caller.
- A request whose existing plantings collide is refused, since no plan could keep both rules 1 and 3.
- A caller that changes an answer during a call may have that call aborted, but the call doesn't hang. An answer that the search never asks for is never refused.
- The same request and answers always give the same plan.
