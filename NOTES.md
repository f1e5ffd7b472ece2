# Notes

## Open questions
None.

## Rules that must always hold
1. No two plantings occupy the same foot of bed in the same week.
2. Every new planting passes the rotation check on every foot that it covers, and so does whatever follows it there.
3. Crops that are already planted never move, and never drop out of the plan.
4. The shortfalls are exactly the weeks when demand is more than all that's on hand, fresh or stored, and each is demand minus what's used. No week is short while any of the crop is on hand.
5. Every new planting lies inside its bed, is sown in what's left of the season, and takes as long as the caller said.
6. No new planting is a sliver, shorter than the shortest stretch that the grower finds useful.
7. A week isn't left short while there's still room to add a planting, or lengthen a new one, that would make it less short, whether directly or by sparing other stock.
8. No new planting is needless. Striking it alone from the plan would make a shortfall appear or grow, store included, or make something that's sown later on its ground fail the rotation check.
9. The calendar has each of the season's sowings, clearings and pickings once, with the right amount, and each week of a map shows just what stands in the bed, on the right feet.
10. A valid request with valid answers gets a plan, and a refusal names a real fault.
11. Nothing is used before it's picked, after its last good week, or twice. A picking's last good week is its own week plus the weeks that its crop keeps.
12. The store balances every week: what was on hand plus what's picked equals what's used, spoiled and left.
13. The plan never cuts an unbroken row of one sowing into several plantings. New stretches of one crop that are sown in the same week, and touch in one bed, are one planting, whatever grew there before.
14. Joining changes nothing about what grows on any foot in any week, or how much is picked.
15. Every booking that fails the rotation check is listed, once, and nothing else is. A booking is anything in `planted` that's sown in `this_week` or later, even beyond the season. It fails if the check says no on any one of its feet, given all that the plan sows earlier there.
16. A plan's calendar, store records and shortfalls never disagree, even if the caller's answers change. A crop's pickings in a week of the calendar add up to what its record says was picked, up to the 64-bit limit, and its shortfalls follow from that record.

## Other rules
- Value decides what goes short. The caller gives each crop a value per unit, and of the plans that the search tries, the one that loses the least value wins. So a cheap crop may get no ground at all.
- Between plans that lose the same value, the least ground wins, however large the demand. Each planting also counts as twice `min_feet` in foot-weeks, for its work, so a long bed may still go ahead of several very short ones that are only a little better.
- Each week uses as much as it can, first from whatever has the earliest last good week. Nothing is held back, a shortfall isn't carried forward, and a surplus isn't reported as a negative shortfall.
- A unit from store is worth as much as a fresh one, and holds no ground. So the search doesn't prefer fresh produce, or mind what spoils.
- Keeping times and opening stores never leave more value short, in all, than the same request has without them. One crop or week may still be shorter.
- Pickings before week 0 never enter the store.
- A keeping time, and an opening lot's amount and last good week, are each from 0 to 2,147,483,647.
- The closing store's last good weeks are counted from this season's start, and may be beyond 2,147,483,647.
- A crop that keeps 0 weeks may still have an opening store, whose lots last until their own last good weeks.
- Every demand gets a store record. A figure in it that's too large for 64 bits is given as the largest that fits, and the shortfalls are still exact.
- An existing planting that breaks the rotation stays. If it's booked for a later week, nothing new goes ahead of it on the same ground unless it then passes the check there. Listing it as failing is only a warning.
- A needed planting may be longer than demand calls for, even if a short week could use its surplus feet. One that only a later crop needs stays whole, even if that crop follows just one foot of it, and whether that crop is new or booked.
- If either of two plantings could be struck, but not both, the one with more foot-weeks goes.
- Rows are joined after the search ends. So what it strikes or lengthens, and compares by size, may be just one piece of a row.
- What's already planted or booked is listed as it was given, and is never joined to anything.
- Bare slivers are avoided, not forbidden. A planting may be made longer than demand needs to take one in, and one may be left if that meets more demand or wastes less ground.
- If two new plantings could each help a short week with the same leftover sliver, it goes to the one that gains more value. What's already planted or booked is never lengthened.
- The search doesn't try a length that only nearly meets a week, unless it fills an opening.
- A week that needs less than `min_feet` still gets `min_feet`.
- A new planting may hold its ground past the end of the season. It still keeps clear of later bookings, but the calendar, the maps' weeks and the shortfalls stop at the season's end.
- The search only tries a crop for its own demand, and never adds one just for another to follow. So a cover crop has to be booked in `planted`.
- The calendar, the store records and the shortfalls cover the whole season, including the weeks before `this_week`.
- The dates of what's already planted come from the request, and its yields from the caller.
- A request whose existing plantings collide is refused, since no plan could keep both rules 1 and 3.
- A caller that changes an answer during a call may have that call aborted, but the call doesn't hang. An answer that the search never asks for is never refused.
- The same request and answers always give the same plan.
