# Notes

## Open questions
None.

## Rules that must always hold
1. No two plantings occupy the same foot of bed in the same week.
2. Every new planting passes the rotation check on every foot that it covers, and so does whatever follows it there.
3. Crops that are already planted never move, and never drop out of the plan.
4. The shortfalls are exactly the weeks when demand is more than all that's on hand, fresh or stored, and each is demand minus what's used. No week is short while any of the crop is on hand.
5. Every new planting lies inside its bed, is at least `min_feet` long, is sown in what's left of the season, and takes as long as the caller said.
6. A week isn't left short while there's still room to add a planting, or lengthen a new one, that would make it less short, whether directly or by sparing other stock.
7. No new planting is needless. Striking it alone from the plan would make a shortfall appear or grow, store included, or make something that's sown later on its ground fail the rotation check.
8. The calendar has each of the season's sowings, clearings and pickings once, with the right amount, and each week of a map shows just what stands in the bed, on the right feet.
9. A valid request with valid answers gets a plan, and a refusal names a real fault.
10. The store balances every week: what was on hand plus what's picked equals what's used, spoiled and left. Nothing is used before it's picked, after its last good week, or twice.
11. New stretches of one crop that are sown in the same week, and touch in one bed, are one planting, whatever grew there before. Joining them changes neither what grows on any foot in any week, nor how much is picked.
12. Every booking that fails the rotation check is listed, once, and nothing else is.
13. A plan's calendar, store records and shortfalls never disagree, even if the caller's answers change. A crop's pickings in a week of the calendar add up to what its record says was picked, up to the 64-bit limit, and its shortfalls follow from that record.

## Other rules
README.md gives the rest.

The request:
- A request whose existing plantings collide is refused, since no plan could both keep them and keep them apart.
- The dates of what's already planted come from the request, and its yields from the caller.
- An answer that the library never asks for is never refused.

The season:
- The calendar, the store records and the shortfalls cover the whole season, including the weeks before `this_week`.
- A new planting may hold its ground past the end of the season. It still keeps clear of later bookings, but the calendar, the maps' weeks and the shortfalls stop at the season's end.

The store:
- Pickings before week 0 never enter the store.
- A crop that keeps 0 weeks may still have an opening store, whose lots last until their own last good weeks.
- The closing store's last good weeks may be beyond 2,147,483,647.
- A unit from store is worth as much as a fresh one, and holds no ground. So the search doesn't prefer fresh produce, or mind what spoils.

What the search chooses:
- It only tries a crop for its own demand, and never adds one just for another to follow. So a cover crop has to be booked in `planted`.
- When it compares ground, each planting also counts as twice `min_feet` in foot-weeks, for its work. So a long bed may go ahead of several very short ones that are only a little better.
- It doesn't try a length that only nearly meets a week, unless that fills an opening. A week that needs less than `min_feet` still gets `min_feet`.
- Bare slivers are avoided, not forbidden. A planting may be made longer than demand needs to take one in, and one may be left if that meets more demand or wastes less ground.
- If two new plantings could each help a short week with the same leftover sliver, it goes to the one that gains more value.
- A needed planting keeps its surplus feet, even if a short week could use them. One that only a later crop needs stays whole, even if that crop follows just one foot of it, and whether that crop is new or booked.
- If either of two plantings could be struck, but not both, the one with more foot-weeks goes. What's struck, lengthened or compared by size may be just one piece of a row.
