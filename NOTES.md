# Notes
README.md explains the words *plain*, *closed* and *step*.

## Rules that must always hold
1. No water appears or vanishes: what enters a junction leaves it or is used there, in whole units.
2. No link carries more than its capacity, no one-way link runs backward, and no more is drawn than
   flows in.
3. Nobody receives more than they requested.
4. A lower priority never receives water that could have reduced a higher priority's shortage. No
   water is left undrawn that could have reduced anyone's, except in a reserve that's closed to
   them.
5. Requests of one rank get the same fraction of what they asked for, to within a unit, unless the
   canals can't bring the one that's worse off any more of the water that's open to it.
6. Every shortfall names its bottleneck, which leaves out no limit: the full links, the used-up
   inflows and the closed reserves that hold it back. Raising others can't get the request more,
   except at the cost of its own rank or a higher one.
7. A delivery never depends on the sources' orders, on which links are pumped, on how the links are
   listed, or on a reserve that's closed to the request. Each request gets what it would if those
   reserves didn't exist, and the ones that are open to it were plain water. So a reserve is never
   spent on a dike to free river water for a farm.
8. Water is drawn in sequence, and a reserve is a last resort. No plan with the same deliveries
   draws more at one step without drawing less at an earlier one, or less from the reserves in all.
9. A plan pumps no more than it has to: no plan with the same deliveries that keeps rule 8 pumps
   less. So an order or a reserve never gives way to save pumping, and sources that tie are split to
   pump least.
10. A planner who works out the deliveries by hand, as below, gets the plan's, to the unit.
11. The way that the links are listed never turns a moment's work into a long wait.

## Other rules
### Working out the deliveries by hand
1. To find the exact shares, take each rank in turn, and raise its requests together, each to the
   same fraction of what it asked for. A request stops when it's met, or when no more water can
   reach it without lowering a share of its own rank or a higher one. The others go on rising.
2. Round all the exact shares down.
3. Offer one odd unit to each request that lost a remainder. Within a rank, those whose exact share
   is the smaller fraction of what they asked for come first. Among equal fractions the largest
   remainder comes first, and then the earlier request. A unit that the canals can't carry, on top
   of all that has been given out, goes to the next in line.

If there are reserves, do this afresh for each rank, with the water that rule 7 leaves it, and keep
just that rank's deliveries.

Say that three requests for 10 are behind a canal of 1, and three more are at its source, which
has 3. Their exact shares are 1/3 and 2/3. The first three come first, and the canal can carry one
unit, so the six get 1, 0, 0, 1, 1, 0.

### Shares
- Shares go by the amount requested, so a party that asks for more than it needs gets more. Vetting
  requests is left to the caller.
- A request whose exact share is under one unit may get nothing, and one more unit of inflow can
  cost a request a unit, which goes to another of the same rank.

### Sources and pumps
- A reserve larger than the inflow covers all of it, and a reserve doesn't make a junction a source.
- Reserves are drawn by falling reserve rank number and, within one of those, by rising order. Each
  pair of a reserve rank and an order is a step.
- A junction's intake includes what's drawn from its reserve.
- What a plan pumps is the sum of what its pumped links carry, in either direction, so water that
  passes two counts twice. It's the whole network's sum that's least, and no rank has first call on
  a free canal.
- Where several choices pump equally little, the plan uses any of them, but the same input always
  gives the same plan.

### Bottlenecks
- A bottleneck's limits are those of the plan that's returned. If two canals in a row are both full,
  the second is named, and widening it alone then shows the first.
- A bottleneck's source is used up if it has given all its inflow, even as a reserve that's closed
  to the request. Otherwise it holds water back, and the cause is `held_in_reserve`, whatever else
  the bottleneck lists.
- A link with a capacity of 0 is closed, and a bottleneck names it as full, even if no source lies
  behind it. So a request that no source could ever reach can get the cause `full_links`.
- A bottleneck's lists are always whole.

### Input
- Parallel links, a link from a junction to itself, and a request for 0 are all accepted.
- At one junction, a negative inflow is reported before a negative reserve. In one link or request,
  a negative amount is reported before a junction that doesn't exist.
