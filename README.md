# Drought Water Shares
A library, called from C, that divides scarce fresh water through a network of canals. You pass in
the inflows, the capacities of canals and pumps, and ranked requests. It serves each rank in turn,
shares a rank's shortage in proportion to what was asked for as far as the canals allow, and returns
the deliveries, the flows and the bottleneck behind each shortfall. You can say which sources to
draw first, and keep part of any for the high ranks. Where it has a choice, it pumps as little as it
can.

## Build it, and try the demo
    stet release watershares.stet --lib c -o dist/c
    cc -O2 -iquote dist/c hosts/c/planner.c dist/c/libwatershares.a -o dist/planner
    dist/planner        # a dry day
    dist/planner 1500   # a drier one, with 1,500 liters a second in the river

## Call it
```c
#include "watershares.h"
#include <inttypes.h>
#include <stdio.h>

int main(void) {
  watershares_Junction junctions[] = {{.inflow = 100, .is_source = true}, {.inflow = 0}};
  watershares_Link links[] = {{.from = 0, .to = 1, .capacity = 30, .is_pumped = true}};
  watershares_Request requests[] = {
      {.junction = 1, .amount = 40, .rank = 1},  // a dike, behind the pump
      {.junction = 0, .amount = 50, .rank = 2},  // a farm
  };

  watershares_Network network = {.junctions = {.data = junctions, .size = 2},
                                 .links = {.data = links, .size = 1}};
  watershares_PlanOrProblem result =
      watershares_allocate(&network, (watershares_RequestSlice){requests, 2});
  if (result.kind != watershares_PlanOrProblem_ok) return 1;  // watershares_describe says why

  // Prints "The dike gets 30, because link 0 is full."
  watershares_Plan *plan = &result.ok;
  watershares_Bottleneck *limit = &plan->bottlenecks.data[plan->shortfalls.data[0].bottleneck];
  printf("The dike gets %" PRId64 ", because link %" PRId64 " is full.\n",
         plan->deliveries.data[0], limit->links.data[0]);
  watershares_drop_Plan(plan);
}
```
The header, dist/c/watershares.h, explains every field.
- Amounts are whole numbers of a unit that you choose. Use `INT64_MAX` for an inflow or a capacity
  that has no limit. All the requests together have to fit in an `int64_t`.
- Junctions, links and requests are known by their positions. The lowest rank number is served
  first.
- A link is one-way, unless its `direction` is `watershares_Direction_two_way`.
- Set a link's `is_pumped` if it takes power, whether it's one-way or two-way. The plan makes the
  sum of what those links carry as small as it can. Deliveries, orders and reserves come first, so
  give sources the same order if it may choose between them to save pumping.
- A junction's `order` says when to draw on it, with the lowest first. Its `reserve` is the part of
  its inflow that's only open to `reserve_rank` and higher priorities, as a last resort. So
  `{.inflow = 600, .order = 2, .reserve = 450, .reserve_rank = 1}` is a lake that's spared while
  order 1 will do, and keeps 450 for the dikes. The plan's `reserve_intakes` says how much of each
  reserve is drawn, and NOTES.md has the exact sequence. All three may be left at 0.
- A bottleneck lists the limits nearest to the request: full `links`, used-up `inflows`, and in
  `reserves`, the sources that hold water back from it. It can't get more unless one of them is
  raised or opened, or its own rank or a higher one gives some up. Raising one isn't always enough,
  since another limit may lie behind it, or a needier request may take the water.
- Shares are rounded to whole units. Within a rank, odd units go first to the requests whose exact
  share is the smaller fraction of what they asked for, then to the largest remainder, and then to
  the earlier request. A unit that the canals can't carry goes to the next in line. NOTES.md says
  how to work that out by hand.
- The library keeps no state, so threads can call it at once.

### Time
On one core, networks of ten shapes with as many requests as junctions took up to 0.1 s at 10,000
junctions, 5 s at 100,000, and 50 s and 900 MB at a million (hosts/c/large.c). With an order and a
reserve at every source they took about as long, and up to 1.2 GB. Of 6,000 drawn canals, grids and
trees of 10,000 junctions, many with orders and far-reaching links, all but 24 took under 1 s, and
the slowest took 3.5 s.

List the links in any order. The library sorts them, so its search takes the same steps and finds
the same plan. These times are for any listing (hosts/c/time_limits.c):

| Network | 10,000 junctions | 100,000 |
|-|-|-|
| A river with a well at every second junction | 0.02 s | 0.2 s |
| A widening canal with wells, and a rank for each junction | 0.2 s | 2.5 s |
| The same with narrow bypasses | 0.2 s | 5 s |
| A widening canal with an order for each source, and narrow links that reach far | 0.4 s | 13 s |

Marking 500 links costs most where water can arrive by way of any number of pumps, from none to 500,
since each number takes a round of routing. Of 2,000 drawn networks of 10,000 junctions with up to
500 pumps, the slowest took 6 s.

These shapes are known to grow faster. In each, most of the time goes to finding and checking the
bottlenecks. Shuffled links can make that up to four times slower, as it reads them out of order.

| Network | Junctions | Took |
|-|-|-|
| Sources in a row, where each bottleneck lists all those upstream | 10,000 | 0.7 s |
| Other networks with long bottlenecks | 20,000 | 2 to 6 s for each GB of their lists |
| Polders that each have a well, and draw from far-apart points on two dry canals | 100,000 | 33 s |
| A dry grid of one-way links, with a few closed | 100,000 | 15 s |

The same grid takes over 6 minutes at a million junctions. Routing has no proved limit either. The
slowest that's known at 10,000 junctions is 2 s, for a grid with a rank for each junction and narrow
links that reach far.

### Memory
Bottlenecks can take far more memory than the network does. To reckon their size, count 8 bytes for
each number in each one's `links`, `inflows` and `reserves`. Requests with the same bottleneck share
it. Before a call, the most that can be is 8 bytes × the junctions with a request × the links and
sources. Where the lists are long, the call peaks at under 1.3 times their size. Otherwise, allow
about 1 KB for each junction.

Take n wells in a row that all fall short, so that each bottleneck lists every well upstream. That's
about n × n / 2 numbers, so 10,000 wells take 400 MB, and peak at 410 MB. Give each well four full
inlets, and there are five times as many numbers, which take 2 GB (hosts/c/wells.c).

## What's proved, and what isn't
A reserve is *closed* to lower priorities than its `reserve_rank`. The rest of an inflow is *plain*
water. Water is drawn in *steps*: plain water first, an order at a time, and then the reserves.

**Checked on every call, by checks that are proved.** Any plan that you get back keeps these rules:
- The water entering each junction equals the water leaving or used there.
- No link exceeds its capacity, no one-way link runs backward, and no more is drawn than flows in,
  whether from plain water or from a reserve.
- Nobody receives more than they requested, or less than nothing.
- Water never comes back to a junction that it has left.
- Higher ranks come first. No other plan could bring a rank and those above it more water in all,
  even by leaving every lower rank dry, unless the extra came from reserves closed to that rank.
- A rank's total stays the same if you change the orders, take away a reserve that's closed to it,
  or turn one that's open to it into plain water. For each single request, that's only tested.
- Earlier water is drawn first. No plan with the same deliveries draws more up to and including any
  step, or less from the reserves in all.
- No plan with the same deliveries, and the same total drawn at each step, pumps less.
- Any two requests of a rank share in proportion, to within a unit each, as far as the canals allow.
  A request could only get more from a higher rank, from a reserve that's closed to it, or from a
  request of its own rank that can't spare a unit, since giving one would make it the worse off of
  the two, in proportion.
- Every shortfall has a bottleneck. Its links are full, and its `inflows` are used up. Its
  `reserves` have water left, and only in a reserve that's closed to the request.
- No bottleneck leaves out a limit. Even with every link and source that it doesn't list raised, and
  their reserves open, the request could only get more from one of its `reserves`, or at the cost of
  its own rank or a higher one. A river with an inflow of 0 only counts as a source if you set
  `is_source`.

The search that makes the plan isn't proved. If it made one that failed a check, the call would
abort. It also aborts if memory runs out, or if a `direction`, `is_pumped` or `is_source` holds
neither of its two values, as it can when it's left unset. It may abort if there are over 2^29 links
or junctions, or 2^27 with pumps. To survive that, make the call inside `watershares_TRY`. Whatever
you get from it has to be dropped inside one too, with the same `watershares_Heap`. A call that
stops frees all of its heap, including earlier plans, so then start a new one.

```c try
watershares_Heap heap = {0};
watershares_PlanOrProblem result;
watershares_TryStatus status =
    watershares_TRY(&heap, result = watershares_allocate(&network, requests));
if (status != watershares_RETURNED) {
  puts(watershares_stopped());
} else if (result.kind == watershares_PlanOrProblem_ok) {
  printf("The dike gets %" PRId64 ".\n", result.ok.deliveries.data[0]);
  watershares_TRY(&heap, watershares_drop_Plan(&result.ok));
}
```

**Proved,** of any call that returns:
- It gives a problem in place of a plan exactly when an amount is negative, a junction doesn't
  exist, or the requests' total is too large. It names the first junction, link or request that's at
  fault, in that order, and a problem that it really has.
- The plan has one shortfall for each request that gets less than it asked for, in the requests'
  order, with the amount that's missing.
- Each request gets the same, whichever links are marked as pumped.

**Only tested:**
- That every valid input gets a plan.
- How long that takes, and how much memory. On 1,000 drawn canals, the work has to grow about as
  their size does (test/growth_of_work.sh), and 300 with orders and reserves and 300 with pumps have a limit
  on it (test/total_work.sh). Another 1,800, with wells, far-reaching links or side links, and in any
  order, have limits on both work and memory (test/work_and_memory_per_item.sh). Networks of up to 100,000 junctions
  have a time limit, many of them in three listings (hosts/c/time_limits.c), and two rows of wells
  have a limit on their resident memory (hosts/c/wells.c).
- That listing the links in another order changes no delivery, intake or flow, except between links
  that are exactly alike. This is tried on up to 60 junctions.
- That each delivery is its exact share rounded down or up, and who gets the odd units. The checks
  would let a large request gain or lose up to a unit for each of its small peers. This is compared
  with a slow model on networks of up to 6 junctions, and tried with amounts of any size where no
  canal limits them.
- That orders and closed reserves leave each single delivery as it is, and not just its rank's
  total. This is compared with the slow model, and with plans made without them on up to 60
  junctions.
- That a bottleneck names the nearest limits and no others, since the checks would accept one that
  also named a full link elsewhere. This is compared with a search of every set of junctions on
  networks of up to 6, and with a plain search on up to 60. The second also covers a bottleneck's
  `cause`, the order of its lists, and that no two are the same.
- The words of `watershares_describe`.
- From C: the examples above, calls from several threads, and surviving a bad `direction` or a lack
  of memory. The limits of 2^29 and 2^27 aren't tested.

The rules are stated exactly in src/plan.stet and proved.stet, in `lists_shortfalls`
(src/bottlenecks.stet) and in `is_first_problem` (src/network.stet). To run the proofs and tests:

    stet prove --thorough
    stet test --thorough --scripts
