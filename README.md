# Drought Water Shares
This library divides scarce fresh water through a network of canals, for a water authority's
planning program in C. You pass in the inflows, the capacities of canals and pumps, and ranked
requests. It serves each rank in turn, and shares a rank's shortage in proportion to what was asked
for, as far as the canals allow. It returns the deliveries, the flows and the bottleneck behind each
shortfall. You can say which sources to draw first, and keep part of any for the high ranks. Where
it has a choice, it pumps as little as it can.

## The words that it uses
- A network is made of *junctions*, and of *links* between them, which are canals or pumps. A
  *source* is a junction with an *inflow*, such as a river or a lake.
- A *request* asks for water at a junction, and has a *rank*. A lower number is a higher rank, and
  is served first.
- A source's *reserve* is the part of its inflow that's kept for its `reserve_rank` and the higher
  ranks, as a last resort. It's *closed* to the lower ranks. The rest of the inflow is *plain*
  water. A link is also called closed, if its capacity is 0.
- Water is drawn in *steps*. Plain water comes first, with a step for each `order` that you give the
  sources, from the lowest up. The reserves come after that.
- A request that gets less than it asked for has a *shortfall*, and its *bottleneck* lists what
  holds it back.

## Make a plan
Save this as example.c, in this folder.
```c
#include "watershares.h"
#include <inttypes.h>
#include <stdio.h>

int main(void) {
  watershares_Junction junctions[] = {{.inflow = 100, .is_source = true}, {.inflow = 0}};
  watershares_Link links[] = {{.from = 0, .to = 1, .capacity = 30, .is_pumped = true}};
  watershares_Request asked[] = {
      {.junction = 1, .amount = 40, .rank = 1},  // a dike, behind the pump
      {.junction = 0, .amount = 50, .rank = 2},  // a farm
  };

  watershares_Network network = {.junctions = {.data = junctions, .size = 2},
                                 .links = {.data = links, .size = 1}};
  watershares_RequestSlice requests = {.data = asked, .size = 2};
  watershares_PlanOrProblem result = watershares_allocate(&network, requests);
  if (result.kind != watershares_PlanOrProblem_ok) return 1;  // watershares_describe says why

  watershares_Plan *plan = &result.ok;
  watershares_Bottleneck *limit = &plan->bottlenecks.data[plan->shortfalls.data[0].bottleneck];
  printf("The dike gets %" PRId64 ", because link %" PRId64 " is full.\n",
         plan->deliveries.data[0], limit->links.data[0]);
  watershares_drop_Plan(plan);
}
```
Then build the library and the example, and run it. It prints "The dike gets 30, because link 0 is
full."

    stet release watershares.stet --lib c -o dist/c
    cc -O2 -iquote dist/c example.c dist/c/libwatershares.a -o dist/example
    dist/example

A larger demo plans a day for a made-up authority.

    cc -O2 -iquote dist/c hosts/c/planner.c dist/c/libwatershares.a -o dist/planner
    dist/planner        # a dry day
    dist/planner 1500   # a drier one, with 1,500 liters a second in the river

The header, dist/c/watershares.h, explains every field, and NOTES.md has the finer rules.
- Amounts are whole numbers of a unit that you choose. Use `INT64_MAX` for an inflow or a capacity
  that has no limit. Shares are rounded to whole units, and NOTES.md says how to work them out by
  hand.
- Junctions, links and requests are known by their positions. You can list the links in any order.
- A link is one-way, unless its `direction` is `watershares_Direction_two_way`. Set its `is_pumped`
  if it takes power. Deliveries, orders and reserves come before saving pumping, so give sources the
  same order if the plan may choose between them.
- `{.inflow = 600, .order = 2, .reserve = 450, .reserve_rank = 1}` is a lake that's spared while
  order 1 will do, and keeps 450 for rank 1. The plan's `reserve_intakes` says how much of each
  reserve is drawn. If you need no orders or reserves, leave those fields at 0.
- **Whenever you set a `reserve`, set its `reserve_rank` too.** If that's left at 0, the reserve is
  closed to rank 1, so a dike of rank 1 can get nothing from a full lake.
- A bottleneck lists the limits nearest to the request: full `links`, used-up `inflows`, and in
  `reserves`, the sources that hold water back from it. Raising one isn't always enough, since
  another limit may lie behind it, or a needier request may take the water.
- The library keeps no state, so threads can call it at once.

## What's proved, and what's only tested
### Checked on every call
The search that makes a plan isn't proved. Each plan goes through checks that are proved, and the
call would abort if it failed one. So any plan that you get back keeps these rules.
- The water entering each junction equals the water leaving or used there.
- No link exceeds its capacity, no one-way link runs backward, and no more is drawn than flows in,
  whether from plain water or from a reserve.
- Nobody receives more than they requested, or less than nothing.
- Water never comes back to a junction that it has left.
- Higher ranks come first. No other plan could bring a rank and those above it more water in all,
  even by leaving every lower rank dry, unless the extra came from reserves closed to that rank.
- A rank's total stays the same if you change the orders, take away a reserve that's closed to it,
  or turn one that's open to it into plain water. For each single request, that's only tested.
- Earlier water is drawn first. No plan with the same deliveries draws more up to and including any
  step, or less from the reserves in all.
- No plan with the same deliveries, and the same total drawn at each step, pumps less.
- Any two requests of a rank share in proportion, to within a unit each, as far as the canals allow.
  A request could only get more from a higher rank, from a reserve that's closed to it, or from a
  request of its own rank that can't spare a unit, since giving one would make it the worse off of
  the two, in proportion.
- Every shortfall has a bottleneck. Its links are full, and its `inflows` are used up. Its
  `reserves` have water left, and only in a reserve that's closed to the request.
- No bottleneck leaves out a limit. Even with every link and source that it doesn't list raised, and
  their reserves open, the request could only get more from one of its `reserves`, or at the cost of
  its own rank or a higher one. A river with an inflow of 0 only counts as a source if you set
  `is_source`.

### Proved of any call that returns
- It gives a problem in place of a plan exactly when an amount is negative, a junction doesn't
  exist, or the requests' total doesn't fit in an `int64_t`. It names the first junction, link or
  request that's at fault, in that order, and a problem that it really has.
- The plan has one shortfall for each request that gets less than it asked for, in the requests'
  order, with the amount that's missing.
- Each request gets the same, whichever links are marked as pumped.

### Only tested
- Every valid input gets a plan.
- Each delivery is its exact share rounded down or up, and the odd units go where NOTES.md says. The
  checks would let a large request gain or lose up to a unit for each of its small peers. This is
  compared with a slow model on networks of up to 6 junctions, and tried with amounts of any size
  where no canal limits them.
- Orders and closed reserves leave each single delivery as it is. This is compared with the slow
  model, and with plans made without them on up to 60 junctions.
- Listing the links in another order changes no delivery, intake or flow, except that links that are
  exactly alike may trade flows. This is tried on up to 60 junctions.
- A bottleneck names the nearest limits and no others. The checks would accept one that also named a
  full link elsewhere. This is compared with a search of every set of junctions on networks of up to
  6, and with a simple search on up to 60. The second also covers a bottleneck's `cause`, the order
  of its lists, and that no two are the same.
- On 3,400 drawn canals, there's a limit on a plan's work or on how fast that grows, and on 1,800 of
  them also on its memory. Networks of up to 100,000 junctions have time limits, and two rows of
  wells have a limit on their resident memory.
- `watershares_describe` words each problem correctly.
- The examples on this page work from C, and so do calls from several threads, and surviving a bad
  `direction` or a lack of memory.

## Limits
The library is meant for up to 10,000 junctions, 500 pumped links and a handful of reserve ranks,
and every source may have its own order. It accepts larger networks.

### When a call aborts
A call aborts if memory runs out, or if a `direction`, `is_pumped` or `is_source` holds neither of
its two values, as it can when it's left unset. It may abort if there are over 2^29 links or
junctions, or 2^27 with pumps, and those two limits aren't tested.

To survive an abort, make the call inside `watershares_TRY`, as below. Whatever you get from it has
to be dropped inside one too, with the same `watershares_Heap`. A call that stops frees all of its
heap, including earlier plans, so then start a new one.

```c try
watershares_Heap heap = {0};
watershares_PlanOrProblem result;
watershares_TryStatus status =
    watershares_TRY(&heap, result = watershares_allocate(&network, requests));
if (status != watershares_RETURNED) {
  puts(watershares_stopped());
} else if (result.kind == watershares_PlanOrProblem_ok) {
  printf("The dike gets %" PRId64 ".\n", result.ok.deliveries.data[0]);
  watershares_TRY(&heap, watershares_drop_Plan(&result.ok));
}
```

### Time
No limit on time is proved. On one core, ten ordinary shapes took up to 0.1 s at 10,000 junctions,
5 s at 100,000 and 50 s at a million (hosts/c/large.c). Of thousands of drawn networks of 10,000
junctions, the slowest took 3.5 s, or 6 s with up to 500 pumps. These shapes are known to be slower
than the ordinary ones.

| Network | Junctions | Took |
|-|-|-|
| Sources in a row, where each bottleneck lists all those upstream | 10,000 | 0.7 s |
| Other networks with long bottlenecks | 20,000 | 2 to 6 s for each GB of their lists |
| Polders that each have a well, and draw from far-apart points on two dry canals | 100,000 | 33 s |
| A dry grid of one-way links, with a few closed | 100,000 | 15 s |
| The same grid | 1,000,000 | over 6 minutes |
| A grid with a rank for each junction, and narrow links that reach far | 10,000 | 2 s |
| A widening canal with an order for each source, and narrow links that reach far | 100,000 | 13 s |

In the first five, most of the time went to finding and checking the bottlenecks. With shuffled
links, such networks took up to four times as long, and the polders took 130 s.

### Memory
Allow about 1 KB for each junction, and more if the bottlenecks are long. Those take 8 bytes for
each number in their `links`, `inflows` and `reserves`, and requests with the same bottleneck share
it. The most that can be is 8 bytes × the junctions with a request × the links and sources. Where
the lists are long, a call's resident memory peaks at no more than 1.3 times their size.

For example, if n wells in a row all fall short, each bottleneck lists every well upstream. That's
about n × n / 2 numbers, so 10,000 wells take 400 MB, and peak at 410 MB (hosts/c/wells.c).

## Work on the library
`allocate`, in watershares.stet, checks the input, draws up a plan, and has src/audit.stet check it.
The rules are stated exactly in src/plan.stet and proved.stet, in `lists_shortfalls`
(src/bottlenecks.stet) and in `is_first_problem` (src/network.stet). Those statements, the audit and
the slow model (src/model.tests) are kept apart from the search on purpose, even where they look
like copies of it.

watershares.tests tests whole plans, on networks that src/generators.tests draws. The scripts in
test/ run the C programs in hosts/c, and limit the cost of the cases in src/workloads.tests. These
commands run all the proofs and tests.

    stet prove --thorough
    stet test --thorough --scripts
