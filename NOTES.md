# Notes

## Open questions
- **Where does water enter?** The spec says "the available inflow". We take an inflow for each
  junction, so an authority can have several intakes.
- **Do canals run both ways?** A pump doesn't, and a level canal may, so each link says which it is.
- **In proportion to what?** We share by the amount requested, so a party that asks for more than it
  needs gets more. Vetting requests is left to the caller.
- **Who gets a unit that can't be split?** The largest remainder, and in a tie the earlier request.
  So one more unit of inflow can cost a request a unit, which goes to another of the same rank.
- **Which of several bottlenecks is named?** The nearest to the request. If two canals in a row are
  both full, the second is named, and widening it alone then shows the first.
- **Is a closed gate a bottleneck if no source lies behind it?** We name it, since a lake that has
  run dry may not be marked as a source. But then opening it brings nothing, and a request that no
  source could ever reach gets the cause `full_links`. The alternative is to leave such gates out,
  and give that request `no_source`.
- **How large are the networks?** We assume up to some 10,000 junctions, where the slowest shape
  that we know takes 3 s. At 100,000 most take seconds, but a few take minutes (README.md). The
  worst would need another method of routing.

## Rules that must always hold
1. No water appears or vanishes: what enters a junction leaves it or is used there, in whole units.
2. No link carries more than its capacity, no pump runs backward, and no more is drawn than flows in.
3. Nobody receives more than they requested.
4. A lower priority never receives water that could have reduced a higher priority's shortage, and
   no water is left undrawn that could have reduced anyone's.
5. Requests of one rank get the same fraction of what they asked for, to within a unit, unless the
   canals can't bring the one that's worse off any more.
6. Every shortfall names its bottleneck: the full links and used-up inflows that hold it back.
   Raising others can't get the request more, except at the cost of its own rank or a higher one.

## Other rules
- Each delivery is its exact share, rounded down or up. An odd unit that a canal can't carry goes to
  the next in line. So a request whose exact share is under one unit may get nothing.
- Links have no costs. Where several routes or sources would do, the plan uses any of them, but the
  same input always gives the same plan, and no water runs in a circle.
- A link with a capacity of 0 is closed, and a bottleneck names it as full.
- Parallel links, a link from a junction to itself, and a request for 0 are all accepted.
- Of several problems in the input, the first is reported: junctions, then links, then requests.
