// Why a bottleneck that encloses an area holds back the requests in it.
//
// The area is sealed by the bottleneck's own links, so it stays sealed when any others are raised.
// Whatever more one request there got would come from a source that holds water back, or from
// another request, and no lower rank there has any to give.
part of audit

spec fn zone_at(zoning: Zoning, junction: Int) -> Int { zoning.zone_of.get(junction) else -1 }

spec fn has_border(zoning: Zoning, end: Int, link: Int) -> Bool {
  zoning.zones.get(zone_at(zoning, end)) is some(zone) and zone.borders.has(link)
}

spec fn is_sound_zoning(network: Network, requests: [Request], plan: Plan, zoning: Zoning) -> Bool {
  (every at, link in network.links {
    zone_at(zoning, link.from) == zone_at(zoning, link.to)
      or (has_border(zoning, link.to, at)
        and (is_empty_one_way(link, plan.flows.get(at) else 0)
          or has_border(zoning, link.from, at)))
  })
    and (every at, junction in network.junctions {
      not junction.counts_as_source()
        or (zoning.zones.get(zone_at(zoning, at)) is some(zone) and zone.sources.has(at))
    })
    and (every at, request in requests {
      (plan.deliveries.get(at) else 0) <= 0
        or (zoning.zones.get(zone_at(zoning, request.junction)) is some(zone)
          and request.rank <= zone.last_rank)
    })
}

spec fn is_in_area(zoning: Zoning, area: Area, junction: Int) -> Bool {
  is_in(area.has_zone, zone_at(zoning, junction))
}

// The link crosses the edge of an area, and isn't an empty one-way link that leads out.
spec fn crosses(link: Link, flow: Int, has_from: Bool, has_to: Bool) -> Bool {
  has_from != has_to and (has_to or not is_empty_one_way(link, flow))
}

// The area lists the link if it crosses the edge, and watches it if it's an empty one-way link that
// leads to one of the area's zones from any other zone.
spec fn lists_link(network: Network, plan: Plan, zoning: Zoning, area: Area, at: Int) -> Bool {
  link = network.links.get(at) else return true
  flow = plan.flows.get(at) else 0
  (has_from, has_to) = (is_in_area(zoning, area, link.from), is_in_area(zoning, area, link.to))
  from = zone_at(zoning, link.from)
  (area.supplies.links.members.has(at) or not crosses(link, flow, has_from, has_to))
    and (area.empty_one_ways.has(from, at)
      or not (has_to and is_empty_one_way(link, flow) and from != zone_at(zoning, link.to)))
}

spec fn lists_source(network: Network, zoning: Zoning, area: Area, at: Int) -> Bool {
  junction = network.junctions.get(at) else return true
  area.supplies.sources.members.has(at)
    or not (junction.counts_as_source() and is_in_area(zoning, area, at))
}

spec fn lists_ranks(zoning: Zoning, area: Area) -> Bool {
  area.last_ranks.is_valid() and every number, zone in zoning.zones {
    if is_in(area.has_zone, number) and zone.last_rank > Int.min_value() {
      any entry in area.last_ranks.entries() { entry.key == (zone.last_rank, number) }
    }
  }
}

// The area lists every link that crosses its edge, every source inside, and its zones' last ranks.
spec fn is_sound_area(network: Network, plan: Plan, zoning: Zoning, area: Area) -> Bool {
  (every at in 0..network.links.size { lists_link(network, plan, zoning, area, at) })
    and (every at in 0..network.junctions.size { lists_source(network, zoning, area, at) })
    and lists_ranks(zoning, area)
}

// The bottleneck names every source inside, and every link that crosses the edge, which is full.
spec fn encloses(network: Network, plan: Plan, limit: Bottleneck, inside: [Bool]) -> Bool {
  inside.size == network.junctions.size
    and (every at, link in network.links {
      flow = plan.flows.get(at) else 0
      if crosses(link, flow, is_in(inside, link.from), is_in(inside, link.to)) {
        limit.links.has(at)
          and flow == if is_in(inside, link.to) { link.capacity } else { -link.back_capacity() }
      }
    })
    and (every at, junction in network.junctions {
      if junction.counts_as_source() and is_in(inside, at) {
        limit.inflows.has(at) or limit.reserves.has(at)
      }
    })
}

spec fn serves_none_below(rank: Int, requests: [Request], plan: Plan, inside: [Bool]) -> Bool {
  every at, request in requests {
    if is_in(inside, request.junction) and (plan.deliveries.get(at) else 0) > 0 {
      request.rank <= rank
    }
  }
}

proof fn widening_elsewhere_gains_nothing(
  network: Network,
  requests: [Request],
  plan: Plan,
  limit: Bottleneck,
  inside: [Bool],
  taker: Size,
  wider: Network,
  rival: Plan,
) {
  require is_valid_input(network, requests), is_reached(network, plan, limit)
  require keeps_limits(network, requests, plan), conserves_water(network, requests, plan)
  require taker < requests.size, is_in(inside, requests[taker].junction)
  require encloses(network, plan, limit, inside)
  require serves_none_below(requests[taker].rank, requests, plan, inside)
  require raises_only_others(network, wider, limit), gain(plan, rival, taker) > 0
  require keeps_limits(wider, requests, rival), conserves_water(wider, requests, rival)
  require not takes_held_water(plan, rival, limit)
  claim any giver, request in requests {
    gain(plan, rival, giver) < 0 and request.rank <= requests[taker].rank
  }

  // The links and inflows that seal the area are the ones that weren't raised.
  prove is_sealed(wider, plan, inside)
  prove drawn_in(inside, rival) <= drawn_in(inside, plan)

  sealed_area_gets_no_more(wider, requests, plan, rival, inside)
  gain_has_a_cost(requests, plan, rival, inside, taker)
}

proof fn enclosed_area_holds_back(
  network: Network,
  requests: [Request],
  plan: Plan,
  limit: Bottleneck,
  inside: [Bool],
  taker: Size,
) {
  require is_valid_input(network, requests), is_reached(network, plan, limit)
  require keeps_limits(network, requests, plan), conserves_water(network, requests, plan)
  require taker < requests.size, is_in(inside, requests[taker].junction)
  require encloses(network, plan, limit, inside)
  require serves_none_below(requests[taker].rank, requests, plan, inside)
  claim holds_back(network, requests, plan, limit, taker)

  prove every wider: Network, rival: Plan {
    if raises_only_others(network, wider, limit)
        and keeps_limits(wider, requests, rival)
        and conserves_water(wider, requests, rival)
        and gain(plan, rival, taker) > 0
        and not takes_held_water(plan, rival, limit) {
      any giver, request in requests {
        gain(plan, rival, giver) < 0 and request.rank <= requests[taker].rank
      }
    }
  } by {
    widening_elsewhere_gains_nothing(network, requests, plan, limit, inside, taker, wider, rival)
  }
}
