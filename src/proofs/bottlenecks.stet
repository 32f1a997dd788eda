// Why a bottleneck that encloses an area holds back the requests in it.
//
// The area is sealed by the bottleneck's own links and inflows, so it stays sealed when any others
// are raised. Whatever more one request there got would come from another, and no lower rank there
// has any to give.
part of audit

spec fn zone_at(zoning: Zoning, junction: Int) -> Int { zoning.zone_of.get(junction) else -1 }

// The zone at the one end of a link has a border with the zone at the other.
spec fn has_border(zoning: Zoning, link: Int, end: Int, other_end: Int, is_full: Bool) -> Bool {
  zoning.zones.get(zone_at(zoning, end)) is some(zone) and any border in zone.borders {
    border.link == link
      and border.neighbor == zone_at(zoning, other_end)
      and border.is_full == is_full
  }
}

spec fn is_sound_zoning(network: Network, requests: [Request], plan: Plan, zoning: Zoning) -> Bool {
  (every at, link in network.links {
    flow = plan.flows.get(at) else 0
    zone_at(zoning, link.from) == zone_at(zoning, link.to)
      or (has_border(zoning, at, link.to, link.from, flow == link.capacity)
        and ((flow == 0 and link.direction is :one_way)
          or has_border(zoning, at, link.from, link.to, flow == -link.back_capacity())))
  })
    and (every at, junction in network.junctions {
      not junction.counts_as_source()
        or (zoning.zones.get(zone_at(zoning, at)) is some(zone) and zone.sources.has(at))
    })
    and (every at, request in requests {
      (plan.deliveries.get(at) else 0) <= 0
        or (zoning.zones.get(zone_at(zoning, request.junction)) is some(zone)
          and request.rank <= zone.last_rank)
    })
}

spec fn is_enclosed_zone(zone: Zone, limit: Bottleneck, area: [Int]) -> Bool {
  (every source in zone.sources { limit.inflows.has(source) }) and every border in zone.borders {
    area.has(border.neighbor) or (border.is_full and limit.links.has(border.link))
  }
}

proof fn widening_elsewhere_gains_nothing(
  network: Network,
  requests: [Request],
  plan: Plan,
  zoning: Zoning,
  limit: Bottleneck,
  area: [Int],
  taker: Size,
  wider: Network,
  rival: Plan,
) {
  require is_valid_input(network, requests), is_reached(network, plan, limit)
  require keeps_limits(network, requests, plan), conserves_water(network, requests, plan)
  require is_sound_zoning(network, requests, plan, zoning)
  require taker < requests.size, area.has(zone_at(zoning, requests[taker].junction))
  require every zone in area {
    0 <= zone < zoning.zones.size
      and is_enclosed_zone(zoning.zones[zone], limit, area)
      and zoning.zones[zone].last_rank <= requests[taker].rank
  }

  require raises_only_others(network, wider, limit), gain(plan, rival, taker) > 0
  require keeps_limits(wider, requests, rival), conserves_water(wider, requests, rival)
  claim any giver, request in requests {
    gain(plan, rival, giver) < 0 and request.rank <= requests[taker].rank
  }

  inside = range_list(0, network.junctions.size).map(at => area.has(zone_at(zoning, at)))
  prove wider.links.map(link => link.to) == network.links.map(link => link.to)
  prove wider.links.map(link => link.from) == network.links.map(link => link.from)
  prove is_sealed(wider, plan, inside)
  sealed_area_gets_no_more(wider, requests, plan, rival, inside)
  gain_has_a_cost(requests, plan, rival, inside, taker)
}

proof fn enclosed_area_holds_back(
  network: Network,
  requests: [Request],
  plan: Plan,
  zoning: Zoning,
  limit: Bottleneck,
  area: [Int],
  taker: Size,
) {
  require is_valid_input(network, requests), is_reached(network, plan, limit)
  require keeps_limits(network, requests, plan), conserves_water(network, requests, plan)
  require is_sound_zoning(network, requests, plan, zoning)
  require taker < requests.size, area.has(zone_at(zoning, requests[taker].junction))
  require every zone in area {
    0 <= zone < zoning.zones.size
      and is_enclosed_zone(zoning.zones[zone], limit, area)
      and zoning.zones[zone].last_rank <= requests[taker].rank
  }

  claim holds_back(network, requests, plan, limit, taker)

  prove every wider: Network, rival: Plan {
    if raises_only_others(network, wider, limit)
        and keeps_limits(wider, requests, rival)
        and conserves_water(wider, requests, rival)
        and gain(plan, rival, taker) > 0 {
      any giver, request in requests {
        gain(plan, rival, giver) < 0 and request.rank <= requests[taker].rank
      }
    }
  } by {
    widening_elsewhere_gains_nothing(
      network, requests, plan, zoning, limit, area, taker, wider, rival,
    )
  }
}
