// Checks a finished plan's bottlenecks.
part of audit

pub fn are_limits_reached(network: Network, plan: Plan) -> Bool {
  claim if result { names_reached_limits(network, plan) }

  for shortfall in plan.shortfalls {
    if shortfall.bottleneck >= plan.bottlenecks.size { return false }
  }

  for limit in plan.bottlenecks {
    for at in limit.links {
      link = network.links.get(at) else return false
      if plan.flows[at].abs() != link.capacity { return false }
    }

    for at in limit.inflows {
      junction = network.junctions.get(at) else return false
      if not junction.counts_as_source() or plan.intakes[at] != junction.inflow { return false }
    }
  }

  true
}

pub fn are_limits_complete(network: Network, requests: [Request], plan: Plan) -> Bool {
  proved require is_valid_input(network, requests), names_reached_limits(network, plan)
  proved require keeps_limits(network, requests, plan), conserves_water(network, requests, plan)
  claim if result { names_every_limit(network, requests, plan) }

  zoning = Zoning.of(network, requests, plan)
  var scope = Scope {
    links: PositionSet(network.links.size),
    inflows: PositionSet(network.junctions.size),
    area: PositionSet(zoning.zones.size),
  }

  for number, takers in requests_by_bottleneck(plan) {
    invariant every shortfall in plan.shortfalls {
      if shortfall.bottleneck < number {
        holds_back(
          network,
          requests,
          plan,
          plan.bottlenecks[shortfall.bottleneck],
          shortfall.request,
        )
      }
    }

    if not zoning.accounts_for(
      network,
      requests,
      plan,
      plan.bottlenecks[number],
      takers,
      edit scope,
    ) {
      return false
    }
  }

  true
}

fn requests_by_bottleneck(plan: Plan) -> List<List<Size>> {
  claim result.size == plan.bottlenecks.size
  claim every shortfall in plan.shortfalls {
    shortfall.bottleneck < result.size and result[shortfall.bottleneck].has(shortfall.request)
  }

  var groups = List.filled(plan.bottlenecks.size, List<Size>())
  for shortfall in plan.shortfalls { groups[shortfall.bottleneck].push(shortfall.request) }
  groups
}

// Many bottlenecks' areas can overlap, so they're made of whole zones, whose inner links are only
// looked at once. The proof holds however the junctions are divided into zones.
type Zoning { zone_of: List<u32>, zones: List<Zone> }

type Zone {
  // Its links with other zones, apart from the empty pumps that lead out.
  borders: List<Border> = [],
  sources: List<Int> = [],
  // The lowest priority that gets any water here.
  last_rank: Int = Int.min_value(),
}

// A link between two zones, as seen from one of them. It's full if it can bring that one no more.
type Border { link: Int, neighbor: Int, is_full: Bool }

fn Zoning.of(network: Network, requests: [Request], plan: Plan) -> Zoning {
  proved require is_valid_input(network, requests), keeps_limits(network, requests, plan)
  claim is_sound_zoning(network, requests, plan, result)

  components = network.open_ways(plan.flows).strongly_connected_components()
  zone_of = components.labels
  var zones = List.filled(components.count, Zone {})
  for at, link in network.links {
    (from, to) = (zone_of[link.from], zone_of[link.to])
    if from == to { continue }

    flow = plan.flows[at]
    zones[to].borders.push(Border { link: at, neighbor: from, is_full: flow == link.capacity })
    if flow != 0 or link.direction is :two_way {
      is_full = flow == -link.back_capacity()
      zones[from].borders.push(Border { link: at, neighbor: to, is_full })
    }
  }

  for at, junction in network.junctions {
    if junction.counts_as_source() { zones[zone_of[at]].sources.push(at) }
  }

  for at, request in requests {
    edit zone = zones[zone_of[request.junction]]
    if plan.deliveries[at] > 0 { zone.last_rank = max(zone.last_rank, request.rank) }
  }

  Zoning { zone_of, zones }
}

// The bottleneck that's being checked, and the zones in its area. One is reused for them all.
type Scope { links: PositionSet, inflows: PositionSet, area: PositionSet }

// Whether these requests lie in an area that has no supply but the bottleneck's links and inflows,
// and where no lower rank is served.
fn Zoning.accounts_for(
  self,
  network: Network,
  requests: [Request],
  plan: Plan,
  limit: Bottleneck,
  takers: [Size],
  edit scope: Scope,
) -> Bool {
  proved require is_valid_input(network, requests), is_reached(network, plan, limit)
  proved require keeps_limits(network, requests, plan), conserves_water(network, requests, plan)
  proved require is_sound_zoning(network, requests, plan, self)
  claim if result {
    every taker in takers { holds_back(network, requests, plan, limit, taker) }
  }

  scope.links.refill(limit.links)
  scope.inflows.refill(limit.inflows)
  scope.area.refill(takers.map(taker => Int(@zone_of[requests[taker].junction])))
  @extend_upstream(edit scope.area)

  spec area = scope.area.members
  var last_rank = Int.min_value()
  for at, zone in scope.area.members {
    invariant every done in area[..at] {
      0 <= done < @zones.size
        and is_enclosed_zone(@zones[done], limit, area)
        and @zones[done].last_rank <= last_rank
    }

    if not scope.encloses(@zones[zone]) { return false }
    last_rank = max(last_rank, @zones[zone].last_rank)
  }

  for taker in takers {
    request = requests[taker]
    if not scope.area.has(@zone_of[request.junction]) or request.rank < last_rank { return false }
    proof enclosed_area_holds_back(network, requests, plan, self, limit, area, taker)
  }

  true
}

// Adds the zones that could send the area more water. Nothing relies on this being right, since the
// area is then checked.
fn Zoning.extend_upstream(self, edit area: PositionSet) {
  var next = 0
  while area.members.get(next) is some(zone) {
    next += 1
    for border in @zones[zone].borders {
      if not border.is_full { area.add(border.neighbor) }
    }
  }
}

// Whether the bottleneck names all of this zone's sources, and its links with what's outside the
// area, which have to be full.
fn Scope.encloses(self, zone: Zone) -> Bool {
  zone.sources.all(source => @inflows.has(source))
    and zone.borders.all(
      border => @area.has(border.neighbor) or (border.is_full and @links.has(border.link))
    )
}
