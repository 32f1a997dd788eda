// Checks a finished plan's bottlenecks, which src/bottlenecks.stet searched for.
//
// That search isn't proved, and this check is. It sees only the input and the plan, and works out
// its own zones, so a slip in the search can't hide itself here. Keep the two apart, even where
// they look alike. The search lists the limits of a catchment. This takes an area, which may be any
// set of zones, and checks that a bottleneck names all that could supply it.
part of audit

pub fn are_limits_reached(network: Network, requests: [Request], plan: Plan) -> Bool {
  claim if result { names_reached_limits(network, requests, plan) }

  for limit in plan.bottlenecks {
    for at in limit.links {
      link = network.links.get(at) else return false
      if plan.flows[at].abs() != link.capacity { return false }
    }

    for at in limit.inflows {
      junction = network.junctions.get(at) else return false
      if not junction.counts_as_source() or plan.intakes[at] != junction.inflow { return false }
    }

    for at in limit.reserves {
      junction = network.junctions.get(at) else return false
      if not junction.plain() <= plan.intakes[at] < junction.inflow { return false }
    }
  }

  // Many shortfalls can share a long list of reserves, so each list is only looked at once.
  last_ranks = plan.bottlenecks.map(limit => last_open_rank(network, limit.reserves))
  for shortfall in plan.shortfalls {
    if shortfall.bottleneck >= plan.bottlenecks.size { return false }

    rank = requests[shortfall.request].rank
    if last_ranks[shortfall.bottleneck] is some(last) and rank <= last { return false }
  }

  true
}

// Returns the lowest priority that any of these sources' reserves is open to.
fn last_open_rank(network: Network, sources: [Int]) -> Int? {
  sources.map(at => network.junctions[at].reserve_rank).max()
}

pub fn are_limits_complete(network: Network, requests: [Request], plan: Plan) -> Bool {
  proved require is_valid_input(network, requests), names_reached_limits(network, requests, plan)
  proved require keeps_limits(network, requests, plan), conserves_water(network, requests, plan)
  claim if result { names_every_limit(network, requests, plan) }

  zoning = Zoning.of(network, requests, plan)
  var area = Area.empty(network, zoning), named = Supplies.empty(network)
  groups = requests_by_bottleneck(plan)

  // The area follows the catchment, and nothing relies on that being right, since it's checked.
  var catchment = Catchment(zoning.feeders(network, plan))
  order = zoning.bottlenecks_along(catchment.tour(), requests, plan)
  for at, number in order {
    invariant is_sound_area(network, plan, zoning, area)
    invariant every shortfall in plan.shortfalls {
      if order[..at].has(shortfall.bottleneck) {
        holds_back(
          network,
          requests,
          plan,
          plan.bottlenecks[shortfall.bottleneck],
          shortfall.request,
        )
      }
    }

    (limit, takers) = (plan.bottlenecks[number], groups[number])
    goals = takers.map(taker => Int(zoning.zone_of[requests[taker].junction]))
    for zone in catchment.move_to(goals) {
      area.put(network, requests, plan, zoning, zone, catchment.has(zone))
    }

    if not area.accounts_for(network, requests, plan, zoning, limit, takers, edit named) {
      return false
    }
  }

  true
}

fn requests_by_bottleneck(plan: Plan) -> List<List<Size>> {
  claim result.size == plan.bottlenecks.size
  claim every shortfall in plan.shortfalls {
    shortfall.bottleneck < result.size and result[shortfall.bottleneck].has(shortfall.request)
  }

  var groups = List.filled(plan.bottlenecks.size, List<Size>())
  for shortfall in plan.shortfalls { groups[shortfall.bottleneck].push(shortfall.request) }
  groups
}

// Many bottlenecks' areas can overlap, so they're made of whole zones, whose inner links are only
// looked at once. The proof holds however the junctions are divided into zones.
type Zoning { zone_of: List<u32>, zones: List<AuditedZone> }

// What the check needs to know of a zone.
type AuditedZone {
  // Its links with other zones, apart from the empty one-way links that lead out.
  borders: List<Int> = [],
  sources: List<Int> = [],
  // The lowest priority that gets any water here.
  last_rank: Int = Int.min_value(),
}

fn Zoning.of(network: Network, requests: [Request], plan: Plan) -> Zoning {
  proved require is_valid_input(network, requests), keeps_limits(network, requests, plan)
  claim is_sound_zoning(network, requests, plan, result)

  components = network.open_ways(plan.flows).strongly_connected_components()
  zone_of = components.labels
  var zones = List.filled(components.count, AuditedZone {})
  for at, link in network.links {
    (from, to) = (zone_of[link.from], zone_of[link.to])
    if from == to { continue }

    zones[to].borders.push(at)
    if not is_empty_one_way(link, plan.flows[at]) { zones[from].borders.push(at) }
  }

  for at, junction in network.junctions {
    if junction.counts_as_source() { zones[zone_of[at]].sources.push(at) }
  }

  for at, request in requests {
    edit zone = zones[zone_of[request.junction]]
    if plan.deliveries[at] > 0 { zone.last_rank = max(zone.last_rank, request.rank) }
  }

  Zoning { zone_of, zones }
}

// Such a link can't bring any water back to where it starts. The search only has to watch those
// that are closed (`is_closed_one_way`), since no link with room leads into a true catchment. The
// check can't assume that its area is one, so it also watches the empty links that have room.
fn is_empty_one_way(link: Link, flow: Int) -> Bool { link.direction is :one_way and flow == 0 }

// Returns a graph with an edge from each zone to each that could send water straight to it.
fn Zoning.feeders(self, network: Network, plan: Plan) -> graph.Graph {
  graph.Graph.filled_by(@zones.size, (edit feeders, zone) => {
    for at in @zones[zone].borders {
      link = network.links[at]
      (from, to) = (@zone_of[link.from], @zone_of[link.to])
      if to == zone and plan.flows[at] < link.capacity { feeders.add(from) }
      if from == zone and plan.flows[at] > -link.back_capacity() { feeders.add(to) }
    }
  })
}

// Returns the bottlenecks' numbers, in the order of their requests' places on a tour of the zones.
fn Zoning.bottlenecks_along(self, places: [Int], requests: [Request], plan: Plan) -> List<Int> {
  claim every number in 0..plan.bottlenecks.size { result.has(number) }

  var turns = List.filled(plan.bottlenecks.size, 0)
  for shortfall in plan.shortfalls {
    turns[shortfall.bottleneck] = places[@zone_of[requests[shortfall.request].junction]]
  }

  List.filled_by(plan.bottlenecks.size, number => number).sorted_by(number => turns[number])
}

// Links and sources that could supply an area, or that a bottleneck names. The sets are reused for
// every bottleneck.
type Supplies { links: PositionSet, sources: PositionSet }

fn Supplies.empty(network: Network) -> Supplies {
  Supplies { links: PositionSet(network.links.size), sources: PositionSet(network.junctions.size) }
}

// Some zones, with all that the check needs to know of them.
type Area {
  has_zone: List<Bool>,
  // The links across its edge, apart from the empty one-way links that lead out, and the sources
  // inside.
  supplies: Supplies,
  empty_one_ways: Watchlist,
  // The last rank and the number of each zone that gets water.
  last_ranks: SortedMap<(Int, Int), ()> = SortedMap(),
}

fn Area.empty(network: Network, zoning: Zoning) -> Area {
  Area {
    has_zone: List.filled(zoning.zones.size, false),
    supplies: Supplies.empty(network),
    empty_one_ways: Watchlist(zoning.zones.size, network.links.size),
  }
}

fn Area.has(self, zoning: Zoning, junction: Int) -> Bool { @has_zone[zoning.zone_of[junction]] }

// Adds a zone or takes it out.
fn Area.put(
  edit self,
  network: Network,
  requests: [Request],
  plan: Plan,
  zoning: Zoning,
  number: Int,
  is_inside: Bool,
) {
  proved require is_sound_zoning(network, requests, plan, zoning)
  proved require is_sound_area(network, plan, zoning, self)
  claim is_sound_area(network, plan, zoning, self)

  zone = zoning.zones[number]
  @has_zone[number] = is_inside
  var borders = @empty_one_ways.take_all(number)
  borders.extend(zone.borders)
  for done, at in borders {
    invariant every other in 0..network.links.size {
      lists_link(network, plan, zoning, self, other) or borders[done..].has(other)
    }

    link = network.links[at]
    (has_from, has_to) = (@has(zoning, link.from), @has(zoning, link.to))
    is_empty = is_empty_one_way(link, plan.flows[at])
    @supplies.links.put(at, has_from != has_to and (has_to or not is_empty))
    if has_to and is_empty { @empty_one_ways.add(zoning.zone_of[link.from], at) }
  }

  for done, source in zone.sources {
    invariant every other in 0..network.junctions.size {
      lists_source(network, zoning, self, other) or zone.sources[done..].has(other)
    }

    @supplies.sources.put(source, @has(zoning, source))
  }

  if zone.last_rank > Int.min_value() {
    entry = (zone.last_rank, number)
    _ = if is_inside { @last_ranks.put(entry, ()) } else { @last_ranks.remove(entry) }
  }
}

// Whether these requests lie in the area, it has no supply but the bottleneck's links and sources,
// and no lower rank is served there.
fn Area.accounts_for(
  self,
  network: Network,
  requests: [Request],
  plan: Plan,
  zoning: Zoning,
  limit: Bottleneck,
  takers: [Size],
  edit named: Supplies,
) -> Bool {
  proved require is_valid_input(network, requests), is_reached(network, plan, limit)
  proved require keeps_limits(network, requests, plan), conserves_water(network, requests, plan)
  proved require is_sound_zoning(network, requests, plan, zoning),
    is_sound_area(network, plan, zoning, self)
  claim if result {
    every taker in takers { holds_back(network, requests, plan, limit, taker) }
  }

  named.links.refill(limit.links)
  named.sources.refill(limit.inflows + limit.reserves)
  if not @supplies.sources.members.all(source => named.sources.has(source)) { return false }
  for at in @supplies.links.members {
    link = network.links[at]
    full = if @has(zoning, link.to) { link.capacity } else { -link.back_capacity() }
    if plan.flows[at] != full or not named.links.has(at) { return false }
  }

  last_rank = @last_ranks.last()?.key.0 else Int.min_value()
  spec inside = range_list(0, network.junctions.size).map(at => is_in_area(zoning, self, at))
  prove encloses(network, plan, limit, inside)
  for taker in takers {
    request = requests[taker]
    if not @has(zoning, request.junction) or request.rank < last_rank { return false }
    proof enclosed_area_holds_back(network, requests, plan, limit, inside, taker)
  }

  true
}
