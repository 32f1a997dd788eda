// Searches for what holds back each request that falls short. The limits that it finds aren't
// proved, so src/audit/bottlenecks.stet checks them afterward, with zones of its own.
//
// A junction's catchment is all the junctions that could send it more water. Any extra water there
// could reach it, and none from elsewhere can. So its bottleneck is the links into its catchment,
// which are all full, and the sources inside. If a request there falls short, each of those is used
// up, or only has water in a reserve that's closed to it.
import graph
import ./catchment { Catchment }
import ./network { Link, Network, Request }
import ./position_set { PositionSet }
import ./watchlist { Watchlist }

pub data Shortfall {
  // A position in the list of requests.
  request: Size,
  // What was asked for and isn't delivered.
  missing: Int,
  // A position in the plan's list of bottlenecks.
  bottleneck: Size,
}

// Which of a bottleneck's lists have anything in them. With `no_source` none has, since no link
// leads to the request from any source. With `held_in_reserve`, `reserves` has, and the others may.
pub type Cause = full_links | low_inflow | links_and_inflow | no_source | held_in_reserve

// Short of a new link or source, or of raising or opening one of these, a request can only get more
// at the cost of its own rank or a higher one.
pub data Bottleneck {
  cause: Cause,
  // The links that are full, in ascending order.
  links: List<Int>,
  // The sources whose inflow is used up or has run dry, in ascending order.
  inflows: List<Int>,
  // The sources that hold water back, in a reserve that's closed to the request, in ascending
  // order.
  reserves: List<Int> = [],
}

// There's one shortfall for each request that gets less than it asked for, in the requests' order,
// and it says how much less.
pub spec fn lists_shortfalls(
  requests: [Request],
  deliveries: [Int],
  shortfalls: [Shortfall],
) -> Bool {
  deliveries.size >= requests.size
    and shortfalls.map(shortfall => Int(shortfall.request))
      == range_list(0, requests.size).filter(at => deliveries[at] < requests[at].amount)
    and every shortfall in shortfalls {
      shortfall.request < requests.size
        and shortfall.missing == requests[shortfall.request].amount - deliveries[shortfall.request]
    }
}

// Returns the shortfalls and their bottlenecks, given deliveries that can't be improved on.
pub fn explain(
  network: Network,
  requests: [Request],
  deliveries: [Int],
  flows: [Int],
  intakes: [Int],
) -> (List<Shortfall>, List<Bottleneck>) {
  claim lists_shortfalls(requests, deliveries, result.0)

  var junctions = List<Int>()
  for at, request in requests {
    if deliveries[at] < request.amount { junctions.push(request.junction) }
  }

  (numbers, limits) = Survey.of(network, flows, intakes).bottlenecks_at(junctions)
  var shortfalls = List<Shortfall>()
  for at, request in requests {
    missing = request.amount - deliveries[at]
    if missing > 0 {
      shortfalls.push(Shortfall { request: at, missing, bottleneck: numbers[shortfalls.size] })
    }
  }

  (shortfalls, limits)
}

// A zone is a set of junctions that could all send each other water, and so have one catchment.
type Zone {
  sources: List<Int> = [],
  // Its links with other zones that are full or closed, apart from the closed one-way links that
  // lead out.
  borders: List<Int> = [],
  // Whether a closed one-way link leads out.
  has_closed_outlet: Bool = false,
  // The other zones that could send water straight here, or by way of idle zones.
  feeders: List<Int> = [],
  // A zone upstream that's known to have the same bottleneck.
  same_as: Int? = none,
}

type Survey { links: [Link], has_water_left: List<Bool>, zone_of: List<u32>, zones: List<Zone> }

fn Survey.of(network: Network, flows: [Int], intakes: [Int]) -> Survey {
  ways = network.open_ways(flows)
  components = ways.strongly_connected_components()
  zone_of = components.labels

  var zones = List.filled(components.count, Zone {})
  for at, junction in network.junctions {
    if junction.counts_as_source() { zones[zone_of[at]].sources.push(at) }
    for receiver in ways.successors(at) {
      if zone_of[receiver] != zone_of[at] { zones[zone_of[receiver]].feeders.push(zone_of[at]) }
    }
  }

  for at, link in network.links {
    (from, to) = (zone_of[link.from], zone_of[link.to])
    if from == to or flows[at].abs() < link.capacity { continue }

    zones[to].borders.push(at)
    if is_closed_one_way(link) {
      zones[from].has_closed_outlet = true
    } else {
      zones[from].borders.push(at)
    }
  }

  skip_idle_zones(edit zones)
  has_water_left = List.filled_by(intakes.size, at => intakes[at] < network.junctions[at].inflow)
  Survey { links: network.links, has_water_left, zone_of, zones }
}

// The search only looks at full links, since no other can lead into a catchment, and a full link is
// only empty if it's closed. The audit can't rely on that, so its `is_empty_one_way` is wider.
fn is_closed_one_way(link: Link) -> Bool { link.direction is :one_way and link.capacity == 0 }

// A zone with no sources and no full or closed links is idle, and adds no limit to those of its
// feeders. So if they share a bottleneck, it does too, and can be left out of every catchment.
fn skip_idle_zones(edit zones: [Zone]) {
  // A zone's feeders have higher numbers, so they come first.
  for at in reverse 0..zones.size {
    origins = zones[at].feeders.map(feeder => zones[feeder].same_as else feeder)
    edit zone = zones[at]
    is_idle = zone.sources.is_empty() and zone.borders.is_empty() and not zone.has_closed_outlet
    if is_idle and origins.first() is some(origin) and origins.all(other => other == origin) {
      zone.same_as = origin
    }

    zone.feeders = origins
  }
}

// Returns the number of each junction's bottleneck, and the bottlenecks in the order that they
// first come up.
fn Survey.bottlenecks_at(self, junctions: [Int]) -> (List<Size>, List<Bottleneck>) {
  goals = junctions.map(at => @zones[@zone_of[at]].same_as else Int(@zone_of[at]))
  var catalog = Catalog {}
  entries = @tour(goals, edit catalog)
  catalog.in_order_of_use(entries)
}

// Moves one catchment to each of these zones, in an order that keeps the moves short, and enters
// their bottlenecks in the catalog. Returns each goal's entry.
fn Survey.tour(self, goals: [Int], edit catalog: Catalog) -> List<Size> {
  var catchment = Catchment(graph.Graph.of(@zones, (edit ways, zone) => ways.add_all(zone.feeders)))
  places = catchment.tour()

  var limits = Limits.empty(self), entry_of = List.filled(@zones.size, 0)
  for goal in goals.sorted_by(zone => places[zone]) {
    var has_changed = false
    for zone in catchment.move_to([goal]) {
      if limits.update(self, catchment, zone) { has_changed = true }
    }

    entry_of[goal] = catalog.entry_for(limits, has_changed)
  }

  goals.map(goal => entry_of[goal])
}

// The bottlenecks that a tour has met, once each. A bottleneck's entry counts them in the order of
// the tour, and its number, which the caller sees, in the order of the shortfalls.
type Catalog { entries: Map<Bottleneck, Size> = Map(), latest_entry: Size? = none }

// A bottleneck may be long, so it's only listed and looked up again if its limits have changed
// since the last call.
fn Catalog.entry_for(edit self, limits: Limits, has_changed: Bool) -> Size {
  if not has_changed and @latest_entry is some(latest) { return latest }
  entry = @find_or_add(limits.bottleneck())
  @latest_entry = entry
  entry
}

// `get_or_insert` would keep a copy, and the original would leave a gap in the caller's memory
// that's too small for any longer list.
fn Catalog.find_or_add(edit self, take bottleneck: Bottleneck) -> Size {
  if @entries.get(bottleneck) is some(entry) { return entry }
  @entries.put(bottleneck, @entries.size)
  @entries.size - 1
}

// Returns a number for each of these entries, and the bottlenecks by their numbers, which don't
// depend on the tour. Their lists can take gigabytes, so they're moved and never copied.
fn Catalog.in_order_of_use(take self, used: [Size]) -> (List<Size>, List<Bottleneck>) {
  var number_of = Map<Size, Size>()
  numbers = used.map(entry => number_of.get_or_insert(entry, number_of.size))
  var found = (take @entries).into_list(), bottlenecks = List<Bottleneck>()
  found.sort_by_int(((_, entry)) => number_of[entry])
  for (bottleneck, _) in take found { bottlenecks.push(bottleneck) }
  (numbers, bottlenecks)
}

// The links into a catchment, and the sources inside it.
type Limits {
  links: PositionSet,
  inflows: PositionSet,
  reserves: PositionSet,
  closed_one_ways: Watchlist,
}

fn Limits.empty(survey: Survey) -> Limits {
  Limits {
    links: PositionSet(survey.links.size),
    inflows: PositionSet(survey.zone_of.size),
    reserves: PositionSet(survey.zone_of.size),
    closed_one_ways: Watchlist(survey.zones.size, survey.links.size),
  }
}

// Allows for a zone that has joined or left the catchment. Returns whether that changed anything.
fn Limits.update(edit self, survey: Survey, catchment: Catchment, number: Int) -> Bool {
  zone = survey.zones[number]
  var has_changed = not zone.sources.is_empty()
  for source in zone.sources {
    edit list = if survey.has_water_left[source] { @reserves } else { @inflows }
    list.put(source, catchment.has(number))
  }

  var borders = @closed_one_ways.take_all(number)
  borders.extend(zone.borders)
  for at in borders {
    link = survey.links[at]
    (from, to) = (survey.zone_of[link.from], survey.zone_of[link.to])
    if catchment.has(to) and is_closed_one_way(link) { @closed_one_ways.add(from, at) }

    leads_in =
      catchment.has(from) != catchment.has(to) and (catchment.has(to) or link.direction is :two_way)
    if leads_in != @links.has(at) { has_changed = true }
    @links.put(at, leads_in)
  }

  has_changed
}

fn Limits.bottleneck(self) -> Bottleneck {
  (links, inflows) = (@links.members.sorted(), @inflows.members.sorted())
  reserves = @reserves.members.sorted()
  cause = cause_of(not links.is_empty(), not inflows.is_empty(), not reserves.is_empty())
  Bottleneck { cause, links, inflows, reserves }
}

table cause_of(has_links: Bool, has_inflows: Bool, has_reserves: Bool) -> Cause {
  _     | _     | true  => :held_in_reserve
  true  | false | false => :full_links
  false | true  | false => :low_inflow
  true  | true  | false => :links_and_inflow
  false | false | false => :no_source
}
