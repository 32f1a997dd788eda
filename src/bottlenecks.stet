// Names what holds back each request that falls short.
//
// A junction's catchment is all the junctions that could send it more water. Any extra water there
// could reach it, and none from elsewhere can. So its bottleneck is the links into its catchment,
// which are all full, and the inflows inside, which are all used up if it falls short.
import graph
import ./network { Network, Request }

pub data Shortfall {
  // A position in the list of requests.
  request: Size,
  // What was asked for and isn't delivered.
  missing: Int,
  // A position in the plan's list of bottlenecks.
  bottleneck: Size,
}

// Which of a bottleneck's lists have anything in them. With `no_source` neither has, since no link
// leads to the request from any source.
pub type Cause = full_links | low_inflow | links_and_inflow | no_source

// Short of a new link or source, or of raising one of these, a request can only get more at the
// cost of its own rank or a higher one.
pub data Bottleneck {
  cause: Cause,
  // The links that are full, in ascending order.
  links: List<Int>,
  // The sources whose inflow is used up or has run dry, in ascending order.
  inflows: List<Int>,
}

// There's one shortfall for each request that gets less than it asked for, in the requests' order,
// and it says how much less.
pub spec fn lists_shortfalls(
  requests: [Request],
  deliveries: [Int],
  shortfalls: [Shortfall],
) -> Bool {
  deliveries.size >= requests.size
    and shortfalls.map(shortfall => Int(shortfall.request))
      == range_list(0, requests.size).filter(at => deliveries[at] < requests[at].amount)
    and every shortfall in shortfalls {
      shortfall.request < requests.size
        and shortfall.missing == requests[shortfall.request].amount - deliveries[shortfall.request]
    }
}

// Returns the shortfalls and their bottlenecks, given deliveries that can't be improved on.
pub fn explain(
  network: Network,
  requests: [Request],
  deliveries: [Int],
  flows: [Int],
) -> (List<Shortfall>, List<Bottleneck>) {
  claim lists_shortfalls(requests, deliveries, result.0)

  var survey = Survey.of(network, flows), shortfalls = List<Shortfall>()
  for at, request in requests {
    missing = request.amount - deliveries[at]
    if missing > 0 {
      shortfalls.push(Shortfall {
        request: at,
        missing,
        bottleneck: survey.bottleneck_at(request.junction),
      })
    }
  }

  (shortfalls, survey.numbers.keys())
}

// A zone is a set of junctions that could all send each other water, and so have one catchment.
type Zone {
  inflows: List<Int> = [],
  // The links that lead here from other zones.
  entrances: List<Entrance> = [],
  // The other zones that could send water straight here.
  feeders: List<Int> = [],
  // Whether it has no source, and all its links with other zones are open and empty.
  is_idle: Bool = true,
  // A zone upstream that's known to have the same bottleneck.
  same_as: Int? = none,
  bottleneck: Size? = none,
}

type Entrance { link: Int, from_zone: Int }

type Survey {
  zone_of: List<u32>,
  zones: List<Zone>,
  // The bottlenecks found so far, each with its position.
  numbers: Map<Bottleneck, Size> = Map(),
}

fn Survey.of(network: Network, flows: [Int]) -> Survey {
  ways = network.open_ways(flows)
  components = ways.strongly_connected_components()
  zone_of = components.labels

  var zones = List.filled(components.count, Zone {})
  for at, junction in network.junctions {
    if junction.counts_as_source() {
      zones[zone_of[at]].inflows.push(at)
      zones[zone_of[at]].is_idle = false
    }

    for receiver in ways.successors(at) {
      if zone_of[receiver] != zone_of[at] { zones[zone_of[receiver]].feeders.push(zone_of[at]) }
    }
  }

  for at, link in network.links {
    (from, to) = (zone_of[link.from], zone_of[link.to])
    if from == to { continue }
    if flows[at] != 0 or link.capacity == 0 {
      zones[from].is_idle = false
      zones[to].is_idle = false
    }

    zones[to].entrances.push(Entrance { link: at, from_zone: from })
    if link.direction is :two_way {
      zones[from].entrances.push(Entrance { link: at, from_zone: to })
    }
  }

  match_idle_zones(edit zones)
  Survey { zone_of, zones }
}

// An idle zone adds no limit to those of its feeders, so if they share a bottleneck, it does too.
// Without this, each junction along a dry canal would search all the way back up it.
fn match_idle_zones(edit zones: [Zone]) {
  // A zone's feeders have higher numbers, so they come first.
  for at in reverse 0..zones.size {
    if not zones[at].is_idle { continue }

    origins = zones[at].feeders.map(feeder => zones[feeder].same_as else feeder)
    if origins.first() is some(origin) and origins.all(other => other == origin) {
      zones[at].same_as = origin
    }
  }
}

fn Survey.bottleneck_at(edit self, junction: Int) -> Size {
  own_zone = Int(@zone_of[junction])
  zone = @zones[own_zone].same_as else own_zone
  if @zones[zone].bottleneck is some(known) { return known }

  number = @numbers.get_or_insert(@limits_of(zone), @numbers.size)
  @zones[zone].bottleneck = number
  number
}

fn Survey.limits_of(self, zone: Int) -> Bottleneck {
  catchment = graph.reachable([zone], member => @zones[member].feeders)
  var links = List<Int>(), inflows = List<Int>()
  for member in catchment {
    inflows.extend(@zones[member].inflows)
    for entrance in @zones[member].entrances {
      if not catchment.has(entrance.from_zone) { links.push(entrance.link) }
    }
  }

  links.sort()
  inflows.sort()
  Bottleneck { cause: cause_of(not links.is_empty(), not inflows.is_empty()), links, inflows }
}

table cause_of(has_links: Bool, has_inflows: Bool) -> Cause {
  true  | false => :full_links
  false | true  => :low_inflow
  true  | true  => :links_and_inflow
  false | false => :no_source
}
