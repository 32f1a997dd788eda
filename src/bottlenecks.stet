// Names what holds back each request that falls short.
//
// A junction's catchment is all the junctions that could send it more water. Any extra water there
// could reach it, and none from elsewhere can. So its bottleneck is the links into its catchment,
// which are all full, and the inflows inside, which are all used up if it falls short.
import graph
import ./network { Network, Request }

pub data Shortfall {
  // A position in the list of requests.
  request: Size,
  // What was asked for and isn't delivered.
  missing: Int,
  // A position in the plan's list of bottlenecks.
  bottleneck: Size,
}

// Which of a bottleneck's lists have anything in them. With `no_source` neither has, since no link
// leads to the request from any junction with an inflow.
pub type Cause = full_links | low_inflow | links_and_inflow | no_source

// Unless one of these is raised, a request can only get more at the cost of its own rank or a
// higher one.
pub data Bottleneck {
  cause: Cause,
  // The links that are full, in ascending order.
  links: List<Int>,
  // The junctions whose inflow is used up, in ascending order.
  inflows: List<Int>,
}

// Returns the shortfalls and their bottlenecks, given deliveries that can't be improved on.
pub fn explain(
  network: Network,
  requests: [Request],
  deliveries: [Int],
  flows: [Int],
) -> (List<Shortfall>, List<Bottleneck>) {
  var survey = Survey.of(network, flows), shortfalls = List<Shortfall>()
  for at, request in requests {
    missing = request.amount - deliveries[at]
    if missing > 0 {
      shortfalls.push(Shortfall {
        request: at,
        missing,
        bottleneck: survey.bottleneck_at(request.junction),
      })
    }
  }

  (shortfalls, survey.numbers.keys())
}

// A zone is a set of junctions that could all send each other water, and so have one catchment.
type Zone {
  inflows: List<Int> = [],
  // The links that lead here from other zones.
  entrances: List<Entrance> = [],
  // The other zones that could send water straight here.
  feeders: List<Int> = [],
  bottleneck: Size? = none,
}

type Entrance { link: Int, from_zone: Int }

type Survey {
  zone_of: List<u32>,
  zones: List<Zone>,
  // The bottlenecks found so far, each with its position.
  numbers: Map<Bottleneck, Size> = Map(),
}

fn Survey.of(network: Network, flows: [Int]) -> Survey {
  ways = network.open_ways(flows)
  components = ways.strongly_connected_components()
  zone_of = components.labels

  var zones = List.filled(components.count, Zone {})
  for at, junction in network.junctions {
    if junction.inflow > 0 { zones[zone_of[at]].inflows.push(at) }
    for receiver in ways.successors(at) {
      if zone_of[receiver] != zone_of[at] { zones[zone_of[receiver]].feeders.push(zone_of[at]) }
    }
  }

  for at, link in network.links {
    (from, to) = (zone_of[link.from], zone_of[link.to])
    if from == to { continue }
    zones[to].entrances.push(Entrance { link: at, from_zone: from })
    if link.direction is :two_way {
      zones[from].entrances.push(Entrance { link: at, from_zone: to })
    }
  }

  Survey { zone_of, zones }
}

fn Survey.bottleneck_at(edit self, junction: Int) -> Size {
  zone = @zone_of[junction]
  if @zones[zone].bottleneck is some(known) { return known }

  number = @numbers.get_or_insert(@limits_of(zone), @numbers.size)
  @zones[zone].bottleneck = number
  number
}

fn Survey.limits_of(self, zone: Int) -> Bottleneck {
  catchment = graph.reachable([zone], member => @zones[member].feeders)
  var links = List<Int>(), inflows = List<Int>()
  for member in catchment {
    inflows.extend(@zones[member].inflows)
    for entrance in @zones[member].entrances {
      if not catchment.has(entrance.from_zone) { links.push(entrance.link) }
    }
  }

  links.sort()
  inflows.sort()
  Bottleneck { cause: cause_of(not links.is_empty(), not inflows.is_empty()), links, inflows }
}

table cause_of(has_links: Bool, has_inflows: Bool) -> Cause {
  true  | false => :full_links
  false | true  => :low_inflow
  true  | true  => :links_and_inflow
  false | false => :no_source
}
