// Divides scarce fresh water through a network of canals by priority of use.
import ./src/bottlenecks { Bottleneck, Shortfall }
import ./src/circles
import ./src/network { Network, Problem, Request, validate }
import ./src/sharing

pub data Plan {
  // What each request gets.
  deliveries: List<Int>,
  // What each link carries. It's negative where a two-way link runs from `to` back to `from`.
  flows: List<Int>,
  // How much of each junction's inflow is drawn.
  intakes: List<Int>,
  // One for each request that gets less than it asked for, in the requests' order.
  shortfalls: List<Shortfall>,
  // What the shortfalls refer to. No two are the same.
  bottlenecks: List<Bottleneck>,
}

// Serves each rank in turn with all the water that can reach it, and shares a rank's shortage in
// proportion to its requests, as far as the links allow. It keeps nothing between calls.
export fn allocate(network: Network, requests: [Request]) -> Plan fails Problem {
  validate(network, requests)
  var division = sharing.divide(network, requests)
  circles.remove(network.junctions.size, network.links, edit division.flows)
  intakes = intakes_for(network, requests, division)
  (shortfalls, limits) = bottlenecks.explain(network, requests, division.deliveries, division.flows)
  Plan {
    deliveries: division.deliveries,
    flows: division.flows,
    intakes,
    shortfalls,
    bottlenecks: limits,
  }
}

// Says what's wrong with the input, in English.
export fn describe(problem: Problem) -> Text { "{problem}" }

fn intakes_for(network: Network, requests: [Request], division: sharing.Division) -> List<Int> {
  var intakes = List.filled(network.junctions.size, 0)
  for at, request in requests { intakes[request.junction] += division.deliveries[at] }
  for at, link in network.links {
    intakes[link.from] += division.flows[at]
    intakes[link.to] -= division.flows[at]
  }

  intakes
}
