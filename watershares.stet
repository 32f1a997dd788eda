// Divides scarce fresh water through a network of canals by priority of use.
import ./src/audit
import ./src/bottlenecks { lists_shortfalls }
import ./src/circles
import ./src/network { Network, Problem, Request, is_first_problem, is_valid_input, validate }
import ./src/plan {
  Plan, conserves_water, draws_in_sequence, has_no_circle, ignores_closed_reserves, keeps_limits,
  names_every_limit, names_reached_limits, pumps_least, respects_ranks, shares_in_proportion,
  spares_reserves,
}
import ./src/pumping { Prices }
import ./src/savings
import ./src/sharing

// Serves each rank in turn with all the water that can reach it, and shares a rank's shortage in
// proportion to its requests, as far as the links allow. It draws on the sources in their order,
// and on reserves last. Where that leaves a choice, it pumps as little as it can. It keeps nothing
// between calls.
export fn allocate(network: Network, requests: [Request]) -> Plan fails Problem {
  claim succeeds == is_valid_input(network, requests)
  claim if fails problem { is_first_problem(network, requests, problem) }
  claim if succeeds { keeps_limits(network, requests, result) }
  claim if succeeds { conserves_water(network, requests, result) }
  claim if succeeds { has_no_circle(network, result) }
  claim if succeeds { respects_ranks(network, requests, result) }
  claim if succeeds { ignores_closed_reserves(network, requests, result) }
  claim if succeeds { shares_in_proportion(network, requests, result) }
  claim if succeeds { draws_in_sequence(network, requests, result) }
  claim if succeeds { spares_reserves(network, requests, result) }
  claim if succeeds { pumps_least(network, requests, result) }
  claim if succeeds {
    result.deliveries == divide(network.unmarked().sorted(), requests).deliveries
  }

  claim if succeeds {
    lists_shortfalls(requests, result.deliveries, result.shortfalls)
  }

  claim if succeeds { names_reached_limits(network, requests, result) }
  claim if succeeds { names_every_limit(network, requests, result) }

  validate(network, requests)
  (plan, prices) = draw_up(network, requests)
  if not audit.is_within_limits(network, requests, plan) { panic("the plan breaks a limit") }
  if not audit.is_balanced(network, requests, plan) { panic("the plan gains or loses water") }
  if not audit.is_free_of_circles(network, plan) { panic("the plan runs water in a circle") }
  if not audit.is_fair(network, requests, plan) {
    panic("the plan passes over a greater need, or draws water out of turn")
  }

  if not audit.is_thrifty(network, requests, plan, prices) {
    panic("the plan pumps more than it has to")
  }

  if not audit.are_limits_reached(network, requests, plan) {
    panic("the plan names a limit that isn't reached")
  }

  if not audit.are_limits_complete(network, requests, plan) {
    panic("the plan leaves a limit out of a bottleneck")
  }

  plan
}

// Says what's wrong with the input, in English.
export fn describe(problem: Problem) -> Text { "{problem}" }

fn draw_up(network: Network, requests: [Request]) -> (Plan, Prices) {
  claim result.0.deliveries == divide(network.unmarked().sorted(), requests).deliveries

  // The search only sees sorted links, so it takes the same steps however they were listed.
  order = network.link_order()
  sorted = network.relisted(order)

  // Sharing never sees which links are pumped, so that can't change a delivery.
  var division = if network.has_pumps() {
    divide(network.unmarked().sorted(), requests)
  } else {
    divide(sorted, requests)
  }

  circles.remove(sorted.junctions.size, sorted.links, edit division.flows)
  var intakes = intakes_for(sorted, requests, division), prices = Prices {}
  if sorted.runs_a_pump(division.flows) {
    prices = pumping.minimize(sorted, intakes, edit division.flows)
    circles.remove(sorted.junctions.size, sorted.links, edit division.flows)
    intakes = intakes_for(sorted, requests, division)
  }

  var flows = List.filled(order.size, 0)
  for place, at in order { flows[at] = division.flows[place] }

  reserve_intakes =
    List.filled_by(intakes.size, at => max(intakes[at] - network.junctions[at].plain(), 0))
  (shortfalls, limits) = bottlenecks.explain(network, requests, division.deliveries, flows, intakes)
  plan = Plan {
    deliveries: division.deliveries,
    flows,
    intakes,
    shortfalls,
    bottlenecks: limits,
    reserve_intakes,
  }

  (plan, prices)
}

fn divide(network: Network, requests: [Request]) -> sharing.Division {
  var division = sharing.divide(network, savings.add_to(requests, network))
  division.deliveries.truncate(requests.size)
  division
}

fn intakes_for(network: Network, requests: [Request], division: sharing.Division) -> List<Int> {
  var intakes = List.filled(network.junctions.size, 0)
  for at, request in requests { intakes[request.junction] += division.deliveries[at] }
  for at, link in network.links {
    intakes[link.from] += division.flows[at]
    intakes[link.to] -= division.flows[at]
  }

  intakes
}
