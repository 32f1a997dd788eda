// Divides scarce fresh water through a network of canals by priority of use.
import ./src/audit
import ./src/bottlenecks { lists_shortfalls }
import ./src/circles
import ./src/network { Network, Problem, Request, is_first_problem, is_valid_input, validate }
import ./src/plan {
  Plan, conserves_water, draws_in_sequence, has_no_circle, ignores_closed_reserves, keeps_limits,
  names_every_limit, names_reached_limits, pumps_least, respects_ranks, shares_in_proportion,
  spares_reserves,
}
import ./src/pumping { Prices }
import ./src/savings
import ./src/sharing { Division }

// Serves each rank in turn with all the water that can reach it, and shares a rank's shortage in
// proportion to its requests, as far as the links allow. It draws on the sources in their order,
// and on reserves last. Where that leaves a choice, it pumps as little as it can. It keeps nothing
// between calls.
export fn allocate(network: Network, requests: [Request]) -> Plan fails Problem {
  claim succeeds == is_valid_input(network, requests)
  claim if fails problem { is_first_problem(network, requests, problem) }
  claim if succeeds { keeps_limits(network, requests, result) }
  claim if succeeds { conserves_water(network, requests, result) }
  claim if succeeds { has_no_circle(network, result) }
  claim if succeeds { respects_ranks(network, requests, result) }
  claim if succeeds { ignores_closed_reserves(network, requests, result) }
  claim if succeeds { shares_in_proportion(network, requests, result) }
  claim if succeeds { draws_in_sequence(network, requests, result) }
  claim if succeeds { spares_reserves(network, requests, result) }
  claim if succeeds { pumps_least(network, requests, result) }
  claim if succeeds {
    result.deliveries == share_with_savings(network.unmarked().sorted(), requests).deliveries
  }

  claim if succeeds {
    lists_shortfalls(requests, result.deliveries, result.shortfalls)
  }

  claim if succeeds { names_reached_limits(network, requests, result) }
  claim if succeeds { names_every_limit(network, requests, result) }

  validate(network, requests)
  (plan, prices) = draw_up(network, requests)
  if not audit.is_within_limits(network, requests, plan) { panic("the plan breaks a limit") }
  if not audit.is_balanced(network, requests, plan) { panic("the plan gains or loses water") }
  if not audit.is_free_of_circles(network, plan) { panic("the plan runs water in a circle") }
  if not audit.is_fair_and_in_sequence(network, requests, plan) {
    panic("the plan passes over a greater need, or draws water out of turn")
  }

  if not audit.is_thrifty(network, requests, plan, prices) {
    panic("the plan pumps more than it has to")
  }

  if not audit.are_limits_reached(network, requests, plan) {
    panic("the plan names a limit that isn't reached")
  }

  if not audit.are_limits_complete(network, requests, plan) {
    panic("the plan leaves a limit out of a bottleneck")
  }

  plan
}

// Says what's wrong with the input, in English.
export fn describe(problem: Problem) -> Text { "{problem}" }

// Searches for the plan, and returns it with the prices that show that it pumps least.
fn draw_up(network: Network, requests: [Request]) -> (Plan, Prices) {
  claim result.0.deliveries == share_with_savings(network.unmarked().sorted(), requests).deliveries

  // Water is routed over sorted links, so that takes the same steps however they were listed.
  listing = network.sorted_listing()
  sorted = network.relisted(listing)
  var division = share_ignoring_pumps(network, sorted, requests)
  prices = remove_waste(sorted, requests, edit division)

  intakes = intakes_for(sorted, requests, division)
  flows = in_callers_listing(division.flows, listing)
  (plan_for(network, requests, division.deliveries, flows, intakes), prices)
}

// Shares the water without seeing which links are pumped, so that those can't change a delivery.
// The flows are for the links of `sorted`. They fit those because marks only decide between links
// that are otherwise the same (see `sorted_listing`), so each place has the same link either way.
fn share_ignoring_pumps(network: Network, sorted: Network, requests: [Request]) -> Division {
  proved require sorted == network.sorted()
  claim result == share_with_savings(network.unmarked().sorted(), requests)

  // This only saves time and memory. With no marks to take off, a second sort would give `sorted`.
  if not network.has_pumps() { return share_with_savings(sorted, requests) }

  // The marks come off before the sort, so that the proof needn't know how that breaks ties.
  share_with_savings(network.unmarked().sorted(), requests)
}

// Shares the water among the requests and the savings, which stand for orders and reserves, and
// returns just the requests' deliveries.
fn share_with_savings(network: Network, requests: [Request]) -> Division {
  var division = sharing.divide(network, savings.add_to(requests, network))
  division.deliveries.truncate(requests.size)
  division
}

// Changes the flows so that none runs in a circle, and as little as possible is pumped. Returns the
// prices that show that, which aren't needed if no pump runs. It's inline because a frame of its
// own adds to the stack that the C header asks callers for.
inline fn remove_waste(network: Network, requests: [Request], edit division: Division) -> Prices {
  circles.remove(network.junctions.size, network.links, edit division.flows)
  if not network.runs_a_pump(division.flows) { return Prices {} }

  intakes = intakes_for(network, requests, division)
  prices = pumping.minimize(network, intakes, edit division.flows)
  circles.remove(network.junctions.size, network.links, edit division.flows)
  prices
}

fn intakes_for(network: Network, requests: [Request], division: Division) -> List<Int> {
  var intakes = List.filled(network.junctions.size, 0)
  for at, request in requests { intakes[request.junction] += division.deliveries[at] }
  for at, link in network.links {
    intakes[link.from] += division.flows[at]
    intakes[link.to] -= division.flows[at]
  }

  intakes
}

// Undoes `Network.relisted` for a list of flows.
fn in_callers_listing(flows: [Int], listing: [Int]) -> List<Int> {
  var restored = List.filled(listing.size, 0)
  for place, at in listing { restored[at] = flows[place] }
  restored
}

// Completes a plan with what follows from its deliveries, flows and intakes.
fn plan_for(
  network: Network,
  requests: [Request],
  take deliveries: List<Int>,
  take flows: List<Int>,
  take intakes: List<Int>,
) -> Plan {
  claim result.deliveries == deliveries

  reserve_intakes =
    List.filled_by(intakes.size, at => max(intakes[at] - network.junctions[at].plain(), 0))
  (shortfalls, limits) = bottlenecks.explain(network, requests, deliveries, flows, intakes)
  Plan { deliveries, flows, intakes, shortfalls, bottlenecks: limits, reserve_intakes }
}
