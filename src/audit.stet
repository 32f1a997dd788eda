// Checks a finished plan. The search that made it isn't proved, but a plan that passes these checks
// is proved to keep the rules.
part proofs/areas, proofs/circles, proofs/ranks

import graph
import ./network { Network, Request, is_valid_input }
import ./plan {
  Plan, conserves_water, has_no_circle, is_stream, keeps_limits, respects_ranks, served_down_to,
  total_at,
}

pub fn is_within_limits(network: Network, requests: [Request], plan: Plan) -> Bool {
  claim result == keeps_limits(network, requests, plan)

  if plan.deliveries.size != requests.size
      or plan.flows.size != network.links.size
      or plan.intakes.size != network.junctions.size {
    return false
  }

  for at, request in requests {
    if not 0 <= plan.deliveries[at] <= request.amount { return false }
  }

  for at, link in network.links {
    if link.capacity < 0 or not -link.back_capacity() <= plan.flows[at] <= link.capacity {
      return false
    }
  }

  for at, junction in network.junctions {
    if not 0 <= plan.intakes[at] <= junction.inflow { return false }
  }

  true
}

pub fn is_balanced(network: Network, requests: [Request], plan: Plan) -> Bool {
  claim result == conserves_water(network, requests, plan)

  count = plan.intakes.size
  arriving = totals(count, network.links.map(link => link.to), plan.flows)
  leaving = totals(count, network.links.map(link => link.from), plan.flows)
  used = totals(count, requests.map(request => request.junction), plan.deliveries)
  for at, intake in plan.intakes {
    if arriving[at] + intake != leaving[at] + used[at] { return false }
  }

  true
}

fn totals(junction_count: Size, places: [Int], amounts: [Int]) -> List<i128> {
  claim result.size == junction_count
  claim every junction, total in result { total == total_at(junction, places, amounts) }

  var sums = List.filled(junction_count, i128(0))
  for at, place in places {
    invariant every junction, total in sums { total == total_at(junction, places[..at], amounts) }

    sums[place] += amounts[at]
  }

  sums
}

pub fn is_free_of_circles(network: Network, plan: Plan) -> Bool {
  claim if result { has_no_circle(network, plan) }

  heights = heights_along_flows(network, plan.flows)
  if not runs_downhill(network, plan, heights) { return false }
  proof downhill_rules_out_circles(network, plan, heights)
  true
}

// Numbers the junctions so that water runs from higher to lower, except within a circle. Nothing
// relies on this being right, since `runs_downhill` checks it.
fn heights_along_flows(network: Network, flows: [Int]) -> List<u32> {
  var streams = List<(Int, Int)>()
  for at, link in network.links {
    if flows[at] > 0 { streams.push((link.from, link.to)) }
    if flows[at] < 0 { streams.push((link.to, link.from)) }
  }

  water = graph.Graph.from_edges(network.junctions.size, streams)
    else panic("over 2^30 junctions or links")
  water.strongly_connected_components().labels
}

fn runs_downhill(network: Network, plan: Plan, heights: [u32]) -> Bool {
  claim if result { are_sound_heights(network, plan, heights) }

  for at, link in network.links {
    if plan.flows[at] > 0 and heights[link.from] <= heights[link.to] { return false }
    if plan.flows[at] < 0 and heights[link.to] <= heights[link.from] { return false }
  }

  true
}

// Whether no water could be moved, or drawn, to reduce a higher rank's shortage.
pub fn is_by_rank(network: Network, requests: [Request], plan: Plan) -> Bool {
  proved require is_valid_input(network, requests)
  proved require keeps_limits(network, requests, plan), conserves_water(network, requests, plan)
  claim if result { respects_ranks(network, requests, plan) }

  needs = needs_within_reach(network, requests, plan)
  if not needs_hold(network, requests, plan, needs) { return false }
  proof needs_settle_ranks(network, requests, plan, needs)
  true
}

// Returns, for each junction, the highest rank that falls short anywhere it could send more water.
// Nothing relies on this being right, since `needs_hold` checks it.
fn needs_within_reach(network: Network, requests: [Request], plan: Plan) -> List<Int?> {
  var unmet = List<Request>()
  for at, request in requests {
    if plan.deliveries[at] < request.amount { unmet.push(request) }
  }

  unmet.sort_by_int(request => request.rank)

  // allow(slow-guard): it's one pass over the goals, which the search makes anyway.
  goals = network.open_ways(plan.flows).first_goal(unmet.map(request => request.junction))
  goals.map(goal => goal.map(at => unmet[at].rank))
}

// Whether the first need is at least as urgent as the second.
fn covers(need: Int?, other: Int?) -> Bool {
  rank = other else return true
  need is some(own) and own <= rank
}

// Checks that each shortage is felt wherever water could come from to relieve it, and that in those
// places no inflow is left undrawn, and no lower rank is served.
fn needs_hold(network: Network, requests: [Request], plan: Plan, needs: [Int?]) -> Bool {
  claim if result { are_sound_needs(network, requests, plan, needs) }

  if needs.size != network.junctions.size { return false }
  for at, link in network.links {
    flow = plan.flows[at]
    if flow < link.capacity and not covers(needs[link.from], needs[link.to]) { return false }
    if flow > -link.back_capacity() and not covers(needs[link.to], needs[link.from]) {
      return false
    }
  }

  for at, junction in network.junctions {
    if needs[at] is not none and plan.intakes[at] < junction.inflow { return false }
  }

  for at, request in requests {
    need = needs[request.junction]
    if plan.deliveries[at] < request.amount and not covers(need, request.rank) { return false }
    if plan.deliveries[at] > 0 and not covers(request.rank, need) { return false }
  }

  true
}
