// Checks a finished plan. The search that made it isn't proved, but a plan that passes these checks
// is proved to keep the rules in src/plan.stet.
//
// The checks on limits, balance and circles are here. Those on needs, the sequence of drawing,
// pumping and bottlenecks each have a file in audit/, and proofs/ says why passing them is enough.
part audit/bottlenecks
part audit/needs
part audit/pumping
part audit/sequence
part proofs/areas
part proofs/bottlenecks
part proofs/circles
part proofs/pumping
part proofs/ranks
part proofs/sequence
part proofs/shares

import graph
import sorted { SortedMap }
import ./bottlenecks { Bottleneck }
import ./catchment { Catchment }
import ./network { Junction, Link, Network, Request, is_valid_input }
import ./plan {
  Plan, can_spare, conserves_water, delivers_the_same, drawn_at, drawn_closed_to,
  drawn_from_reserves, drawn_up_to, draws_in_sequence, draws_the_same, from_plain, from_reserve,
  gain, given_at, given_up_to, has_no_circle, holds_back, ignores_closed_reserves, is_reached,
  keeps_limits, look_the_same_to, names_every_limit, names_reached_limits, open_water, plain_water,
  pumped_in_all, pumps_least, raises_only_others, respects_ranks, runs_along, served_down_to,
  shares_in_proportion, spares_reserves, takes_closed_water, takes_held_water, total_at,
}
import ./position_set { PositionSet }
import ./pumping { Prices }
import ./sequence { Step, first_step, plain_step, reserve_step }
import ./watchlist { Watchlist }

pub fn is_within_limits(network: Network, requests: [Request], plan: Plan) -> Bool {
  claim result == keeps_limits(network, requests, plan)

  if plan.deliveries.size != requests.size
      or plan.flows.size != network.links.size
      or plan.intakes.size != network.junctions.size
      or plan.reserve_intakes.size != network.junctions.size {
    return false
  }

  for at, request in requests {
    if not 0 <= plan.deliveries[at] <= request.amount { return false }
  }

  for at, link in network.links {
    if link.capacity < 0 or not -link.back_capacity() <= plan.flows[at] <= link.capacity {
      return false
    }
  }

  for at, junction in network.junctions {
    (intake, reserve_intake) = (plan.intakes[at], plan.reserve_intakes[at])
    if not 0 <= intake <= junction.inflow { return false }
    if not 0 <= reserve_intake <= junction.reserved() { return false }
    if not 0 <= intake - reserve_intake <= junction.plain() { return false }
  }

  true
}

pub fn is_balanced(network: Network, requests: [Request], plan: Plan) -> Bool {
  claim result == conserves_water(network, requests, plan)

  count = plan.intakes.size
  arriving = totals(count, network.links.map(link => link.to), plan.flows)
  leaving = totals(count, network.links.map(link => link.from), plan.flows)
  used = totals(count, requests.map(request => request.junction), plan.deliveries)
  for at, intake in plan.intakes {
    if arriving[at] + intake != leaving[at] + used[at] { return false }
  }

  true
}

fn totals(junction_count: Size, places: [Int], amounts: [Int]) -> List<i128> {
  claim result.size == junction_count
  claim every junction, total in result { total == total_at(junction, places, amounts) }

  var sums = List.filled(junction_count, i128(0))
  for at, place in places {
    invariant every junction, total in sums { total == total_at(junction, places[..at], amounts) }

    sums[place] += amounts[at]
  }

  sums
}

pub fn is_free_of_circles(network: Network, plan: Plan) -> Bool {
  claim if result { has_no_circle(network, plan) }

  heights = heights_along_flows(network, plan.flows)
  if not runs_downhill(network, plan, heights) { return false }
  proof downhill_rules_out_circles(network, plan, heights)
  true
}

// Numbers the junctions so that water runs from higher to lower, except within a circle. Nothing
// relies on this being right, since `runs_downhill` checks it.
fn heights_along_flows(network: Network, flows: [Int]) -> List<u32> {
  var edges = List<(Int, Int)>()
  for at, link in network.links {
    if flows[at] > 0 { edges.push((link.from, link.to)) }
    if flows[at] < 0 { edges.push((link.to, link.from)) }
  }

  water =
    graph.Graph.from_edges(network.junctions.size, edges) else panic("over 2^30 junctions or links")
  water.strongly_connected_components().labels
}

fn runs_downhill(network: Network, plan: Plan, heights: [u32]) -> Bool {
  claim if result { are_sound_heights(network, plan, heights) }

  for at, link in network.links {
    if plan.flows[at] > 0 and heights[link.from] <= heights[link.to] { return false }
    if plan.flows[at] < 0 and heights[link.to] <= heights[link.from] { return false }
  }

  true
}

// Whether no water could be moved, or drawn, to reduce the shortage of a higher rank, or of a peer
// that's worse off, or to spare water that comes later in the sequence. These are checked together
// because the rules on ranks need both: only the steps show that no rank gets a closed reserve.
pub fn is_fair_and_in_sequence(network: Network, requests: [Request], plan: Plan) -> Bool {
  proved require is_valid_input(network, requests)
  proved require keeps_limits(network, requests, plan), conserves_water(network, requests, plan)
  claim if result { respects_ranks(network, requests, plan) }
  claim if result { ignores_closed_reserves(network, requests, plan) }
  claim if result { shares_in_proportion(network, requests, plan) }
  claim if result { draws_in_sequence(network, requests, plan) }
  claim if result { spares_reserves(network, requests, plan) }

  needs = needs_within_reach(network, requests, plan)
  if not needs_hold(network, requests, plan, needs) { return false }

  steps = steps_within_reach(network, plan)
  if not steps_hold(network, requests, plan, steps) { return false }
  proof needs_settle_ranks(network, requests, plan, needs, steps)
  proof needs_settle_shares(network, requests, plan, needs)
  proof steps_settle_draws(network, requests, plan, steps)
  true
}
