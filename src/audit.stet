// Checks a finished plan. The search that made it isn't proved, but a plan that passes these checks
// is proved to keep the rules.
import ./network { Network, Request }
import ./plan { Plan, conserves_water, keeps_limits, total_at }

pub fn is_within_limits(network: Network, requests: [Request], plan: Plan) -> Bool {
  claim result == keeps_limits(network, requests, plan)

  if plan.deliveries.size != requests.size
      or plan.flows.size != network.links.size
      or plan.intakes.size != network.junctions.size {
    return false
  }

  for at, request in requests {
    if not 0 <= plan.deliveries[at] <= request.amount { return false }
  }

  for at, link in network.links {
    if link.capacity < 0 or not -link.back_capacity() <= plan.flows[at] <= link.capacity {
      return false
    }
  }

  for at, junction in network.junctions {
    if not 0 <= plan.intakes[at] <= junction.inflow { return false }
  }

  true
}

pub fn is_balanced(network: Network, requests: [Request], plan: Plan) -> Bool {
  claim result == conserves_water(network, requests, plan)

  count = plan.intakes.size
  arriving = totals(count, network.links.map(link => link.to), plan.flows)
  leaving = totals(count, network.links.map(link => link.from), plan.flows)
  used = totals(count, requests.map(request => request.junction), plan.deliveries)
  for at, intake in plan.intakes {
    if arriving[at] + intake != leaving[at] + used[at] { return false }
  }

  true
}

fn totals(junction_count: Size, places: [Int], amounts: [Int]) -> List<i128> {
  claim result.size == junction_count
  claim every junction, total in result { total == total_at(junction, places, amounts) }

  var sums = List.filled(junction_count, i128(0))
  for at, place in places {
    invariant sums.size == junction_count
    invariant every junction, total in sums { total == total_at(junction, places[..at], amounts) }

    sums[place] += amounts[at]
  }

  sums
}
