// Checks a finished plan's bottlenecks.
part of audit

pub fn are_limits_reached(network: Network, plan: Plan) -> Bool {
  claim if result { names_reached_limits(network, plan) }

  for shortfall in plan.shortfalls {
    if shortfall.bottleneck >= plan.bottlenecks.size { return false }
  }

  for limit in plan.bottlenecks {
    for at in limit.links {
      link = network.links.get(at) else return false
      if plan.flows[at].abs() != link.capacity { return false }
    }

    for at in limit.inflows {
      junction = network.junctions.get(at) else return false
      if not junction.counts_as_source() or plan.intakes[at] != junction.inflow { return false }
    }
  }

  true
}
