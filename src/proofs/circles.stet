// Why water that only runs downhill never comes back.
part of audit

spec fn height_of(heights: [u32], junction: Int) -> Int { heights.get(junction) else 0 }

spec fn are_sound_heights(network: Network, plan: Plan, heights: [u32]) -> Bool {
  every at, link in network.links {
    flow = plan.flows.get(at) else 0
    fall = height_of(heights, link.from) - height_of(heights, link.to)
    (flow <= 0 or fall > 0) and (flow >= 0 or fall < 0)
  }
}

proof fn route_ends_lower(network: Network, plan: Plan, heights: [u32], route: [Int], at: Int) {
  require are_sound_heights(network, plan, heights), runs_along(network, plan, route)
  require 0 < at < route.size
  claim height_of(heights, route[at]) < height_of(heights, route[0])

  if at > 1 { route_ends_lower(network, plan, heights, route, at - 1) }
}

proof fn downhill_rules_out_circles(network: Network, plan: Plan, heights: [u32]) {
  require are_sound_heights(network, plan, heights)
  claim has_no_circle(network, plan)

  prove every route: List<Int> {
    if route.size > 1 and runs_along(network, plan, route) { route[0] != route[route.size - 1] }
  } by {
    route_ends_lower(network, plan, heights, route, route.size - 1)
  }
}
