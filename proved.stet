// Rules that compare two calls of `allocate`. Nothing runs these, and they're only here to be
// proved.
import ./src/network { Network, Problem, Request }
import ./src/plan { Plan, differ_only_in_pumps, look_the_same_to, served_at }
import ./watershares { allocate }

// A rank gets as much in all as it would if the reserves closed to it didn't exist, and those open
// to it were plain water, and whatever the orders are.
pub fn closed_reserves_change_nothing(
  network: Network,
  other: Network,
  requests: [Request],
  rank: Int,
) -> (Plan, Plan) fails Problem {
  claim if succeeds and look_the_same_to(rank, network, other) {
    served_at(rank, requests, result.0) == served_at(rank, requests, result.1)
  }

  (allocate(network, requests), allocate(other, requests))
}

// Marking links as pumped never changes what anybody receives.
pub fn pumps_change_no_delivery(
  network: Network,
  other: Network,
  requests: [Request],
) -> (Plan, Plan) fails Problem {
  claim if succeeds and differ_only_in_pumps(network, other) {
    result.0.deliveries == result.1.deliveries
  }

  (allocate(network, requests), allocate(other, requests))
}
