// What the caller gets back, and the rules that it keeps. The rules are grouped by topic, and each
// comes before its helpers. `allocate` claims them, and src/audit.stet checks them. A rival is any
// other plan that a rule compares this one with.
import ./bottlenecks { Bottleneck, Shortfall }
import ./network { Junction, Link, Network, Request }
import ./sequence { Step }

pub data Plan {
  // What each request gets.
  deliveries: List<Int>,
  // What each link carries. It's negative where a two-way link runs from `to` back to `from`.
  flows: List<Int>,
  // How much of each junction's inflow is drawn, including its reserve.
  intakes: List<Int>,
  // One for each request that gets less than it asked for, in the requests' order.
  shortfalls: List<Shortfall>,
  // What the shortfalls refer to. No two are the same.
  bottlenecks: List<Bottleneck>,
  // How much of each junction's reserve is drawn.
  reserve_intakes: List<Int>,
}

// ---- Terms that several topics use ----

pub spec fn plain_water(junction: Junction) -> Int { max(junction.inflow - junction.reserve, 0) }

pub spec fn is_closed(junction: Junction, rank: Int) -> Bool { rank > junction.reserve_rank }

pub spec fn open_water(junction: Junction, rank: Int) -> Int {
  if is_closed(junction, rank) { plain_water(junction) } else { junction.inflow }
}

pub spec fn from_reserve(plan: Plan, junction: Int) -> Int {
  plan.reserve_intakes.get(junction) else 0
}

pub spec fn from_plain(plan: Plan, junction: Int) -> Int {
  (plan.intakes.get(junction) else 0) - from_reserve(plan, junction)
}

// Returns how much more the request would get from the rival than from the plan.
pub spec fn gain(plan: Plan, rival: Plan, request: Int) -> Int {
  (rival.deliveries.get(request) else 0) - (plan.deliveries.get(request) else 0)
}

// The rival is a possible plan, with the same deliveries.
pub spec fn delivers_the_same(
  network: Network,
  requests: [Request],
  plan: Plan,
  rival: Plan,
) -> Bool {
  keeps_limits(network, requests, rival)
    and conserves_water(network, requests, rival)
    and rival.deliveries == plan.deliveries
}

// ---- Limits, balance and circles ----

// Nobody receives more than they requested, no link exceeds its capacity or runs backward unless
// it's two-way, and no more is drawn than flows in, whether from plain water or from a reserve.
pub spec fn keeps_limits(network: Network, requests: [Request], plan: Plan) -> Bool {
  plan.deliveries.size == requests.size
    and plan.flows.size == network.links.size
    and plan.intakes.size == network.junctions.size
    and plan.reserve_intakes.size == network.junctions.size
    and (every at, request in requests { 0 <= plan.deliveries[at] <= request.amount })
    and (every at, link in network.links {
      -link.capacity <= plan.flows[at] <= link.capacity
        and (plan.flows[at] >= 0 or link.direction is :two_way)
    })
    and (every at, junction in network.junctions {
      0 <= plan.intakes[at] <= junction.inflow
        and 0 <= from_plain(plan, at) <= plain_water(junction)
        and 0 <= from_reserve(plan, at) <= junction.inflow - plain_water(junction)
    })
}

// The water that enters each junction equals the water that leaves or is used there.
pub spec fn conserves_water(network: Network, requests: [Request], plan: Plan) -> Bool {
  every junction, intake in plan.intakes {
    intake + total_at(junction, network.links.map(link => link.to), plan.flows)
      == total_at(junction, network.links.map(link => link.from), plan.flows)
        + total_at(junction, requests.map(request => request.junction), plan.deliveries)
  }
}

// Adds up the amounts whose place is this junction.
pub spec fn total_at(junction: Int, places: [Int], amounts: [Int]) -> Int {
  range_list(0, places.size)
    .sum(at => if places[at] == junction { amounts.get(at) else 0 } else { 0 })
}

// Water never comes back to a junction that it has left.
pub spec fn has_no_circle(network: Network, plan: Plan) -> Bool {
  every route: List<Int> {
    if route.size > 1 and runs_along(network, plan, route) { route[0] != route[route.size - 1] }
  }
}

// Water runs from each of these junctions to the next.
pub spec fn runs_along(network: Network, plan: Plan, route: [Int]) -> Bool {
  every at in 1..route.size { sends_water(network, plan, route[at - 1], route[at]) }
}

// Some link carries water from the one junction to the other.
pub spec fn sends_water(network: Network, plan: Plan, from: Int, to: Int) -> Bool {
  any at, link in network.links {
    flow = plan.flows.get(at) else 0
    (flow > 0 and link.from == from and link.to == to)
      or (flow < 0 and link.to == from and link.from == to)
  }
}

// ---- Ranks ----

// Higher ranks come first. No other plan that keeps the limits and conserves water could bring the
// ranks down to any one more water, even by leaving all the lower ranks dry, unless it drew that
// much more from reserves closed to that one.
//
// `ignores_closed_reserves` covers all of this. It's stated by itself because it's the rule that
// callers rely on most, and is easier to read.
pub spec fn respects_ranks(network: Network, requests: [Request], plan: Plan) -> Bool {
  every rival: Plan, rank: Int {
    if keeps_limits(network, requests, rival) and conserves_water(network, requests, rival) {
      served_down_to(rank, requests, rival) - drawn_closed_to(rank, network, rival)
        <= served_down_to(rank, requests, plan) - drawn_closed_to(rank, network, plan)
    }
  }
}

// Returns all that's delivered to the requests of this rank and the higher ones.
pub spec fn served_down_to(rank: Int, requests: [Request], plan: Plan) -> Int {
  range_list(0, requests.size)
    .sum(at => if requests[at].rank <= rank { plan.deliveries.get(at) else 0 } else { 0 })
}

// Returns all that's drawn from the reserves that are closed to this rank.
pub spec fn drawn_closed_to(rank: Int, network: Network, plan: Plan) -> Int {
  range_list(0, network.junctions.size)
    .sum(at => if is_closed(network.junctions[at], rank) { from_reserve(plan, at) } else { 0 })
}

// This is `respects_ranks`, made stronger in two ways. The rival may be a plan for any network that
// looks the same to the rank, however large its closed reserves are. And the limit holds for the
// higher ranks alone, as well as for them and that rank together. That fixes what the rank gets in
// all (see `closed_reserves_change_nothing` in proved.stet).
pub spec fn ignores_closed_reserves(network: Network, requests: [Request], plan: Plan) -> Bool {
  every other: Network, rival: Plan, rank: Int {
    if look_the_same_to(rank, network, other)
        and keeps_limits(other, requests, rival)
        and conserves_water(other, requests, rival) {
      extra = drawn_closed_to(rank, other, rival) - drawn_closed_to(rank, network, plan)
      served_down_to(rank - 1, requests, rival) <= served_down_to(rank - 1, requests, plan) + extra
        and served_down_to(rank, requests, rival) <= served_down_to(rank, requests, plan) + extra
    }
  }
}

// The networks have the same links and the same water open to this rank. They may differ in their
// orders, in their closed reserves, and in which of the open water is a reserve.
pub spec fn look_the_same_to(rank: Int, network: Network, other: Network) -> Bool {
  other.links == network.links
    and other.junctions.size == network.junctions.size
    and every at, junction in network.junctions {
      open_water(other.junctions[at], rank) == open_water(junction, rank)
    }
}

// Returns all that's delivered to the requests of this rank.
pub spec fn served_at(rank: Int, requests: [Request], plan: Plan) -> Int {
  served_down_to(rank, requests, plan) - served_down_to(rank - 1, requests, plan)
}

// ---- Shares within a rank ----

// Any other plan that brings a request more has to take water from a higher rank, from a peer whose
// share is no larger, to within a unit, or from a reserve that's closed to it.
pub spec fn shares_in_proportion(network: Network, requests: [Request], plan: Plan) -> Bool {
  every rival: Plan, taker: Int {
    if 0 <= taker < requests.size
        and keeps_limits(network, requests, rival)
        and conserves_water(network, requests, rival)
        and gain(plan, rival, taker) > 0 {
      (any giver in 0..requests.size {
        gain(plan, rival, giver) < 0 and not can_spare(requests, plan, giver, taker)
      }) or takes_closed_water(network, plan, rival, requests[taker].rank)
    }
  }
}

// The giver's rank is lower than the taker's. Or it's the same, and with one unit less, the giver
// would still get as large a fraction of its request as the taker would with one more.
pub spec fn can_spare(requests: [Request], plan: Plan, giver: Int, taker: Int) -> Bool {
  own = requests.get(giver) else return false
  other = requests.get(taker) else return false
  if own.rank != other.rank { return own.rank > other.rank }
  ((plan.deliveries.get(giver) else 0) - 1) * other.amount
    >= ((plan.deliveries.get(taker) else 0) + 1) * own.amount
}

// The rival draws more than the plan from some reserve that's closed to this rank.
pub spec fn takes_closed_water(network: Network, plan: Plan, rival: Plan, rank: Int) -> Bool {
  any at, junction in network.junctions {
    is_closed(junction, rank) and from_reserve(rival, at) > from_reserve(plan, at)
  }
}

// ---- The sequence of drawing ----

// No plan with the same deliveries draws more at any step and the earlier ones together. So it
// can't draw more at one step without drawing less at an earlier one.
pub spec fn draws_in_sequence(network: Network, requests: [Request], plan: Plan) -> Bool {
  every rival: Plan, step: Step {
    if delivers_the_same(network, requests, plan, rival) {
      drawn_up_to(step, network, rival) <= drawn_up_to(step, network, plan)
    }
  }
}

// Returns all that's drawn at this step of the sequence and the earlier ones.
pub spec fn drawn_up_to(step: Step, network: Network, plan: Plan) -> Int {
  range_list(0, network.junctions.size)
    .sum(at => given_up_to(step, network.junctions[at], plan, at))
}

pub spec fn given_up_to(step: Step, junction: Junction, plan: Plan, at: Int) -> Int {
  is_in_order = junction.order <= step.order
  rank = step.reserve_rank else return if is_in_order { from_plain(plan, at) } else { 0 }
  is_due = junction.reserve_rank > rank or (junction.reserve_rank == rank and is_in_order)
  from_plain(plan, at) + if is_due { from_reserve(plan, at) } else { 0 }
}

// No plan with the same deliveries draws less from the reserves in all.
pub spec fn spares_reserves(network: Network, requests: [Request], plan: Plan) -> Bool {
  every rival: Plan {
    if delivers_the_same(network, requests, plan, rival) {
      drawn_from_reserves(network, rival) >= drawn_from_reserves(network, plan)
    }
  }
}

pub spec fn drawn_from_reserves(network: Network, plan: Plan) -> Int {
  range_list(0, network.junctions.size).sum(at => from_reserve(plan, at))
}

// ---- Pumping ----

// No plan with the same deliveries pumps less, if it draws the same total at each step. One that
// doesn't is out of sequence (see `draws_in_sequence`).
pub spec fn pumps_least(network: Network, requests: [Request], plan: Plan) -> Bool {
  every rival: Plan {
    if delivers_the_same(network, requests, plan, rival) and draws_the_same(network, plan, rival) {
      pumped_in_all(network, rival) >= pumped_in_all(network, plan)
    }
  }
}

// Returns all that the pumped links carry, in either direction.
pub spec fn pumped_in_all(network: Network, plan: Plan) -> Int {
  range_list(0, network.links.size)
    .sum(at => if network.links[at].is_pumped { (plan.flows.get(at) else 0).abs() } else { 0 })
}

pub spec fn draws_the_same(network: Network, plan: Plan, rival: Plan) -> Bool {
  every step: Step {
    drawn_at(step, network, rival) == drawn_at(step, network, plan)
  }
}

// Returns all that's drawn at just this step of the sequence.
pub spec fn drawn_at(step: Step, network: Network, plan: Plan) -> Int {
  range_list(0, network.junctions.size).sum(at => given_at(step, network.junctions[at], plan, at))
}

pub spec fn given_at(step: Step, junction: Junction, plan: Plan, at: Int) -> Int {
  if junction.order != step.order { return 0 }
  rank = step.reserve_rank else return from_plain(plan, at)
  if junction.reserve_rank == rank { from_reserve(plan, at) } else { 0 }
}

// The networks are the same, except in which of their links are pumped. That changes no delivery
// (see `pumps_change_no_delivery` in proved.stet).
pub spec fn differ_only_in_pumps(network: Network, other: Network) -> Bool {
  other.junctions == network.junctions
    and other.links.size == network.links.size
    and every at, link in network.links {
      other.links[at] == Link { ..link, is_pumped: other.links[at].is_pumped }
    }
}

// ---- Bottlenecks ----

// Each shortfall has a bottleneck, whose links are all full and whose inflows are all used up. The
// sources that hold water back do have some left, and only in a reserve that's closed to the
// request.
pub spec fn names_reached_limits(network: Network, requests: [Request], plan: Plan) -> Bool {
  (every shortfall in plan.shortfalls {
    plan.bottlenecks.get(shortfall.bottleneck) is some(limit)
      and requests.get(shortfall.request) is some(request)
      and are_all_closed(network, limit.reserves, request.rank)
  }) and every limit in plan.bottlenecks { is_reached(network, plan, limit) }
}

pub spec fn are_all_closed(network: Network, sources: [Int], rank: Int) -> Bool {
  every at in sources {
    network.junctions.get(at) is some(junction) and is_closed(junction, rank)
  }
}

pub spec fn is_reached(network: Network, plan: Plan, limit: Bottleneck) -> Bool {
  (every at in limit.links {
    network.links.get(at) is some(link)
      and plan.flows.get(at) is some(flow)
      and (flow == link.capacity or flow == -link.capacity)
  })
    and (every at in limit.inflows {
      network.junctions.get(at) is some(junction)
        and plan.intakes.get(at) == junction.inflow
        and (junction.inflow > 0 or junction.is_source)
    })
    and (every at in limit.reserves {
      network.junctions.get(at) is some(junction)
        and plan.intakes.get(at) is some(intake)
        and plain_water(junction) <= intake < junction.inflow
    })
}

// No bottleneck leaves out a limit that holds its request back.
pub spec fn names_every_limit(network: Network, requests: [Request], plan: Plan) -> Bool {
  every shortfall in plan.shortfalls {
    plan.bottlenecks.get(shortfall.bottleneck) is some(limit)
      and holds_back(network, requests, plan, limit, shortfall.request)
  }
}

// However far the other links and sources are raised, and with all the other reserves open, any
// plan that brings the request more has to take water from its own rank or a higher one, or from a
// source that's listed as holding it back.
pub spec fn holds_back(
  network: Network,
  requests: [Request],
  plan: Plan,
  limit: Bottleneck,
  taker: Size,
) -> Bool {
  taker < requests.size and every wider: Network, rival: Plan {
    if raises_only_others(network, wider, limit)
        and keeps_limits(wider, requests, rival)
        and conserves_water(wider, requests, rival)
        and gain(plan, rival, taker) > 0 {
      (any giver, request in requests {
        gain(plan, rival, giver) < 0 and request.rank <= requests[taker].rank
      }) or takes_held_water(plan, rival, limit)
    }
  }
}

pub spec fn takes_held_water(plan: Plan, rival: Plan, limit: Bottleneck) -> Bool {
  any at in limit.reserves {
    (rival.intakes.get(at) else 0) > (plan.intakes.get(at) else 0)
  }
}

// The wider network has the same links and no new source, and raises none of the bottleneck's
// full links or used-up inflows.
pub spec fn raises_only_others(network: Network, wider: Network, limit: Bottleneck) -> Bool {
  wider.junctions.size == network.junctions.size
    and wider.links.size == network.links.size
    and (every at, link in network.links {
      other = wider.links[at]
      other.from == link.from
        and other.to == link.to
        and other.direction == link.direction
        and (other.capacity <= link.capacity or not limit.links.has(at))
    })
    and (every at, junction in network.junctions {
      wider.junctions[at].inflow <= junction.inflow
        or ((junction.inflow > 0 or junction.is_source) and not limit.inflows.has(at))
    })
}
