// Short ways to write networks and requests in tests, and plain checks that several tests share.
import graph
import ./network { Junction, Link, Network, Request }

pub const unlimited = Int.max_value()

pub fn network_of(inflows: [Int], links: [Link]) -> Network {
  Network { junctions: inflows.map(inflow => Junction { inflow }), links }
}

pub fn with_orders(take network: Network, orders: [Int]) -> Network {
  for at, order in orders { network.junctions[at].order = order }
  network
}

pub fn with_reserve(take network: Network, junction: Int, reserve: Int, rank: Int) -> Network {
  network.junctions[junction].reserve = reserve
  network.junctions[junction].reserve_rank = rank
  network
}

pub fn one_way(from: Int, to: Int, capacity: Int) -> Link { Link { from, to, capacity } }

pub fn two_way(from: Int, to: Int, capacity: Int) -> Link {
  Link { from, to, capacity, direction: :two_way }
}

pub fn pumped(link: Link) -> Link { Link { ..link, is_pumped: true } }

pub fn ask(junction: Int, amount: Int, rank: Int = 1) -> Request {
  Request { junction, amount, rank }
}

// The slow checks try every set of junctions, which has a bit for each.
pub fn is_in(set: Int, junction: Int) -> Bool { ((set >> junction) & 1) == 1 }

pub fn leads_into(link: Link, set: Int) -> Bool {
  is_in(set, link.from) != is_in(set, link.to)
    and (is_in(set, link.to) or link.direction is :two_way)
}

pub fn capacity_into(links: [Link], set: Int) -> Int {
  links.filter(link => leads_into(link, set)).sum(link => link.capacity)
}

pub data Case { network: Network, requests: List<Request> }

pub fn positions(count: Size) -> List<Int> { List.filled_by(count, at => at) }

pub fn most_water_in(case: Case, set: Int) -> Int {
  var water = capacity_into(case.network.links, set)
  for at, junction in case.network.junctions {
    if is_in(set, at) { water += junction.inflow }
  }

  water
}

pub fn used_in(case: Case, deliveries: [Int], set: Int) -> Int {
  var used = 0
  for at, request in case.requests {
    if is_in(set, request.junction) { used += deliveries[at] }
  }

  used
}

// Returns what the flows bring to each junction, less what they take from it.
pub fn gains_from(junction_count: Size, links: [Link], flows: [Int]) -> List<Int> {
  var gains = List.filled(junction_count, 0)
  for at, link in links {
    gains[link.from] -= flows[at]
    gains[link.to] += flows[at]
  }

  gains
}

pub fn has_circle(junction_count: Size, links: [Link], flows: [Int]) -> Bool {
  var edges = List<(Int, Int)>()
  for at, link in links {
    if flows[at] > 0 { edges.push((link.from, link.to)) }
    if flows[at] < 0 { edges.push((link.to, link.from)) }
  }

  graph.dependency_order(positions(junction_count), edges) is :cycle(_)
}
