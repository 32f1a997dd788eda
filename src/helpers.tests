// Short ways to write networks and requests in tests.
import random
import ./network { Junction, Link, Network, Request }

pub const unlimited = Int.max_value()

pub fn network_of(inflows: [Int], links: [Link]) -> Network {
  Network { junctions: inflows.map(inflow => Junction { inflow }), links }
}

pub fn with_orders(take network: Network, orders: [Int]) -> Network {
  for at, order in orders { network.junctions[at].order = order }
  network
}

pub fn with_reserve(take network: Network, junction: Int, reserve: Int, rank: Int) -> Network {
  network.junctions[junction].reserve = reserve
  network.junctions[junction].reserve_rank = rank
  network
}

pub fn one_way(from: Int, to: Int, capacity: Int) -> Link { Link { from, to, capacity } }

pub fn two_way(from: Int, to: Int, capacity: Int) -> Link {
  Link { from, to, capacity, direction: :two_way }
}

pub fn pumped(link: Link) -> Link { Link { ..link, is_pumped: true } }

pub fn ask(junction: Int, amount: Int, rank: Int = 1) -> Request {
  Request { junction, amount, rank }
}

// Returns up to `most` links of any kind, including closed, parallel and looping ones.
pub fn random_links(
  edit rng: random.Rng,
  junction_count: Int,
  most: Int,
  widest: Int,
) -> List<Link> {
  var links = List<Link>()
  for _ in 0..rng.between(0, most) {
    from = rng.below(junction_count)
    to = rng.below(junction_count)
    capacity = rng.between(0, widest)
    links.push(
      if rng.chance(0.4) { two_way(from, to, capacity) } else { one_way(from, to, capacity) }
    )
  }

  links
}

// The slow checks try every set of junctions, which has a bit for each.
pub fn is_in(set: Int, junction: Int) -> Bool { ((set >> junction) & 1) == 1 }

pub fn leads_into(link: Link, set: Int) -> Bool {
  is_in(set, link.from) != is_in(set, link.to)
    and (is_in(set, link.to) or link.direction is :two_way)
}

pub fn capacity_into(links: [Link], set: Int) -> Int {
  links.filter(link => leads_into(link, set)).sum(link => link.capacity)
}

pub data Case { network: Network, requests: List<Request> }

// Returns a small network, with few enough ranks and amounts that ties are common.
pub fn random_case(edit rng: random.Rng) -> Case {
  count = rng.between(1, 6)
  most = rng.between(2, 30)
  ranks = rng.between(1, 4)

  var inflows = List<Int>(), requests = List<Request>()
  for _ in 0..count {
    inflows.push(if rng.chance(0.5) { rng.between(0, 2 * most) } else { 0 })
  }

  for _ in 0..rng.between(0, 9) {
    requests.push(ask(rng.below(count), rng.between(0, most), rng.below(ranks)))
  }

  var network = network_of(inflows, random_links(edit rng, count, 12, most))
  for edit junction in network.junctions { junction.is_source = rng.chance(0.2) }
  Case { network, requests }
}

// Gives the junctions orders that often tie, or that seldom do, or that run along their numbers.
pub fn add_orders(edit rng: random.Rng, edit network: Network) {
  (slope, spread) = (rng.between(-1, 1), 1 << rng.between(0, 4))
  for at, edit junction in network.junctions { junction.order = slope * at + rng.below(spread) - 1 }
}

// Gives some junctions a reserve, which covers part of the inflow or all of it. Its rank is that of
// some request, or just above.
pub fn add_reserves(edit rng: random.Rng, edit case: Case) {
  ranks =
    List.filled_by(rng.between(1, 4), _ => (rng.choice(case.requests)?.rank else 0) - rng.below(2))
  for edit junction in case.network.junctions {
    if rng.chance(0.3) { continue }

    part = rng.between(0, min(junction.inflow, 1 << rng.between(1, 62)))
    choices = [unlimited, part, junction.inflow - part]
    junction.reserve = choices[rng.below(choices.size)]
    junction.reserve_rank = ranks[rng.below(ranks.size)]
  }
}

// Returns the case with drawn orders, reserves or both.
pub fn with_savings(edit rng: random.Rng, take case: Case) -> Case {
  kind = rng.below(4)
  if kind != 0 { add_orders(edit rng, edit case.network) }
  if kind != 1 { add_reserves(edit rng, edit case) }
  case
}

// Returns the case with a few, many or most of its links marked as pumped.
pub fn with_pumps(edit rng: random.Rng, take case: Case) -> Case {
  tenths = rng.between(1, 9)
  for edit link in case.network.links { link.is_pumped = rng.below(10) < tenths }
  case
}

pub fn positions(count: Size) -> List<Int> { List.filled_by(count, at => at) }

pub fn most_water_in(case: Case, set: Int) -> Int {
  var water = capacity_into(case.network.links, set)
  for at, junction in case.network.junctions {
    if is_in(set, at) { water += junction.inflow }
  }

  water
}

pub fn used_in(case: Case, deliveries: [Int], set: Int) -> Int {
  var used = 0
  for at, request in case.requests {
    if is_in(set, request.junction) { used += deliveries[at] }
  }

  used
}
