// Short ways to write networks and requests in tests.
import random
import ./network { Junction, Link, Network, Request }

pub const unlimited = Int.max_value()

pub fn network_of(inflows: [Int], links: [Link]) -> Network {
  Network { junctions: inflows.map(inflow => Junction { inflow }), links }
}

pub fn pump(from: Int, to: Int, capacity: Int) -> Link { Link { from, to, capacity } }

pub fn canal(from: Int, to: Int, capacity: Int) -> Link {
  Link { from, to, capacity, direction: :two_way }
}

pub fn ask(junction: Int, amount: Int, rank: Int = 1) -> Request {
  Request { junction, amount, rank }
}

// Returns up to `most` links of any kind, including closed, parallel and looping ones.
pub fn random_links(
  edit rng: random.Rng,
  junction_count: Int,
  most: Int,
  widest: Int,
) -> List<Link> {
  var links = List<Link>()
  for _ in 0..rng.between(0, most) {
    from = rng.below(junction_count)
    to = rng.below(junction_count)
    capacity = rng.between(0, widest)
    links.push(if rng.chance(0.4) { canal(from, to, capacity) } else { pump(from, to, capacity) })
  }

  links
}

// The slow checks try every set of junctions, which has a bit for each.
pub fn is_in(set: Int, junction: Int) -> Bool { ((set >> junction) & 1) == 1 }

pub fn leads_into(link: Link, set: Int) -> Bool {
  is_in(set, link.from) != is_in(set, link.to)
    and (is_in(set, link.to) or link.direction is :two_way)
}

pub fn capacity_into(links: [Link], set: Int) -> Int {
  links.filter(link => leads_into(link, set)).sum(link => link.capacity)
}
