// Short ways to write networks and requests in tests.
import ./network { Junction, Link, Network, Request }

pub const unlimited = Int.max_value()

pub fn network_of(inflows: [Int], links: [Link]) -> Network {
  Network { junctions: inflows.map(inflow => Junction { inflow }), links }
}

pub fn pump(from: Int, to: Int, capacity: Int) -> Link { Link { from, to, capacity } }

pub fn canal(from: Int, to: Int, capacity: Int) -> Link {
  Link { from, to, capacity, direction: :two_way }
}

pub fn ask(junction: Int, amount: Int, rank: Int = 1) -> Request {
  Request { junction, amount, rank }
}
