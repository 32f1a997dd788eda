// Decides what each request gets, and what each link carries.
//
// We pretend that a basin, at first the whole network, is one pool, and share its water by rank and
// in proportion. If the links can carry those shares, they stand. If not, some of its junctions
// can't get theirs even with every link into them full. Those links are then fixed at their
// capacity, and the two sides are shared as separate basins. This is Fujishige's decomposition.
import ./leftovers
import ./network { Link, Network, Request }
import ./routing

pub data Division { deliveries: List<Int>, flows: List<Int> }

// The input has to be valid, except that the requests may be followed by savings, which don't count
// toward the limit on their total.
pub fn divide(network: Network, requests: [Request]) -> Division {
  var division = Division {
    deliveries: List.filled(requests.size, 0),
    flows: List.filled(network.links.size, 0),
  }

  var pending: List<Basin> = [Basin.whole(network, requests)]
  while pending.pop() is some(basin) {
    level = basin.level()
    match routing.route(basin.links, basin.balances_at(level), level.parts()) {
      :blocked(is_short) => {
        for side in basin.split(is_short, edit division.flows).both() {
          // Each split might part just one rank from the rest, so a lopsided one is followed by one
          // that halves the ranks.
          is_lopsided = 4 * side.wants.size > 3 * basin.wants.size
          if is_lopsided and side.middle_rank() is some(rank) {
            pending.extend(side.split_before(rank, edit division).both())
          } else {
            pending.push(side)
          }
        }
      }
      :routed(flows) => {
        for want in basin.wants { division.deliveries[want.request] += level.whole_units(want) }
        if level.parts() == 1 {
          var needed = flows.map(flow => Int(flow))
          leftovers.send_back(basin.links, basin.balances_at(level), edit needed)
          for at, flow in needed { division.flows[basin.link_ids[at]] = flow }
        } else {
          pending.push(basin.odd_units(level))
        }
      }
    }
  }

  division
}

// A part of the network, with its junctions numbered afresh.
type Basin {
  // Each junction's inflow, after the flows and deliveries that are settled. It may be negative,
  // or as much as twice the largest Int, where full links lead to a source that's being saved.
  supplies: List<i128> = [],
  links: List<Link> = [],
  // Each link's position in the whole network.
  link_ids: List<Int> = [],
  // These are in order of rank.
  wants: List<Want> = [],
}

// What a request may still get in a basin.
type Want { request: Int, junction: Int, amount: Int, rank: Int }

// How far a basin's water goes. When it's rationed, the ranks before `rank` are served in full,
// that one gets `share` out of every `parts` that it wants, and those after it get nothing.
type Level = plenty | rationed(Ration)
type Ration { rank: Int, share: Int, parts: Int } where 0 <= share < parts

fn Level.parts(self) -> Int {
  if self is :rationed(ration) { ration.parts } else { 1 }
}

// Returns a want's exact share, in parts of a unit.
fn Level.share(self, want: Want) -> i128 {
  :rationed(ration) = self else return want.amount
  if want.rank > ration.rank { return 0 }
  i128(want.amount) * if want.rank < ration.rank { ration.parts } else { ration.share }
}

fn Level.whole_units(self, want: Want) -> Int { Int(@share(want) / @parts()) }

fn Level.remainder(self, want: Want) -> Int { Int(@share(want) % @parts()) }

fn Basin.whole(network: Network, requests: [Request]) -> Basin {
  var wants = List<Want>()
  for at, request in requests {
    wants.push(Want {
      request: at,
      junction: request.junction,
      amount: request.amount,
      rank: request.rank,
    })
  }

  wants.sort_by_int(want => want.rank)
  Basin {
    supplies: network.junctions.map(junction => i128(junction.inflow)),
    links: network.links,
    link_ids: List.filled_by(network.links.size, at => at),
    wants,
  }
}

fn Basin.level(self) -> Level {
  var left = @supplies.sum()
  for peers in @wants.chunks_by(want => want.rank) {
    wanted = peers.sum(want => want.amount)
    if left < wanted {
      common = wanted.gcd(Int(left))
      return :rationed(Ration {
        rank: peers[0].rank,
        share: Int(left) / common,
        parts: wanted / common,
      })
    }

    left -= wanted
  }

  :plenty
}

// Returns what each junction would have to spare at this level, in parts of a unit.
fn Basin.balances_at(self, level: Level) -> List<i128> {
  var balances = @supplies.map(supply => supply * level.parts())
  for want in @wants { balances[want.junction] -= level.share(want) }
  balances
}

// The two parts of a basin: the junctions that can get their shares, and those that are short of
// them even with every link in full.
type Sides { served: Basin = Basin {}, short: Basin = Basin {} }

fn Sides.side(self, is_short: Bool) -> edit Basin {
  if is_short { @short } else { @served }
}

fn Sides.both(take self) -> [Basin; 2] { [take @served, take @short] }

// Parts the short junctions from the rest, and records that the links into them are full.
fn Basin.split(self, is_short: [Bool], edit flows: [Int]) -> Sides {
  var sides = Sides {}, new_numbers = List<Int>()
  for junction, supply in @supplies {
    edit supplies = sides.side(is_short[junction]).supplies
    new_numbers.push(supplies.size)
    supplies.push(supply)
  }

  for want in @wants {
    edit side = sides.side(is_short[want.junction])
    side.wants.push(Want { ..want, junction: new_numbers[want.junction] })
  }

  for at, link in @links {
    (from, to) = (new_numbers[link.from], new_numbers[link.to])
    if is_short[link.from] == is_short[link.to] {
      edit side = sides.side(is_short[link.from])
      side.links.push(Link { ..link, from, to })
      side.link_ids.push(@link_ids[at])
    } else {
      flow = if is_short[link.to] { link.capacity } else { -link.back_capacity() }
      flows[@link_ids[at]] = flow
      sides.side(is_short[link.from]).supplies[from] -= flow
      sides.side(is_short[link.to]).supplies[to] += flow
    }
  }

  sides
}

// Returns the first of the lower half of the basin's ranks, if it has more than one.
fn Basin.middle_rank(self) -> Int? {
  var ranks = @wants.map(want => want.rank)
  ranks.dedup()
  if ranks.size < 2 { none } else { ranks[ranks.size / 2] }
}

// Parts the junctions where the ranks before this one can all be served from those where they
// can't. The served side delivers to those ranks now, and the short one has no water for others.
fn Basin.split_before(self, rank: Int, edit division: Division) -> Sides {
  level: Level = :rationed(Ration { rank, share: 0, parts: 1 })
  is_short = match routing.route(@links, @balances_at(level), level.parts()) {
    :blocked(flags) => flags
    :routed(_) => List.filled(@supplies.size, false)
  }

  var sides = @split(is_short, edit division.flows)
  edit served = sides.served
  for want in served.wants {
    division.deliveries[want.request] += level.whole_units(want)
    served.supplies[want.junction] -= level.whole_units(want)
  }

  served.wants.retain(want => want.rank >= rank)
  sides.short.wants.retain(want => want.rank < rank)
  sides
}

// Returns what's left of the basin once every share's whole units are delivered. Each share with a
// remainder wants one more unit, and has a rank to itself, so no further fractions arise. The links
// could carry the remainders, and their capacities are whole, so they can carry all of these units.
fn Basin.odd_units(self, level: Level) -> Basin {
  var supplies = @supplies
  for want in @wants { supplies[want.junction] -= level.whole_units(want) }

  var wants = @wants.filter(want => level.remainder(want) > 0)
  wants.sort_by(want => (-level.remainder(want), want.request))
  for place, edit want in wants { want = Want { ..want, amount: 1, rank: place } }
  Basin { ..self, supplies, wants }
}
