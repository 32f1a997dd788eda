// Brings a plan's water by the routes that pump least. The deliveries stay as they are, and so does
// what's drawn at each step of the sequence, though the sources of one step may trade places.
//
// We stop all the pumps, which leaves water to spare at their inlets and lacking at their outlets.
// Each junction has a price, which is how much pumping it takes to bring it a spare unit. Routing
// may use just the links whose cost is the rise in price along them. Once those are spent, the
// prices go up and it carries on. This is the primal-dual method for a flow of least cost, and it
// takes about a round for each price. The graph package's min_cost_flow has only 32-bit capacities.
import graph
import ./network { Link, Network, neighbors_of }
import ./routing
import ./sequence { Step, plain_step, reserve_step }

// What a unit of water is worth in pumping, at each junction and at each step of the sequence. They
// let the audit see that no plan pumps less.
pub data Prices { junctions: List<Int> = [], steps: Map<Step, Int> = Map() }

pub fn Prices.of_step(self, step: Step) -> Int { @steps.get(step) else 0 }

// The flows may run in circles afterward.
pub fn minimize(network: Network, intakes: [Int], edit flows: [Int]) -> Prices {
  var market = Market { balances: List.filled(network.junctions.size, i128(0)) }

  // A two-way pump becomes two one-way ones, so that a link's cost goes by the sign of its flow.
  var two_way_pumps = List<Int>()
  for at, link in network.links {
    if link.is_pumped and link.direction is :two_way { two_way_pumps.push(at) }
    market.add(link, flows[at])
  }

  for at in two_way_pumps {
    link = network.links[at]
    market.add(Link { ..link, from: link.to, to: link.from }, 0)
  }

  for at, junction in network.junctions {
    plain = min(intakes[at], junction.plain())
    market.add_source(at, plain_step(junction), junction.plain(), plain)
    market.add_source(at, reserve_step(junction), junction.reserved(), intakes[at] - plain)
  }

  prices = market.settle()
  for at, edit flow in flows { flow = Int(market.flows[at]) }
  for number, at in two_way_pumps { flows[at] -= Int(market.flows[flows.size + number]) }
  steps = Map.of_pairs(market.hubs.map((step, hub) => (step, prices[hub])))
  Prices { junctions: prices[..network.junctions.size], steps }
}

// A network in which a link is full if the price rises along it by more than its cost, and carries
// as little as it can if the price rises by less.
type Market {
  links: List<Link> = [],
  flows: List<i128> = [],
  // What each junction can spare, or if negative, what it lacks. They add up to 0.
  balances: List<i128>,
  // Each step has a junction of its own, which hands out that step's draw to its sources.
  hubs: Map<Step, Int> = Map(),
}

// Adds a link with its flow, or if it's a pump, stops it and adds it as a one-way link.
fn Market.add(edit self, link: Link, flow: Int) {
  if link.is_pumped {
    @balances[link.from] += flow
    @balances[link.to] -= flow
  }

  @links.push(if link.is_pumped { Link { ..link, direction: :one_way } } else { link })
  @flows.push(if link.is_pumped { 0 } else { flow })
}

fn Market.add_source(edit self, junction: Int, step: Step, water: Int, drawn: Int) {
  if water == 0 { return }

  hub = @hubs.get_or_insert(step, @balances.size)
  @balances.grow_to(hub + 1, 0)
  @add(Link { from: hub, to: junction, capacity: water }, drawn)
}

// Moves water until nobody lacks any, and returns the last prices. That's possible, since the pumps
// could run as they did.
fn Market.settle(edit self) -> List<Int> {
  neighbors = neighbors_of(@balances.size, @links)
  var prices = List.filled(@balances.size, 0)
  while @balances.any(balance => balance < 0) {
    @raise(edit prices, neighbors)
    @route_at(prices)
  }

  prices
}

// Returns by how much a link's cost exceeds the rise in price along it.
fn loss_on(link: Link, prices: [Int]) -> Int {
  Int(link.is_pumped) - (prices[link.to] - prices[link.from])
}

// Raises each price by the least loss at which spare water can get there.
fn Market.raise(self, edit prices: [Int], neighbors: graph.Network) {
  var starts = List<graph.Step>()
  for junction, balance in @balances {
    if balance > 0 { starts.push(graph.Step { to: junction, cost: 0 }) }
  }

  var search = graph.Search(prices.size), highest = 0

  // allow(slow-guard): it's one pass over the starts, which the search makes anyway.
  search.start(starts)
  while search.next() is some((junction, loss)) {
    highest = loss
    for place, neighbor in neighbors.successors(junction) {
      at = neighbors.out_edges(junction)[place]
      (link, flow) = (@links[at], @flows[at])
      is_forward = link.from == junction
      if flow == if is_forward { link.capacity } else { -link.back_capacity() } { continue }

      cost = if is_forward { loss_on(link, prices) } else { -loss_on(link, prices) }
      _ = search.relax(graph.Step { to: neighbor, cost: u32(cost) })
    }
  }

  // Where none can get, the price keeps up with the others, so that no link out of there gains.
  for junction, edit price in prices { price += search.paths.cost(junction) else highest }
}

// Moves all the water that it can, by the links that neither gain nor lose at these prices.
fn Market.route_at(edit self, prices: [Int]) {
  var open = List<Int>()
  for at, link in @links {
    if loss_on(link, prices) == 0 { open.push(at) }
  }

  links = open.map(at => @links[at])
  (flows, balances) = routing.resume(links, open.map(at => @flows[at]), @balances)
  for number, at in open { @flows[at] = flows[number] }
  @balances = balances
}
