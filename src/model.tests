// A slow, plain version of the rules for shares, draws, pumping and bottlenecks. It routes nothing:
// deliveries are possible exactly when no set of junctions uses more than its inflows and the links
// into it can bring.
import ./bottlenecks { Bottleneck, Cause }
import ./helpers { Case, is_in, most_water_in, network_of, positions, used_in }
import ./network { Network }
import ./plan { Plan }

data Fraction { over: Int, under: Int }

fn fraction(over: Int, under: Int) -> Fraction {
  common = over.gcd(under)
  Fraction { over: over / common, under: under / common }
}

fn Fraction.is_below(self, other: Fraction) -> Bool { @over * other.under < other.over * @under }

fn is_possible(case: Case, deliveries: [Int]) -> Bool {
  positions(1 << case.network.junctions.size)
    .all(set => used_in(case, deliveries, set) <= most_water_in(case, set))
}

// Returns the most that a set's unsettled requests of this rank could all get, as a fraction of
// what they asked for, or none if it has no such requests.
fn ceiling(case: Case, settled: [Fraction?], rank: Int, set: Int) -> Fraction? {
  var left = fraction(most_water_in(case, set), 1), wanted = 0
  for at, request in case.requests {
    if not is_in(set, request.junction) { continue }
    if settled[at] is some(got) {
      left = fraction(
        left.over * got.under - request.amount * got.over * left.under,
        left.under * got.under,
      )
    } else if request.rank == rank {
      wanted += request.amount
    }
  }

  if wanted == 0 { none } else { fraction(left.over, left.under * wanted) }
}

// Raises each rank's requests together, and stops those in a set when it can take no more.
fn exact_fractions(case: Case) -> List<Fraction> {
  everywhere = (1 << case.network.junctions.size) - 1
  var settled: List<Fraction?> = case.requests.map(_ => none)
  for rank in case.requests.map(request => request.rank).sorted() {
    var lowest = fraction(1, 1), tightest = everywhere
    for set in 0..=everywhere {
      if ceiling(case, settled, rank, set) is some(most) and most.is_below(lowest) {
        (lowest, tightest) = (most, set)
      }
    }

    // A rank gets a turn for each of its requests, and each turn settles at least one.
    for at, request in case.requests {
      if request.rank == rank and is_in(tightest, request.junction) and settled[at] is none {
        settled[at] = lowest
      }
    }
  }

  settled.map(got => got else panic("every request is settled"))
}

// Rounds each exact share down, and then back up if that's possible: first for the highest rank,
// then for whoever gets the smallest fraction, then by remainder, and then in the order given.
fn deliveries_without_reserves(case: Case) -> List<Int> {
  fractions = exact_fractions(case)
  shares = List.filled_by(fractions.size, at => case.requests[at].amount * fractions[at].over)
  remainders = List.filled_by(shares.size, at => shares[at] % fractions[at].under)

  var queue = positions(shares.size).filter(at => remainders[at] > 0)
  queue.sort_by(at => -remainders[at])
  queue.sort_with((a, b) => fractions[a].is_below(fractions[b]))
  queue.sort_by(at => case.requests[at].rank)

  var rounded = List.filled_by(shares.size, at => shares[at] / fractions[at].under)
  for at in queue {
    rounded[at] += 1
    if not is_possible(case, rounded) { rounded[at] -= 1 }
  }

  rounded
}

// Returns the network without the reserves that are closed to this rank, and with the others as
// plain water.
pub fn as_seen_by(rank: Int, network: Network) -> Network {
  inflows = network.junctions.map(place => if rank <= place.reserve_rank {
    place.inflow
  } else {
    max(place.inflow - place.reserve, 0)
  })

  network_of(inflows, network.links)
}

pub fn deliveries(case: Case) -> List<Int> {
  var given = List.filled(case.requests.size, 0)
  for rank in Set.of(case.requests.map(request => request.rank)) {
    seen = deliveries_without_reserves(Case { ..case, network: as_seen_by(rank, case.network) })
    for at, request in case.requests {
      if request.rank == rank { given[at] = seen[at] }
    }
  }

  given
}

// A junction's plain water or its reserve, and how much of that a plan draws.
pub data Draw { junction: Int, water: Int, drawn: Int, turn: (Bool, Int, Int) }

// Returns all the draws, in their sequence.
pub fn draws(network: Network, plan: Plan) -> List<Draw> {
  var all = List<Draw>()
  for junction, place in network.junctions {
    (water, drawn) = (min(place.reserve, place.inflow), plan.reserve_intakes[junction])
    all.push(Draw { junction, water, drawn, turn: (true, -place.reserve_rank, place.order) })
    all.push(Draw {
      junction,
      water: place.inflow - water,
      drawn: plan.intakes[junction] - drawn,
      turn: (false, 0, place.order),
    })
  }

  all.sorted_by(draw => draw.turn)
}

pub fn step_totals(network: Network, plan: Plan) -> List<Int> {
  draws(network, plan).chunks_by(draw => draw.turn).map(step => step.sum(draw => draw.drawn))
}

// Returns the most of these deliveries that could come from this water, which is an amount for each
// junction. Any set of junctions can use no more of it than it has and its links can bring.
pub fn most_from(water: [Int], case: Case, deliveries: [Int]) -> Int {
  limited = Case { ..case, network: network_of(water, case.network.links) }
  positions(1 << water.size)
      .map(set => most_water_in(limited, set) + used_in(case, deliveries, ~set))
      .min()
    else panic("there's always the empty set")
}

pub fn pumped_by(network: Network, flows: [Int]) -> Int {
  positions(flows.size).sum(at => if network.links[at].is_pumped { flows[at].abs() } else { 0 })
}

// Returns what's drawn at each step of the sequence, if these flows can make these deliveries.
fn drawn_at_each_step(case: Case, deliveries: [Int], flows: [Int]) -> List<Int>? {
  var intakes = List.filled(case.network.junctions.size, 0), reserve_intakes = List<Int>()
  for at, request in case.requests { intakes[request.junction] += deliveries[at] }
  for at, link in case.network.links {
    intakes[link.from] += flows[at]
    intakes[link.to] -= flows[at]
  }

  for at, place in case.network.junctions {
    if not 0 <= intakes[at] <= place.inflow { return none }
    reserve_intakes.push(max(intakes[at] - max(place.inflow - place.reserve, 0), 0))
  }

  plan = Plan { deliveries, flows, intakes, shortfalls: [], bottlenecks: [], reserve_intakes }
  step_totals(case.network, plan)
}

// Tries every flow on every link. Of the ways to make these deliveries that draw their water
// soonest, it returns what the best one pumps.
pub fn least_pumped(case: Case, deliveries: [Int]) -> Int {
  var choices: List<List<Int>> = [[]]
  for link in case.network.links {
    least = if link.direction is :two_way { -link.capacity } else { 0 }
    choices =
      choices.flat_map(flows => positions(link.capacity - least + 1).map(n => flows + [least + n]))
  }

  outcomes = choices.filter_map(flows => {
    drawn = try drawn_at_each_step(case, deliveries, flows)
    (drawn.map(amount => -amount), pumped_by(case.network, flows))
  })

  outcomes.min()?.1 else panic("the deliveries are possible")
}

// Flags the junctions that could send more water to this one, by going over every link until no
// more are found.
pub fn catchment(network: Network, flows: [Int], junction: Int) -> List<Bool> {
  var is_inside = List.filled(network.junctions.size, false), has_grown = true
  is_inside[junction] = true
  while has_grown {
    has_grown = false
    for at, link in network.links {
      if is_inside[link.from] == is_inside[link.to] { continue }

      least = if link.direction is :two_way { -link.capacity } else { 0 }
      if flows[at] != if is_inside[link.to] { link.capacity } else { least } {
        is_inside[link.from] = true
        is_inside[link.to] = true
        has_grown = true
      }
    }
  }

  is_inside
}

// Returns the links into a junction's catchment, and the sources inside it.
pub fn bottleneck(network: Network, plan: Plan, junction: Int) -> Bottleneck {
  is_inside = catchment(network, plan.flows, junction)
  var links = List<Int>(), inflows = List<Int>(), reserves = List<Int>()
  for at, link in network.links {
    if is_inside[link.from] == is_inside[link.to] { continue }
    if is_inside[link.to] or link.direction is :two_way { links.push(at) }
  }

  for at, place in network.junctions {
    if not is_inside[at] or not (place.inflow > 0 or place.is_source) { continue }
    if plan.intakes[at] == place.inflow { inflows.push(at) } else { reserves.push(at) }
  }

  cause: Cause = if not reserves.is_empty() {
    :held_in_reserve
  } else if links.is_empty() {
    if inflows.is_empty() { :no_source } else { :low_inflow }
  } else {
    if inflows.is_empty() { :full_links } else { :links_and_inflow }
  }

  Bottleneck { cause, links, inflows, reserves }
}
