// Draws networks and requests for the tests, and for the workloads that the scripts measure.
import random
import ./helpers { Case, ask, network_of, one_way, positions, two_way, unlimited }
import ./network { Link, Network, Request }

pub fn one_of<T: Copy + Owned>(edit rng: random.Rng, choices: [T]) -> T {
  choices[rng.below(choices.size)]
}

// Returns up to `most` links of any kind, including closed, parallel and looping ones.
pub fn random_links(
  edit rng: random.Rng,
  junction_count: Int,
  most: Int,
  widest: Int,
) -> List<Link> {
  var links = List<Link>()
  for _ in 0..rng.between(0, most) {
    from = rng.below(junction_count)
    to = rng.below(junction_count)
    capacity = rng.between(0, widest)
    links.push(
      if rng.chance(0.4) { two_way(from, to, capacity) } else { one_way(from, to, capacity) }
    )
  }

  links
}

// ---- Small networks ----

// Returns a network with so few, narrow links that the model can try every flow on each.
pub fn tiny_case(edit rng: random.Rng) -> Case {
  count = rng.between(2, 4)
  var network = network_of(List.filled_by(count, _ => rng.between(0, 1) * rng.between(1, 5)), [])
  for _ in 0..rng.between(3, 6) {
    (from, to) = (rng.below(count), rng.below(count))
    network.links.push(
      if rng.chance(0.4) { two_way(from, to, rng.between(1, 2)) } else { one_way(from, to, 2) }
    )
  }

  Case { network, requests: List.filled_by(2, _ => ask(rng.below(count), 2, rng.below(2))) }
}

// Returns a small network, with few enough ranks and amounts that ties are common.
pub fn random_case(edit rng: random.Rng) -> Case {
  count = rng.between(1, 6)
  most = rng.between(2, 30)
  ranks = rng.between(1, 4)

  var inflows = List<Int>(), requests = List<Request>()
  for _ in 0..count {
    inflows.push(if rng.chance(0.5) { rng.between(0, 2 * most) } else { 0 })
  }

  for _ in 0..rng.between(0, 9) {
    requests.push(ask(rng.below(count), rng.between(0, most), rng.below(ranks)))
  }

  var network = network_of(inflows, random_links(edit rng, count, 12, most))
  for edit junction in network.junctions { junction.is_source = rng.chance(0.2) }
  Case { network, requests }
}

// Returns a network that's too large for the model's deliveries. Its amounts may be of any size,
// and some of its inflows and links have no limit.
pub fn larger_case(edit rng: random.Rng) -> Case {
  count = rng.between(1, 60)
  request_count = rng.between(1, 80)
  most = min(1 << rng.between(1, 62), unlimited / request_count)
  ranks = rng.between(1, 6)

  var inflows = List<Int>(), requests = List<Request>()
  for _ in 0..count {
    inflows.push(if rng.chance(0.3) { rng.between(0, most) } else { 0 })
  }

  if rng.chance(0.3) { inflows[0] = unlimited }

  var links = random_links(edit rng, count, 4 * count, most)
  for edit link in links {
    if rng.chance(0.1) { link.capacity = unlimited }
  }

  for _ in 0..request_count {
    requests.push(ask(rng.below(count), rng.between(0, most), rng.below(ranks)))
  }

  Case { network: network_of(inflows, links), requests }
}

// Returns a network whose links mostly run downhill, from a few sources that soon run out. Much of
// it stays dry, which is where bottlenecks are passed on from one junction to the next.
fn dry_delta(edit rng: random.Rng) -> Case {
  count = rng.between(8, 40)
  var network = network_of(List.filled(count, 0), []), requests = List<Request>()
  for at in 0..count {
    requests.push(ask(at, rng.between(0, 9), at / 3))
    if at < 3 or rng.chance(0.05) {
      network.junctions[at].inflow = rng.between(0, 12)
      network.junctions[at].is_source = rng.chance(0.5)
      continue
    }

    for _ in 0..rng.between(1, 4) {
      network.links.push(one_way(rng.between(max(at - 8, 0), at - 1), at, rng.between(1, 9)))
    }
  }

  network.links.extend(random_links(edit rng, count, 4, 3))
  rng.shuffle(edit network.links)
  rng.shuffle(edit requests)
  Case { network, requests }
}

// Returns a network with so many narrow canals that routing often leaves water running in a circle.
pub fn crowded_mesh(edit rng: random.Rng) -> Case {
  count = rng.between(10, 30)
  var network = network_of(List.filled_by(count, _ => rng.between(0, 9)), [])
  for _ in 0..3 * count {
    network.links.push(two_way(rng.below(count), rng.below(count), rng.between(1, 4)))
  }

  Case { network, requests: List.filled_by(count, at => ask(at, rng.between(0, 9))) }
}

// Returns each kind of network, first as it is and then with orders or reserves, and then each of
// those with pumps.
pub fn case_of_each_kind(seed: u64) -> List<Case> {
  var rng = random.new(seed)
  cases: List<Case> = [
    random_case(edit rng),
    larger_case(edit rng),
    dry_delta(edit rng),
    crowded_mesh(edit rng),
    long_canal(edit rng, 12),
  ]
  unmarked = cases + cases.map(case => with_savings(edit rng, case))
  unmarked + unmarked.map(case => with_pumps(edit rng, case))
}

// ---- Long canals ----

pub type Trend = level | rising | falling

pub fn Trend.at(self, stretch: Int, stretches: Int) -> Int {
  match self {
    :level => 1
    :rising => stretch
    :falling => stretches + 1 - stretch
  }
}

// Returns a river, and below it a drawn stretch of up to three junctions that's repeated many
// times. Each rank and capacity stays level from one stretch to the next, or rises or falls.
pub fn long_canal(edit rng: random.Rng, stretches: Int) -> Case {
  width = rng.between(1, 3)
  var inflows = List.filled(width * (stretches + 1), 0), requests: List<Request> = [ask(0, 10, -1)]
  inflows[0] = one_of(edit rng, [10, 10 * stretches, unlimited])
  for lane in 0..width {
    inflow = if rng.chance(0.2) { one_of(edit rng, [10, 999_999]) } else { 0 }
    amount = one_of(edit rng, [0, 10, 20, 1_000_000])
    rank = one_of(edit rng, Trend.all)
    for at in 1..=stretches {
      inflows[at * width + lane] = inflow
      requests.push(ask(at * width + lane, amount, rank.at(at, stretches)))
    }
  }

  // The first link is the main canal. The others begin in the same stretch, or the one before.
  var links = List<Link>()
  for number in 0..rng.between(width, 2 * width) {
    from = if number == 0 { -width } else { rng.between(-width, width - 1) }
    to = if number == 0 { 0 } else { rng.below(width) }
    size = one_of(edit rng, [0, 10, 10, unlimited])
    trend = one_of(edit rng, Trend.all)
    (is_two_way, is_reversed) = (rng.chance(0.2), number > 0 and rng.chance(0.2))
    for at in 1..=stretches {
      (a, b) = (at * width + from, at * width + to)
      capacity = if size == unlimited { size } else { size * trend.at(at, stretches) }
      link = if is_reversed { one_way(b, a, capacity) } else { one_way(a, b, capacity) }
      links.push(if is_two_way { two_way(a, b, capacity) } else { link })
    }
  }

  // The first junctions may also be hubs, with an outlet to every stretch or to every other one.
  for hub in 0..rng.between(0, width) {
    (lane, spacing) = (rng.below(width), rng.between(1, 2))
    capacity = one_of(edit rng, [0, 10, unlimited])
    for at in 1..=stretches / spacing {
      links.push(one_way(hub, at * spacing * width + lane, capacity))
    }
  }

  Case { network: network_of(inflows, links), requests }
}

// Returns a long canal with wells along it, and maybe bypasses. It serves many junctions, or just
// one at either end.
pub fn canal_with_wells(edit rng: random.Rng, stretches: Int) -> Case {
  var case = long_canal(edit rng, stretches)
  count = case.network.junctions.size
  (spacing, inflow) = (one_of(edit rng, [1, 2, 7]), one_of(edit rng, [5, 100, 1000]))
  for at, edit junction in case.network.junctions {
    junction.inflow = if at % spacing == 0 { inflow } else { 0 }
  }

  if rng.chance(0.3) {
    end = one_of(edit rng, [0, count - 1])
    case.requests = [ask(end, one_of(edit rng, [9 * count, unlimited]))]
  }

  if rng.chance(0.3) {
    span = one_of(edit rng, [3, 10, 100])
    for at in span..count { case.network.links.push(two_way(at - span, at, 2)) }
  }

  case
}

// ---- Variations on a case ----

// Gives the junctions orders that often tie, or that seldom do, or that run along their numbers.
pub fn add_orders(edit rng: random.Rng, edit network: Network) {
  (slope, spread) = (rng.between(-1, 1), 1 << rng.between(0, 4))
  for at, edit junction in network.junctions { junction.order = slope * at + rng.below(spread) - 1 }
}

// Gives some junctions a reserve, which covers part of the inflow or all of it. Its rank is that of
// some request, or just above.
pub fn add_reserves(edit rng: random.Rng, edit case: Case) {
  ranks =
    List.filled_by(rng.between(1, 4), _ => (rng.choice(case.requests)?.rank else 0) - rng.below(2))
  for edit junction in case.network.junctions {
    if rng.chance(0.3) { continue }

    part = rng.between(0, min(junction.inflow, 1 << rng.between(1, 62)))
    choices = [unlimited, part, junction.inflow - part]
    junction.reserve = choices[rng.below(choices.size)]
    junction.reserve_rank = ranks[rng.below(ranks.size)]
  }
}

// Returns the case with drawn orders, reserves or both.
pub fn with_savings(edit rng: random.Rng, take case: Case) -> Case {
  kind = rng.below(4)
  if kind != 0 { add_orders(edit rng, edit case.network) }
  if kind != 1 { add_reserves(edit rng, edit case) }
  case
}

// Returns the case with a few, many or most of its links marked as pumped.
pub fn with_pumps(edit rng: random.Rng, take case: Case) -> Case {
  tenths = rng.between(1, 9)
  for edit link in case.network.links { link.is_pumped = rng.below(10) < tenths }
  case
}

// Returns the case as another map might give it, with its junctions and links in another order.
pub fn in_any_order(edit rng: random.Rng, take case: Case) -> Case {
  var numbers = positions(case.network.junctions.size)
  rearrange(edit rng, edit numbers)
  rearrange(edit rng, edit case.network.links)
  for at, junction in copy case.network.junctions { case.network.junctions[numbers[at]] = junction }
  for edit request in case.requests { request.junction = numbers[request.junction] }
  for edit link in case.network.links {
    (link.from, link.to) = (numbers[link.from], numbers[link.to])
  }

  case
}

// Leaves the items as they are, or reverses or shuffles them.
fn rearrange<T>(edit rng: random.Rng, edit items: [T]) {
  kind = rng.below(3)
  if kind == 1 { items.reverse() }
  if kind == 2 { rng.shuffle(edit items) }
}
