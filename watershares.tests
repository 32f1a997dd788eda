import random
import ./src/helpers { Case, ask, canal, network_of, pump, random_links, unlimited }

test "only the water that's delivered is drawn" {
  plan =
    allocate(network_of([100, 0, 5], [pump(0, 1, 20), canal(1, 2, 50)]), [ask(1, 30), ask(0, 7)])
  expect plan.deliveries == [25, 7] and plan.flows == [20, -5] and plan.intakes == [27, 0, 5]
}

test "invalid input is refused" {
  expect allocate(network_of([1], []), [ask(1, 1)]) fails :request_from_nowhere(0)
}

// Returns a network that's too large for the plain model. Its amounts may be of any size, and some
// of its inflows and links have no limit.
fn larger_case(edit rng: random.Rng) -> Case {
  count = rng.between(1, 60)
  request_count = rng.between(1, 80)
  most = min(1 << rng.between(1, 62), unlimited / request_count)
  ranks = rng.between(1, 6)

  var inflows = List<Int>(), requests = List<Request>()
  for _ in 0..count {
    inflows.push(if rng.chance(0.3) { rng.between(0, most) } else { 0 })
  }

  if rng.chance(0.3) { inflows[0] = unlimited }

  var links = random_links(edit rng, count, 4 * count, most)
  for edit link in links {
    if rng.chance(0.1) { link.capacity = unlimited }
  }

  for _ in 0..request_count {
    requests.push(ask(rng.below(count), rng.between(0, most), rng.below(ranks)))
  }

  Case { network: network_of(inflows, links), requests }
}

// This also shows that the plans pass allocate's own checks, since it panics if one doesn't.
test "nobody could spare a unit for a peer and still be as well off" (seed: u64) {
  var rng = random.new(seed)
  Case { network, requests } = larger_case(edit rng)
  plan = allocate(network, requests)
  ways = network.open_ways(plan.flows)
  for at, giver in requests {
    if plan.deliveries[at] == 0 { continue }

    can_reach = ways.reached([giver.junction])
    for shortfall in plan.shortfalls {
      taker = requests[shortfall.request]
      if taker.rank == giver.rank and can_reach[taker.junction] {
        expect i128(plan.deliveries[at] - 1) * taker.amount
          < i128(plan.deliveries[shortfall.request] + 1) * giver.amount
      }
    }
  }
}

test "a lower rank's requests make no difference to a higher rank" (seed: u64) {
  var rng = random.new(seed)
  Case { network, requests } = larger_case(edit rng)
  by_rank = requests.sorted_by(request => request.rank)
  higher = by_rank.filter(request => request.rank < 2)
  expect allocate(network, by_rank).deliveries[..higher.size]
    == allocate(network, higher).deliveries
}

test "the order of the links makes no difference to the deliveries" (seed: u64) {
  var rng = random.new(seed)
  Case { network, requests } = larger_case(edit rng)
  var shuffled = copy network
  rng.shuffle(edit shuffled.links)
  expect allocate(shuffled, requests).deliveries == allocate(network, requests).deliveries
}
