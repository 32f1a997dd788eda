// Tests whole plans, a topic at a time. The drawn networks come from src/generators.tests, and the
// slow model is src/model.tests.
import random
import ./src/bottlenecks { Bottleneck, Shortfall }
import ./src/generators {
  add_orders, case_of_each_kind, crowded_mesh, in_any_order, larger_case, random_case, tiny_case,
  with_pumps, with_savings,
}
import ./src/helpers {
  Case, ask, has_circle, network_of, one_way, positions, pumped, two_way, unlimited, with_orders,
  with_reserve,
}
import ./src/model
import ./src/network { Junction, Link }

// ---- Refusals ----

test "invalid input is refused" {
  expect allocate(network_of([1], []), [ask(1, 1)]) fails :request_from_nowhere(0)
}

test describe {
  :negative_inflow(1)      => "junction 1 has a negative inflow"
  :negative_capacity(2)    => "link 2 has a negative capacity"
  :link_to_nowhere(3)      => "link 3 names a junction that doesn't exist"
  :negative_request(4)     => "request 4 is for a negative amount"
  :request_from_nowhere(5) => "request 5 names a junction that doesn't exist"
  :too_much_requested(6)   => "request 6 takes the total past 9223372036854775807"
  :negative_reserve(3)     => "junction 3 has a negative reserve"
}

test "of several problems, the first is reported" {
  links = [one_way(0, 1, 1), one_way(0, 9, 1), one_way(0, 1, -1)]
  requests = [ask(0, 1), ask(9, 1), ask(0, -1)]
  expect allocate(network_of([0, -1, -1], links), requests) fails :negative_inflow(1)
  expect allocate(network_of([0, 0], links), requests) fails :link_to_nowhere(1)
  expect allocate(network_of([0, 0], []), requests) fails :request_from_nowhere(1)
}

test "a negative reserve is refused in its junction's turn, after a negative inflow there" {
  var network = network_of([5, -1], [])
  network.junctions[0].reserve = -1
  expect allocate(network, []) fails :negative_reserve(0)

  network.junctions[0].inflow = -5
  expect allocate(network, []) fails :negative_inflow(0)

  dry = Network {
    junctions: [Junction { inflow: 1 }, Junction { inflow: 0, reserve: -1 }],
    links: [],
  }

  expect allocate(dry, [ask(9, 1)]) fails :negative_reserve(1)
}

// Returns the words that the input is refused with, if it is.
fn refusal(network: Network, requests: [Request]) -> Text? {
  _ = allocate(network, requests) catch problem { return describe(problem) }
  none
}

test "in one link or request, a negative amount is reported before a junction that doesn't exist" {
  expect refusal(network_of([0], [one_way(0, 9, -1)]), []) == "link 0 has a negative capacity"
  expect refusal(network_of([0], []), [ask(9, -1, 0)]) == "request 0 is for a negative amount"
}

// ---- Shares ----

test "one more unit of inflow can cost a request a unit" {
  (inflow, deliveries) = each((10, [4, 4, 2]), (11, [5, 5, 1]))
  requests = [ask(0, 6, 0), ask(0, 6, 0), ask(0, 2, 0)]
  expect allocate(network_of([inflow], []), requests).deliveries == deliveries
}

test "the plan's deliveries are those of the plain model" (seed: u64) {
  var rng = random.new(seed)
  case = random_case(edit rng)
  expect allocate(case.network, case.requests).deliveries == model.deliveries(case)
}

// This also shows that the plans pass allocate's own checks, since it panics if one doesn't.
test "nobody could spare a unit for a peer and still be as well off" (seed: u64) {
  var rng = random.new(seed)
  Case { network, requests } = larger_case(edit rng)
  plan = allocate(network, requests)
  ways = network.open_ways(plan.flows)
  for at, giver in requests {
    if plan.deliveries[at] == 0 { continue }

    can_reach = ways.reached([giver.junction])
    for shortfall in plan.shortfalls {
      taker = requests[shortfall.request]
      if taker.rank == giver.rank and can_reach[taker.junction] {
        expect i128(plan.deliveries[at] - 1) * taker.amount
          < i128(plan.deliveries[shortfall.request] + 1) * giver.amount
      }
    }
  }
}

test "a lower rank's requests make no difference to a higher rank" (seed: u64) {
  var rng = random.new(seed)
  Case { network, requests } = larger_case(edit rng)
  by_rank = requests.sorted_by(request => request.rank)
  higher = by_rank.filter(request => request.rank < 2)
  expect allocate(network, by_rank).deliveries[..higher.size]
    == allocate(network, higher).deliveries
}

// The model's amounts are small, so this tries the rounding on large ones.
test "where no canal limits them, shares of any size go by the largest remainder" (seed: u64) {
  var rng = random.new(seed)
  count = rng.between(2, 40)
  most = min(1 << rng.between(1, 62), unlimited / count)
  requests = List.filled_by(count, at => ask(at, rng.between(1, most)))
  wanted = requests.sum(request => request.amount)
  inflow = rng.between(0, wanted)

  var links = List<Link>(), inflows = List.filled(count, 0)
  for to in 1..count { links.push(two_way(rng.below(to), to, unlimited)) }
  inflows[rng.below(count)] = inflow

  exact = requests.map(request => i128(request.amount) * inflow)
  var expected = exact.map(share => Int(share / wanted))
  queue = positions(count).sorted_by(at => -Int(exact[at] % wanted))
  for at in queue[..inflow - expected.sum()] { expected[at] += 1 }

  expect allocate(network_of(inflows, links), requests).deliveries == expected
}

// ---- Flows ----

test "only the water that's delivered is drawn" {
  plan = allocate(network_of([100, 0, 5], [one_way(0, 1, 20), two_way(1, 2, 50)]), [
    ask(1, 30),
    ask(0, 7),
  ])
  expect plan.deliveries == [25, 7] and plan.flows == [20, -5] and plan.intakes == [27, 0, 5]
}

test "water that's gathered from many wells, and then isn't needed, stays undrawn" {
  links = List.filled_by(999, at => one_way(at, at + 1, unlimited))
  network = network_of(List.filled_by(1000, at => if at % 2 == 0 { 10 } else { 0 }), links)
  var rng = random.new(each(0..9))
  case = in_any_order(edit rng, Case { network, requests: [ask(999, 4500)] })
  plan = allocate(case.network, case.requests)
  expect plan.deliveries == [4500] and plan.intakes.sum() == 4500
}

test "no water runs in a circle" (seed: u64) {
  for case in case_of_each_kind(seed) {
    Case { network, requests } = case
    expect not has_circle(network.junctions.size, network.links, allocate(network, requests).flows)
  }
}

test "the circles that routing leaves are taken out of the plan" {
  var rng = random.new(1), with_circles = 0
  for _ in 0..40 {
    Case { network, requests } = crowded_mesh(edit rng)
    (count, links) = (network.junctions.size, network.links)
    if has_circle(count, links, sharing.divide(network, requests).flows) { with_circles += 1 }
    expect not has_circle(count, links, allocate(network, requests).flows)
  }

  // If routing stops leaving any here, these networks no longer try what they're meant to.
  expect with_circles > 0
}

// Returns what each link carries, in a form that doesn't depend on how they're listed.
fn loads_on(links: [Link], flows: [Int]) -> List<(Int, Int, Int, Int)> {
  positions(links.size)
    .map(at => (links[at].from, links[at].to, links[at].capacity, flows[at]))
    .sorted()
}

// A search that takes the same steps in any listing can't be slow in just some of them.
test "how the links are listed makes no difference to the deliveries or the routes" (seed: u64) {
  var rng = random.new(seed)
  for case in case_of_each_kind(seed) {
    var shuffled = copy case.network
    rng.shuffle(edit shuffled.links)
    (before, after) = (allocate(case.network, case.requests), allocate(shuffled, case.requests))
    expect after.deliveries == before.deliveries and after.intakes == before.intakes
    expect loads_on(shuffled.links, after.flows) == loads_on(case.network.links, before.flows)

    // The zones that bottlenecks are found and checked in are numbered from these.
    expect shuffled.open_ways(after.flows).to_lists()
      == case.network.open_ways(before.flows).to_lists()
  }
}

// ---- Bottlenecks ----

fn held_back(inflows: [Int], reserves: [Int]) -> Bottleneck {
  Bottleneck { cause: :held_in_reserve, links: [], inflows, reserves }
}

test "a shortfall of one unit is listed, with its bottleneck" {
  plan = allocate(network_of([9, 0], [one_way(0, 1, 4)]), [ask(0, 2), ask(1, 5)])
  expect plan.shortfalls == [Shortfall { request: 1, missing: 1, bottleneck: 0 }]
  expect plan.bottlenecks == [Bottleneck { cause: :full_links, links: [0], inflows: [] }]
}

test "a loop carries nothing, a request for 0 isn't short, and parallel links are both named" {
  links = [pumped(one_way(0, 0, 5)), one_way(0, 1, 4), one_way(0, 1, 3)]
  plan = allocate(network_of([10, 0], links), [ask(1, 0, 1), ask(1, 20, 2)])
  expect plan.deliveries == [0, 7] and plan.flows == [0, 4, 3]
  expect plan.shortfalls == [Shortfall { request: 1, missing: 13, bottleneck: 0 }]
  expect plan.bottlenecks == [Bottleneck { cause: :full_links, links: [1, 2], inflows: [] }]
}

test "a closed link is named even with no source behind it, and an open one isn't" {
  (capacity, limit) = each(
    (0, Bottleneck { cause: :full_links, links: [0], inflows: [] }),
    (1, Bottleneck { cause: :no_source, links: [], inflows: [] }),
  )
  plan = allocate(network_of([0, 0], [one_way(0, 1, capacity)]), [ask(1, 5, 0)])
  expect plan.deliveries == [0] and plan.bottlenecks == [limit]
}

test "a dry junction names every source upstream, when some of its links lead from the same one" {
  // Junction 4 can be fed by way of 1, 2 and 3, and any one of those has a source of its own.
  odd = each(1..=3)
  var links = [1, 2, 3].map(from => one_way(from, 4, 9))
  for to in 1..=3 {
    links.push(one_way(if to == odd { 5 } else { 0 }, to, 9))
  }

  plan = allocate(network_of([3, 0, 0, 0, 0, 3], links), [ask(0, 3), ask(5, 3), ask(4, 1, 2)])
  expect plan.bottlenecks == [Bottleneck { cause: :low_inflow, links: [], inflows: [0, 5] }]
}

test "every shortfall is listed, with the bottleneck that a plain search finds" (seed: u64) {
  for case in case_of_each_kind(seed) {
    plan = allocate(case.network, case.requests)
    var shortfalls = List<Shortfall>(), limits = List<Bottleneck>()
    for at, request in case.requests {
      missing = request.amount - plan.deliveries[at]
      if missing == 0 { continue }

      limit = model.bottleneck(case.network, plan, request.junction)
      bottleneck = limits.find(limit) else limits.size
      limits.push_unique(limit)
      shortfalls.push(Shortfall { request: at, missing, bottleneck })
    }

    expect plan.shortfalls == shortfalls
    expect plan.bottlenecks == limits
  }
}

// ---- Orders ----

test "a far river is drawn before a near lake, as far as the canals allow" {
  (capacity, intakes) = each((100, [80, 0, 0, 0]), (50, [50, 0, 30, 0]))
  links = [one_way(0, 1, 100), one_way(1, 3, capacity), one_way(2, 3, 100)]
  plan = allocate(with_orders(network_of([100, 0, 100, 0], links), [1, 0, 2]), [ask(3, 80, 0)])
  expect plan.deliveries == [80] and plan.intakes == intakes
}

test "the first source's water is rerouted, so that the second can give more" {
  links = [one_way(0, 3, 99), one_way(0, 4, 99), one_way(1, 3, 99), one_way(2, 4, 99)]
  network = with_orders(network_of([50, 50, 50, 0, 0], links), [1, 2, 3])
  plan = allocate(network, [ask(3, 50, 1), ask(4, 50, 2)])
  expect plan.deliveries == [50, 50]
  expect plan.intakes == [50, 50, 0, 0, 0] and plan.flows == [0, 50, 50, 0]
}

test "unlimited sources can be spared, whatever their orders are" {
  links = [one_way(0, 1, unlimited - 7), two_way(1, 2, unlimited), one_way(3, 2, 4)]
  orders = [Int.min_value(), Int.max_value(), Int.max_value(), 0]
  network = with_orders(network_of([unlimited; 4], links), orders)
  plan = allocate(network, [ask(2, unlimited, Int.max_value())])
  expect plan.deliveries == [unlimited]
  expect plan.intakes[0] == unlimited - 7 and plan.intakes[3] == 4
}

test "an order never changes a delivery" (seed: u64) {
  var rng = random.new(seed)
  for case in case_of_each_kind(seed) {
    var ordered = copy case.network
    add_orders(edit rng, edit ordered)
    expect allocate(ordered, case.requests).deliveries
      == allocate(case.network, case.requests).deliveries
  }
}

// ---- Reserves, and the whole sequence of drawing ----

test "a dike takes the plain water first, and then a reserve that the farms never get" {
  used_up = Bottleneck { cause: :low_inflow, links: [], inflows: [0] }
  (dike, deliveries, intake, reserve_intake, limit) = each(
    (30, [30, 20, 10], 60, 0, held_back([], [0])),
    (70, [70, 0, 0], 70, 10, held_back([], [0])),
    (120, [100, 0, 0], 100, 40, used_up),
  )
  network = with_reserve(network_of([100], []), 0, 40, 1)
  plan = allocate(network, [ask(0, dike, 1), ask(0, 60, 2), ask(0, 30, 2)])
  expect plan.deliveries == deliveries
  expect plan.intakes == [intake] and plan.reserve_intakes == [reserve_intake]
  expect plan.bottlenecks == [limit] and plan.shortfalls.size == if dike > 100 { 3 } else { 2 }
}

test "a reserve isn't spent on a dike to free river water for a farm" {
  (capacity, farm, lake) = each((100, 10, 0), (20, 40, 30))
  links = [one_way(0, 2, capacity), one_way(1, 2, 100)]
  network = with_reserve(network_of([60, 100, 0], links), 1, 500, 1)
  plan = allocate(network, [ask(2, 50, 1), ask(0, 50, 2)])
  expect plan.deliveries == [50, farm]
  expect plan.intakes == [60, lake, 0] and plan.reserve_intakes == [0, lake, 0]
  expect plan.bottlenecks == [held_back([0], [1])]
}

test "a reserve whose rank is left at 0 is closed to rank 1, and open to rank 0" {
  lake = Network { junctions: [Junction { inflow: 100, reserve: 100 }], links: [] }
  closed = allocate(lake, [ask(0, 30, 1)])
  expect closed.deliveries == [0] and closed.bottlenecks == [held_back([], [0])]

  open = allocate(lake, [ask(0, 30, 0)])
  expect open.deliveries == [30] and open.reserve_intakes == [30]
}

test "a full pump limits a dike, and the reserve that's left behind it is still closed to a farm" {
  network = with_reserve(network_of([0, 50], [pumped(two_way(0, 1, 25))]), 1, 40, 1)
  plan = allocate(network, [ask(0, 30, 1), ask(1, 20, 2)])
  expect plan.deliveries == [25, 0] and plan.flows == [-25]
  expect plan.intakes == [0, 25] and plan.reserve_intakes == [0, 15]
  expect plan.shortfalls.map(shortfall => plan.bottlenecks[shortfall.bottleneck])
    == [Bottleneck { cause: :full_links, links: [0], inflows: [] }, held_back([], [1])]
}

test "reserves are drawn from the largest reserve rank to the smallest, whatever their orders" {
  (first, deliveries, last_resort) = each((15, [15, 15, 0], 0), (35, [35, 0, 0], 5))
  links = [one_way(0, 3, 99), one_way(1, 3, 99), one_way(2, 3, 99)]
  ordered = with_orders(network_of([20, 20, 10, 0], links), [1, 2, 3])
  network = with_reserve(with_reserve(ordered, 0, 20, 1), 1, 20, 2)
  plan = allocate(network, [ask(3, first, 1), ask(3, 25, 2), ask(3, 10, 3)])
  expect plan.deliveries == deliveries
  expect plan.intakes == [last_resort, 20, 10, 0]
  expect plan.reserve_intakes == [last_resort, 20, 0, 0]
  expect plan.bottlenecks == [held_back([1, 2], [0])]
}

test "an unlimited reserve covers all of an unlimited inflow, at any rank" {
  rank = each(1, Int.min_value(), Int.max_value() - 1)
  network = with_reserve(network_of([unlimited], []), 0, unlimited, rank)
  plan = allocate(network, [ask(0, 20, rank), ask(0, 20, rank + 1)])
  expect plan.deliveries == [20, 0] and plan.reserve_intakes == [20]
}

test "a reserve doesn't make a junction a source" {
  plan = allocate(with_reserve(network_of([0], []), 0, 9, 1), [ask(0, 5, each(1, 2))])
  expect plan.bottlenecks == [Bottleneck { cause: :no_source, links: [], inflows: [] }]
}

test "with orders and reserves, the deliveries are still those of the plain model" (seed: u64) {
  var rng = random.new(seed)
  for _ in 0..10 {
    plain = random_case(edit rng)
    case = with_savings(edit rng, plain)
    expect allocate(case.network, case.requests).deliveries == model.deliveries(case)
  }
}

test "a request gets what it would with no closed reserves, and the open ones as plain water" (
  seed: u64,
) {
  for case in case_of_each_kind(seed) {
    plan = allocate(case.network, case.requests)
    for rank in Set.of(case.requests.map(request => request.rank)) {
      seen = allocate(model.as_seen_by(rank, case.network), case.requests)
      for at, request in case.requests {
        if request.rank == rank { expect plan.deliveries[at] == seen.deliveries[at] }
      }
    }
  }
}

test "each step and the earlier ones give all that the plain model says they can" (seed: u64) {
  var rng = random.new(seed)
  for _ in 0..20 {
    plain = random_case(edit rng)
    case = with_savings(edit rng, plain)
    plan = allocate(case.network, case.requests)
    draws = model.draws(case.network, plan)
    var water = List.filled(case.network.junctions.size, 0), drawn = 0
    for step in draws.chunks_by(draw => draw.turn) {
      for draw in step {
        water[draw.junction] += draw.water
        drawn += draw.drawn
      }

      expect drawn == model.most_from(water, case, plan.deliveries)
    }
  }
}

// ---- Pumps ----

// Returns a network with a pump straight to junction 2, and a canal that gets there by way of 1.
fn polder(pump: Int, last_canal: Int) -> Network {
  links = [pumped(one_way(0, 2, pump)), one_way(0, 1, 100), one_way(1, 2, last_canal)]
  network_of([100, 0, 0], links)
}

test "a pump only carries what a longer canal can't" {
  (capacity, flows) = each((100, [0, 80, 80]), (50, [30, 50, 50]))
  plan = allocate(polder(100, capacity), [ask(2, 80, 0)])
  expect plan.deliveries == [80] and plan.flows == flows
}

test "a pump runs at full capacity for any rank, and its bottleneck names it" {
  plan = allocate(polder(20, 50), [ask(2, 80, each(0, Int.max_value()))])
  expect plan.deliveries == [70] and plan.flows == [20, 50, 50]
  expect plan.bottlenecks == [Bottleneck { cause: :full_links, links: [0, 2], inflows: [] }]
}

test "of two links that differ only in a pump, the free one is filled, whichever is listed first" {
  canal = one_way(0, 1, 50)
  (links, flows) = each(([pumped(canal), canal], [20, 50]), ([canal, pumped(canal)], [50, 20]))
  plan = allocate(network_of([100, 0], links), [ask(1, 70, 0)])
  expect plan.deliveries == [70] and plan.flows == flows
}

test "water that passes two pumps counts twice" {
  links = [
    pumped(one_way(0, 1, 99)),
    pumped(one_way(1, 4, 99)),
    one_way(0, 2, 99),
    pumped(one_way(2, 3, 60)),
    one_way(3, 4, 99),
  ]
  plan = allocate(network_of([100, 0, 0, 0, 0], links), [ask(4, 80, 0)])
  expect plan.deliveries == [80] and plan.flows == [20, 20, 60, 60, 60]
}

const pumped_and_free = network_of([50, 50, 0], [pumped(one_way(0, 2, 99)), one_way(1, 2, 99)])

test "of two sources that tie, the one that needs no pump is drawn first" {
  network = each(
    pumped_and_free,
    with_orders(pumped_and_free, [7, 7]),
    with_reserve(with_reserve(pumped_and_free, 0, 50, 0), 1, 50, 0),
  )
  plan = allocate(network, [ask(2, 60, 0)])
  expect plan.deliveries == [60] and plan.flows == [10, 50] and plan.intakes == [10, 50, 0]
}

test "a source isn't drawn out of order, or a reserve spent, to save pumping" {
  (network, flows) = each(
    (with_orders(pumped_and_free, [1, 2]), [50, 10]),
    (with_reserve(pumped_and_free, 1, 30, 0), [40, 20]),
    (with_reserve(with_reserve(pumped_and_free, 0, 50, 1), 1, 50, 0), [50, 10]),
  )
  expect allocate(network, [ask(2, 60, 0)]).flows == flows
}

test "a pump carries it all if its source comes first, and nothing if the sources tie" {
  (order, flows) = each((2, [80, 0]), (1, [0, 80]))
  network = with_orders(network_of([100, 100, 0], pumped_and_free.links), [1, order])
  plan = allocate(network, [ask(2, 80, 0)])
  expect plan.deliveries == [80] and plan.flows == flows
}

test "no rank has first call on a free canal" {
  canals = [one_way(0, 1, 50), one_way(1, 2, 99), one_way(1, 3, 99)]
  pumps = [pumped(one_way(0, 2, 99)), pumped(one_way(2, 3, 99))]
  plan = allocate(network_of([100, 0, 0, 0], canals[..] + pumps), [ask(2, 50, 1), ask(3, 50, 2)])
  expect plan.deliveries == [50, 50] and plan.flows == [50, 0, 50, 50, 0]
}

test "a two-way pump costs as much backward" {
  network = network_of([0, 40], [pumped(two_way(0, 1, 99)), one_way(1, 0, 25)])
  plan = allocate(network, [ask(0, 40, 0)])
  expect plan.deliveries == [40] and plan.flows == [-15, 25]
}

test "what's pumped in all needn't fit in an Int" {
  pumps = [0, 1, 2].map(from => pumped(one_way(from, from + 1, unlimited)))
  network = network_of([unlimited, 0, 0, 0], pumps + [one_way(0, 3, 5)])
  plan = allocate(network, [ask(3, unlimited, 0)])
  expect plan.deliveries == [unlimited]
  expect plan.flows == [unlimited - 5, unlimited - 5, unlimited - 5, 5]
}

test "a plan pumps as little as the best of all the possible flows" (seed: u64) {
  var rng = random.new(seed)
  for _ in 0..10 {
    plain = tiny_case(edit rng)
    unmarked = if rng.chance(0.5) { with_savings(edit rng, plain) } else { plain }
    case = with_pumps(edit rng, unmarked)
    plan = allocate(case.network, case.requests)
    expect model.pumped_by(case.network, plan.flows) == model.least_pumped(case, plan.deliveries)
  }
}

test "marking links changes no delivery, and nothing that's drawn at any step" (seed: u64) {
  var rng = random.new(seed)
  for case in case_of_each_kind(seed) {
    marked = with_pumps(edit rng, case).network
    (before, after) = (allocate(case.network, case.requests), allocate(marked, case.requests))
    expect after.deliveries == before.deliveries
    expect model.step_totals(marked, after) == model.step_totals(case.network, before)
  }
}
