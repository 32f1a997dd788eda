import ./bottlenecks { Shortfall }
import ./helpers { ask, network_of, one_way, positions, pumped, two_way, with_orders, with_reserve }

const polder = network_of([10, 0, 0], [one_way(0, 1, 6), two_way(2, 0, 5)])
const asked: List<Request> = [ask(1, 7, 1), ask(2, 7, 2), ask(0, 1, 3)]

fn plan_of(deliveries: [Int], flows: [Int], intakes: [Int]) -> Plan {
  reserve_intakes = intakes.map(_ => 0)
  Plan { deliveries, flows, intakes, shortfalls: [], bottlenecks: [], reserve_intakes }
}

test "a good plan passes" {
  good = plan_of([6, 4, 0], [6, -4], [10, 0, 0])
  expect is_within_limits(polder, asked, good) and is_balanced(polder, asked, good)
  expect is_fair_and_in_sequence(polder, asked, good)
}

test "a plan that breaks a limit is caught" {
  bad = each(
    plan_of([0, 0, 2], [0, 0], [2, 0, 0]),
    plan_of([7, 0, 0], [7, 0], [7, 0, 0]),
    plan_of([0, 6, 0], [0, -6], [6, 0, 0]),
    plan_of([0, 0, 0], [-1, 0], [0, 0, 0]),
    plan_of([6, 5, 0], [6, -5], [11, 0, 0]),
    plan_of([0, 0], [0, 0], [0, 0, 0]),
  )
  expect not is_within_limits(polder, asked, bad)
}

test "water that appears or vanishes is caught" {
  expect not is_balanced(polder, asked, plan_of([6, each(3, 5), 0], [6, -4], [10, 0, 0]))
}

test "water that runs in a circle is caught, and water that parts and meets again isn't" {
  ring =
    network_of([0, 0, 0], [one_way(0, 1, 9), one_way(1, 2, 9), two_way(0, 2, 9), two_way(1, 1, 9)])
  expect is_free_of_circles(ring, plan_of([], [2, 2, each(0, 2), 0], []))
  expect not is_free_of_circles(ring, plan_of([], [2, 2, -1, 0], []))
  expect not is_free_of_circles(ring, plan_of([], [0, 0, 0, each(1, -1)], []))
}

test "water that goes to a lower rank, or stays undrawn, is caught" {
  bad = each(
    plan_of([5, 5, 0], [5, -5], [10, 0, 0]),
    plan_of([6, 3, 1], [6, -3], [10, 0, 0]),
    plan_of([6, 3, 0], [6, -3], [9, 0, 0]),
  )
  expect not is_fair_and_in_sequence(polder, asked, bad)
}

// Returns whether it's fair to split 30 this way, between a request for 20 and one for 40 that's
// behind a link of this capacity.
fn is_fair_split(near: Int, capacity: Int) -> Bool {
  network = network_of([30, 0], [one_way(0, 1, capacity)])
  far = 30 - near
  is_fair_and_in_sequence(network, [ask(0, 20), ask(1, 40)], plan_of([near, far], [far], [30, 0]))
}

test "a share that's a whole unit off is caught, unless the canals allow no better" {
  expect is_fair_split(10, 50) and is_fair_split(15, 15)
  expect not is_fair_split(each(9, 11), 50)
  expect not is_fair_split(15, 16)

  // A full link doesn't excuse giving too much to the request behind it.
  expect not is_fair_split(9, 21)
}

// Returns the good plan for the polder, with this bottleneck for one of its shortfalls.
fn blaming(request: Size, links: [Int], inflows: [Int]) -> Plan {
  var plan = plan_of([6, 4, 0], [6, -4], [10, 0, 0])
  missing = asked[request].amount - plan.deliveries[request]
  plan.shortfalls = [Shortfall { request, missing, bottleneck: 0 }]
  plan.bottlenecks = [Bottleneck { cause: :links_and_inflow, links, inflows }]
  plan
}

test "a bottleneck that names a link with room, or a junction with no source, is caught" {
  expect are_limits_reached(polder, asked, blaming(0, [0], [0]))
  expect not are_limits_reached(polder, asked, blaming(0, [0, each(-1, 1, 2)], []))
  expect not are_limits_reached(polder, asked, blaming(0, [], [0, each(-1, 1, 3)]))
}

test "a bottleneck that's missing, or names a source with water left, is caught" {
  good = blaming(1, [], [0])
  expect not are_limits_reached(polder, asked, Plan { ..good, bottlenecks: [] })
  expect not are_limits_reached(network_of([11, 0, 0], polder.links), asked, good)
}

test "a bottleneck that leaves out a link or a source is caught" {
  expect are_limits_complete(polder, asked, blaming(0, [0], []))
  expect are_limits_complete(polder, asked, blaming(1, [], [0]))
  expect not are_limits_complete(polder, asked, blaming(each(0, 1), [], []))
  expect not are_limits_complete(polder, asked, blaming(0, [], [0]))
  expect not are_limits_complete(polder, asked, blaming(1, [0], []))
}

test "a bottleneck whose water goes to a lower rank is caught" {
  bad = Plan { ..blaming(1, [], [0]), deliveries: [6, 3, 1], flows: [6, -3] }
  expect not are_limits_complete(polder, asked, bad)
}

// A lake with 10, of which 4 are kept for the dike.
const lake = with_reserve(network_of([10], []), 0, 4, 1)
const dike_and_farm: List<Request> = [ask(0, 8, 1), ask(0, 5, 2)]

fn lake_plan(dike: Int, farm: Int, reserve_intake: Int) -> Plan {
  Plan { ..plan_of([dike, farm], [], [dike + farm]), reserve_intakes: [reserve_intake] }
}

test "a plan that draws more plain water or reserve than there is, or less than none, is caught" {
  expect is_within_limits(lake, dike_and_farm, lake_plan(8, 0, each(2..=4)))
  expect not is_within_limits(
    lake,
    dike_and_farm,
    each(lake_plan(8, 0, 1), lake_plan(8, 0, 5), lake_plan(2, 0, 3), lake_plan(2, 0, -1), Plan {
      ..lake_plan(2, 0, 0),
      reserve_intakes: [],
    }),
  )
}

test "water may only stay undrawn in a reserve that's closed to those who fall short" {
  expect is_fair_and_in_sequence(lake, dike_and_farm, lake_plan(8, 0, 2))
  expect not is_fair_and_in_sequence(lake, dike_and_farm, lake_plan(7, 0, 1))
  expect not is_fair_and_in_sequence(lake, [ask(0, 2, 1), ask(0, 5, 2)], lake_plan(2, 3, 0))
}

// Returns a plan for the lake that leaves the farm dry, with this bottleneck for it.
fn blaming_lake(dike: Int, inflows: [Int], reserves: [Int]) -> Plan {
  var plan = lake_plan(dike, 0, max(dike - 6, 0))
  plan.shortfalls = [Shortfall { request: 1, missing: 5, bottleneck: 0 }]
  plan.bottlenecks = [Bottleneck { cause: :held_in_reserve, links: [], inflows, reserves }]
  plan
}

test "a source that's said to hold water back is caught if it has none, or has some that's open" {
  expect are_limits_reached(lake, dike_and_farm, blaming_lake(each(6, 9), [], [0]))
  expect not are_limits_reached(lake, dike_and_farm, blaming_lake(each(5, 10), [], [0]))
  expect not are_limits_reached(lake, dike_and_farm, blaming_lake(8, [], [each(-1, 1)]))
  expect not are_limits_reached(lake, dike_and_farm, blaming_lake(8, [0], []))
  expect not are_limits_reached(
    with_reserve(lake, 0, 4, 2),
    dike_and_farm,
    blaming_lake(8, [], [0]),
  )
}

test "a bottleneck that leaves out a closed reserve is caught" {
  expect are_limits_complete(lake, dike_and_farm, blaming_lake(8, [], [0]))
  expect not are_limits_complete(lake, dike_and_farm, blaming_lake(8, [], []))
}

// Returns whether the audit lets 10 be drawn this way from two sources. The far one is behind a
// link that carries up to 7. Each has an inflow of 8.
fn is_drawn_in_turn(sources: Network, far: Int, reserve_intakes: [Int]) -> Bool {
  network = Network { ..sources, links: [one_way(1, 0, 7)] }
  plan = Plan { ..plan_of([10], [far], [10 - far, far]), reserve_intakes }
  is_fair_and_in_sequence(network, [ask(0, 10)], plan)
}

const two_sources = network_of([8, 8], [])

test "water that's drawn out of order is caught, unless the canals allow no better" {
  expect is_drawn_in_turn(two_sources, each(2..=7), [0, 0])

  far = each(2..=7)
  expect is_drawn_in_turn(with_orders(two_sources, [1, 2]), far, [0, 0]) == (far == 2)
  expect is_drawn_in_turn(with_orders(two_sources, [2, 1]), far, [0, 0]) == (far == 7)
}

test "a reserve that's drawn before plain water, or before a less guarded reserve, is caught" {
  far = each(2..=7)
  near_kept = with_reserve(with_orders(two_sources, [1, 2]), 0, 8, 1)
  expect is_drawn_in_turn(near_kept, far, [10 - far, 0]) == (far == 7)
  expect is_drawn_in_turn(with_reserve(near_kept, 1, 8, 2), far, [10 - far, far]) == (far == 7)
  expect is_drawn_in_turn(with_reserve(near_kept, 1, 8, 1), far, [10 - far, far]) == (far == 2)
  expect not is_fair_and_in_sequence(lake, [ask(0, 5), ask(0, 0)], lake_plan(5, 0, 1))
}

test "a reserve that goes to a lower rank, or frees other water for it, is caught" {
  expect not is_fair_and_in_sequence(lake, dike_and_farm, lake_plan(8, 2, 4))

  network =
    with_reserve(network_of([60, 100, 0], [one_way(0, 2, 99), one_way(1, 2, 99)]), 1, 100, 1)
  spent = each(0, 1, 40)
  drawn = plan_of([50, 10 + spent], [50 - spent, spent], [60, spent, 0])
  plan = Plan { ..drawn, reserve_intakes: [0, spent, 0] }
  expect is_fair_and_in_sequence(network, [ask(2, 50, 1), ask(0, 50, 2)], plan) == (spent == 0)
}

// Returns whether any prices from 0 to 2 show that the plan pumps least.
fn has_prices(network: Network, requests: [Request], plan: Plan) -> Bool {
  steps = Set.of(network.junctions.flat_map(at => [plain_step(at), reserve_step(at)])).keys()
  count = network.junctions.size
  positions(3.pow(count + steps.size)).any(choice => {
    digits = List.filled_by(count + steps.size, at => choice / 3.pow(at) % 3)
    step_prices = Map.of(positions(steps.size), at => (steps[at], digits[count + at]))
    is_thrifty(network, requests, plan, Prices { junctions: digits[..count], steps: step_prices })
  })
}

test "a pump that carries what a canal could is caught, whichever way it runs" {
  (pump, sign) = each((one_way(0, 1, 9), 1), (two_way(0, 1, 9), 1), (two_way(1, 0, 9), -1))
  network = network_of([9, 0], [pumped(pump), one_way(0, 1, 5)])
  lifted = each(3..=8)
  plan = plan_of([8], [sign * lifted, 8 - lifted], [8, 0])
  expect has_prices(network, [ask(1, 8)], plan) == (lifted == 3)
  expect not is_thrifty(network, [ask(1, 8)], plan, Prices {})
}

test "a draw that needs a pump is caught, unless the other source comes later in the sequence" {
  network = network_of([8, 8], [pumped(one_way(1, 0, 7))])
  far = each(2..=7)
  plan = plan_of([10], [far], [10 - far, far])
  expect has_prices(network, [ask(0, 10)], plan) == (far == 2)
  expect has_prices(with_orders(network, [2, 1]), [ask(0, 10)], plan)

  kept = with_reserve(with_reserve(network, 0, 8, 1), 1, 8, 1)
  expect has_prices(kept, [ask(0, 10)], Plan { ..plan, reserve_intakes: plan.intakes })
    == (far == 2)
}
