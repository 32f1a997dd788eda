import ./bottlenecks { Shortfall }
import ./helpers { ask, canal, network_of, pump }

const polder = network_of([10, 0, 0], [pump(0, 1, 6), canal(2, 0, 5)])
const asked: List<Request> = [ask(1, 7, 1), ask(2, 7, 2), ask(0, 1, 3)]

fn plan_of(deliveries: [Int], flows: [Int], intakes: [Int]) -> Plan {
  Plan { deliveries, flows, intakes, shortfalls: [], bottlenecks: [] }
}

test "a good plan passes" {
  good = plan_of([6, 4, 0], [6, -4], [10, 0, 0])
  expect is_within_limits(polder, asked, good) and is_balanced(polder, asked, good)
  expect is_fair(polder, asked, good)
}

test "a plan that breaks a limit is caught" {
  bad = each(
    plan_of([0, 0, 2], [0, 0], [2, 0, 0]),
    plan_of([7, 0, 0], [7, 0], [7, 0, 0]),
    plan_of([0, 6, 0], [0, -6], [6, 0, 0]),
    plan_of([0, 0, 0], [-1, 0], [0, 0, 0]),
    plan_of([6, 5, 0], [6, -5], [11, 0, 0]),
    plan_of([0, 0], [0, 0], [0, 0, 0]),
  )
  expect not is_within_limits(polder, asked, bad)
}

test "water that appears or vanishes is caught" {
  expect not is_balanced(polder, asked, plan_of([6, each(3, 5), 0], [6, -4], [10, 0, 0]))
}

test "water that runs in a circle is caught, and water that parts and meets again isn't" {
  ring = network_of([0, 0, 0], [pump(0, 1, 9), pump(1, 2, 9), canal(0, 2, 9), canal(1, 1, 9)])
  expect is_free_of_circles(ring, plan_of([], [2, 2, each(0, 2), 0], []))
  expect not is_free_of_circles(ring, plan_of([], [2, 2, -1, 0], []))
  expect not is_free_of_circles(ring, plan_of([], [0, 0, 0, each(1, -1)], []))
}

test "water that goes to a lower rank, or stays undrawn, is caught" {
  bad = each(
    plan_of([5, 5, 0], [5, -5], [10, 0, 0]),
    plan_of([6, 3, 1], [6, -3], [10, 0, 0]),
    plan_of([6, 3, 0], [6, -3], [9, 0, 0]),
  )
  expect not is_fair(polder, asked, bad)
}

// Returns whether it's fair to split 30 this way, between a request for 20 and one for 40 that's
// behind a pump.
fn is_fair_split(near: Int, capacity: Int) -> Bool {
  network = network_of([30, 0], [pump(0, 1, capacity)])
  far = 30 - near
  is_fair(network, [ask(0, 20), ask(1, 40)], plan_of([near, far], [far], [30, 0]))
}

test "a share that's a whole unit off is caught, unless the canals allow no better" {
  expect is_fair_split(10, 50) and is_fair_split(15, 15)
  expect not is_fair_split(each(9, 11), 50)
  expect not is_fair_split(15, 16)

  // A full pump doesn't excuse giving too much to the request behind it.
  expect not is_fair_split(9, 21)
}

// Returns the good plan for the polder, with this bottleneck for one of its shortfalls.
fn blaming(request: Size, links: [Int], inflows: [Int]) -> Plan {
  var plan = plan_of([6, 4, 0], [6, -4], [10, 0, 0])
  missing = asked[request].amount - plan.deliveries[request]
  plan.shortfalls = [Shortfall { request, missing, bottleneck: 0 }]
  plan.bottlenecks = [Bottleneck { cause: :links_and_inflow, links, inflows }]
  plan
}

test "a bottleneck that names a link with room, or a junction with no source, is caught" {
  expect are_limits_reached(polder, blaming(0, [0], [0]))
  expect not are_limits_reached(polder, blaming(0, [0, each(-1, 1, 2)], []))
  expect not are_limits_reached(polder, blaming(0, [], [0, each(-1, 1, 3)]))
}

test "a bottleneck that's missing, or names a source with water left, is caught" {
  good = blaming(1, [], [0])
  expect not are_limits_reached(polder, Plan { ..good, bottlenecks: [] })
  expect not are_limits_reached(network_of([11, 0, 0], polder.links), good)
}

test "a bottleneck that leaves out a link or a source is caught" {
  expect are_limits_complete(polder, asked, blaming(0, [0], []))
  expect are_limits_complete(polder, asked, blaming(1, [], [0]))
  expect not are_limits_complete(polder, asked, blaming(each(0, 1), [], []))
  expect not are_limits_complete(polder, asked, blaming(0, [], [0]))
  expect not are_limits_complete(polder, asked, blaming(1, [0], []))
}

test "a bottleneck whose water goes to a lower rank is caught" {
  bad = Plan { ..blaming(1, [], [0]), deliveries: [6, 3, 1], flows: [6, -3] }
  expect not are_limits_complete(polder, asked, bad)
}
