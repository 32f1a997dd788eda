import ./helpers { ask, canal, network_of, pump }

const polder = network_of([10, 0, 0], [pump(0, 1, 6), canal(2, 0, 5)])
const asked: List<Request> = [ask(1, 7, 1), ask(2, 7, 2), ask(0, 1, 3)]

fn plan_of(deliveries: [Int], flows: [Int], intakes: [Int]) -> Plan {
  Plan { deliveries, flows, intakes, shortfalls: [], bottlenecks: [] }
}

test "a good plan passes" {
  good = plan_of([6, 4, 0], [6, -4], [10, 0, 0])
  expect is_within_limits(polder, asked, good) and is_balanced(polder, asked, good)
  expect is_by_rank(polder, asked, good)
}

test "a plan that breaks a limit is caught" {
  bad = each(
    plan_of([0, 0, 2], [0, 0], [2, 0, 0]),
    plan_of([7, 0, 0], [7, 0], [7, 0, 0]),
    plan_of([0, 6, 0], [0, -6], [6, 0, 0]),
    plan_of([0, 0, 0], [-1, 0], [0, 0, 0]),
    plan_of([6, 5, 0], [6, -5], [11, 0, 0]),
    plan_of([0, 0], [0, 0], [0, 0, 0]),
  )
  expect not is_within_limits(polder, asked, bad)
}

test "water that appears or vanishes is caught" {
  expect not is_balanced(polder, asked, plan_of([6, each(3, 5), 0], [6, -4], [10, 0, 0]))
}

test "water that runs in a circle is caught, and water that parts and meets again isn't" {
  ring = network_of([0, 0, 0], [pump(0, 1, 9), pump(1, 2, 9), canal(0, 2, 9), canal(1, 1, 9)])
  expect is_free_of_circles(ring, plan_of([], [2, 2, each(0, 2), 0], []))
  expect not is_free_of_circles(ring, plan_of([], [2, 2, -1, 0], []))
  expect not is_free_of_circles(ring, plan_of([], [0, 0, 0, each(1, -1)], []))
}

test "water that goes to a lower rank, or stays undrawn, is caught" {
  bad = each(
    plan_of([5, 5, 0], [5, -5], [10, 0, 0]),
    plan_of([6, 3, 1], [6, -3], [10, 0, 0]),
    plan_of([6, 3, 0], [6, -3], [9, 0, 0]),
  )
  expect not is_by_rank(polder, asked, bad)
}
