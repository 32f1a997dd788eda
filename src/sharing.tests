import random
import ./generators { random_case }
import ./helpers { Case, ask, network_of, one_way, two_way, unlimited }
import ./model

// Returns the deliveries when every request is at one junction.
fn from_pool(inflow: Int, requests: [Request]) -> List<Int> {
  divide(network_of([inflow], []), requests).deliveries
}

test "with enough water, each request gets what it asked for and no more" {
  network = network_of([100, 0, 0], [one_way(0, 1, 50), two_way(2, 1, 50)])
  expect divide(network, [ask(1, 10), ask(2, 20, 2), ask(2, 0)])
    == Division { deliveries: [10, 20, 0], flows: [30, -20] }
}

test "ranks are served in turn, whatever order they're listed in" {
  expect from_pool(25, [ask(0, 10, 7), ask(0, 20, 3), ask(0, 10, -1)]) == [0, 15, 10]
}

test "a rank shares its shortage in proportion" {
  expect from_pool(50, [ask(0, 60), ask(0, 30), ask(0, 10)]) == [30, 15, 5]
}

test "among equal fractions, odd units go by remainder, and then to the earlier request" {
  expect from_pool(4, [ask(0, 6), ask(0, 3), ask(0, 1)]) == [3, 1, 0]
  expect from_pool(5, [ask(0, 7), ask(0, 2), ask(0, 2)]) == [3, 1, 1]
  expect from_pool(2, [ask(0, 5), ask(0, 5), ask(0, 5)]) == [1, 1, 0]
}

test "odd units go first to the smaller fraction, even where the remainders are smaller" {
  (junctions, deliveries) =
    each(([1, 1, 1, 0, 0, 0], [1, 0, 0, 1, 1, 0]), ([0, 0, 0, 1, 1, 1], [1, 1, 0, 1, 0, 0]))
  network = network_of([3, 0], [one_way(0, 1, 1)])
  case = Case { network, requests: junctions.map(junction => ask(junction, 10)) }
  expect divide(network, case.requests).deliveries == deliveries
  expect model.deliveries(case) == deliveries
}

test "an odd unit that a canal can't carry goes to the next in line" {
  network = network_of([2, 0], [one_way(0, 1, 1)])
  expect divide(network, [ask(1, 1), ask(1, 1), ask(0, 1), ask(0, 1)]).deliveries == [1, 0, 1, 0]
}

test "what a narrow canal can't carry is shared among the others" {
  network = network_of([100, 0, 0], [one_way(0, 1, 10), one_way(0, 2, 100)])
  requests = [ask(1, 100), ask(2, 100), ask(0, 50)]
  expect divide(network, requests) == Division { deliveries: [10, 60, 30], flows: [10, 60] }
}

test "a lower rank gets the water that can't reach a higher one" {
  network = network_of([30, 0], [one_way(0, 1, 10)])
  expect divide(network, [ask(1, 25, 1), ask(0, 25, 2)]).deliveries == [10, 20]
}

test "a higher rank takes the long way round, if that leaves water for a lower one" {
  network = network_of([10, 10, 0, 0], [one_way(0, 2, 10), one_way(1, 3, 10), one_way(3, 2, 10)])
  expect divide(network, [ask(2, 10, 1), ask(0, 10, 2)])
    == Division { deliveries: [10, 10], flows: [0, 10, 10] }
}

test "halving the ranks settles the higher ones where it can, and drops the lower elsewhere" {
  network = network_of([30, 0], [one_way(0, 1, 10)])
  basin = Basin.whole(network, [ask(0, 5, 1), ask(1, 25, 2), ask(1, 9, 3), ask(0, 25, 4)])
  expect basin.middle_rank() == 3

  var division = Division { deliveries: [0, 0, 0, 0], flows: [0] }
  sides = basin.split_before(3, edit division)
  expect division == Division { deliveries: [5, 0, 0, 0], flows: [10] }
  expect sides.served.supplies == [15] and sides.served.wants.map(want => want.request) == [3]
  expect sides.short.supplies == [10] and sides.short.wants.map(want => want.request) == [1]
}

test "the largest amounts are shared exactly" {
  half = unlimited / 2
  network = network_of([unlimited - 1, 0], [two_way(0, 1, unlimited)])
  expect divide(network, [ask(1, half), ask(1, half + 1)]).deliveries == [half, half]

  lakes =
    network_of([unlimited, unlimited, 0], [two_way(0, 2, unlimited), two_way(2, 1, unlimited)])
  expect divide(lakes, [ask(2, unlimited)]).deliveries == [unlimited]
}

expect divide(network_of([], []), []) == Division { deliveries: [], flows: [] }

test "every delivery is the one that the plain model gives" (seed: u64) {
  var rng = random.new(seed)
  for _ in 0..20 {
    case = random_case(edit rng)
    expect divide(case.network, case.requests).deliveries == model.deliveries(case)
  }
}
