import random
import ./generators { random_case, with_pumps }
import ./helpers { ask, network_of, one_way, unlimited }

test "zeros, the largest numbers and any rank are accepted" {
  validate(network_of([], []), [])
  validate(
    network_of([0, unlimited], [one_way(0, 1, 0), one_way(1, 0, unlimited), one_way(1, 1, 1)]),
    [ask(0, 0, Int.min_value()), ask(1, unlimited, Int.max_value())],
  )
}

test "a negative amount is refused, with its position" {
  expect validate(network_of([0, -1], []), []) fails :negative_inflow(1)
  expect validate(
    network_of([0, 0], [one_way(0, 1, 1), one_way(0, 1, -1)]),
    [],
  ) fails :negative_capacity(1)
  expect validate(network_of([0], []), [ask(0, 1), ask(0, -1)]) fails :negative_request(1)
}

test "a junction that doesn't exist is refused" {
  nowhere = each(-1, 2, Int.min_value(), Int.max_value())
  link = each(one_way(0, nowhere, 1), one_way(nowhere, 0, 1))
  expect validate(network_of([0, 0], [link]), []) fails :link_to_nowhere(0)
  expect validate(network_of([0, 0], []), [ask(nowhere, 1)]) fails :request_from_nowhere(0)
}

test "requests whose total doesn't fit in an Int are refused" {
  requests = [ask(0, unlimited - 1), ask(0, 1), ask(0, 1, 2)]
  expect validate(network_of([0], []), requests) fails :too_much_requested(2)
}

expect "{Problem.link_to_nowhere(3)}" == "link 3 names a junction that doesn't exist"

test "sorting puts the same link in each place, whether or not the pumps are marked" (seed: u64) {
  var rng = random.new(seed)
  for _ in 0..20 {
    unmarked = random_case(edit rng)
    network = with_pumps(edit rng, unmarked).network
    expect network.sorted().unmarked() == network.unmarked().sorted()
  }
}
