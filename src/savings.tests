import ./helpers { ask, network_of, with_orders, with_reserve }

test "there are no savings if all the sources have one order, whatever dry junctions have" {
  order = each(0, -7, Int.max_value())
  requests = [ask(0, 5, 9), ask(1, 5, -3)]
  expect add_to(requests, with_orders(network_of([4, 0, 6], []), [order, 3, order])) == requests
}

test "savings rank below every request, with the highest order first" {
  requests = [ask(0, 5, Int.max_value()), ask(1, 6, -3), ask(1, 7, -3)]
  expect add_to(requests, with_orders(network_of([10, 20, 30], []), [2, -1, 7]))
    == [ask(0, 5, 1), ask(1, 6, 0), ask(1, 7, 0), ask(2, 30, 2), ask(0, 10, 3)]
}

test "a reserve's saving ranks just below its reserve rank" {
  network = with_reserve(with_reserve(network_of([10, 20], []), 0, 4, 5), 1, 99, 1)
  expect add_to([ask(0, 1, 1), ask(0, 2, 5), ask(0, 3, 6)], network)
    == [ask(0, 1, 0), ask(0, 2, 2), ask(0, 3, 4), ask(1, 20, 1), ask(0, 4, 3)]
}
