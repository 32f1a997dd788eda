import ./src/helpers { ask, canal, network_of, pump }

test "only the water that's delivered is drawn" {
  plan =
    allocate(network_of([100, 0, 5], [pump(0, 1, 20), canal(1, 2, 50)]), [ask(1, 30), ask(0, 7)])
  expect plan.deliveries == [25, 7] and plan.flows == [20, -5] and plan.intakes == [27, 0, 5]
}

test "invalid input is refused" {
  expect allocate(network_of([1], []), [ask(1, 1)]) fails :request_from_nowhere(0)
}
