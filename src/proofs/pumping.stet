// Why a plan whose prices hold pumps least.
//
// What a plan pumps is its loss on the links, plus the worth that they add to the water. What they
// add is the worth of the deliveries, less that of the intakes. A rival loses at least as much on
// each link and at each source, and pays the same for its draws, so it pumps at least as much.
part of audit

spec fn price_at(prices: Prices, junction: Int) -> Int { prices.junctions.get(junction) else 0 }

spec fn rise_along(link: Link, prices: Prices) -> Int {
  price_at(prices, link.to) - price_at(prices, link.from)
}

spec fn are_sound_prices(network: Network, plan: Plan, prices: Prices) -> Bool {
  prices.junctions.size == network.junctions.size
    and (every at, link in network.links {
      is_sound_flow(link, rise_along(link, prices), plan.flows.get(at) else 0)
    })
    and (every at, junction in network.junctions {
      reserve = junction.inflow - plain_water(junction)
      plain_gain = price_at(prices, at) - prices.of_step(plain_step(junction))
      reserve_gain = price_at(prices, at) - prices.of_step(reserve_step(junction))
      is_sound_trade(plain_gain, from_plain(plan, at), plain_water(junction))
        and is_sound_trade(reserve_gain, from_reserve(plan, at), reserve)
    })
}

spec fn is_sound_flow(link: Link, rise: Int, flow: Int) -> Bool {
  cost = Int(link.is_pumped)
  (flow >= link.capacity or rise <= if flow < 0 { -cost } else { cost })
    and (flow <= -link.back_capacity() or rise >= if flow > 0 { cost } else { -cost })
}

spec fn is_sound_trade(gain: Int, drawn: Int, water: Int) -> Bool {
  (gain <= 0 or drawn == water) and (gain >= 0 or drawn == 0)
}

// Adds up the amounts, each at the price of its place.
spec fn worth(prices: Prices, places: [Int], amounts: [Int]) -> Int {
  range_list(0, places.size).sum(at => price_at(prices, places[at]) * (amounts.get(at) else 0))
}

spec fn worth_by_junction(prices: Prices, places: [Int], amounts: [Int]) -> Int {
  range_list(0, prices.junctions.size)
    .sum(junction => price_at(prices, junction) * total_at(junction, places, amounts))
}

proof fn worth_adds_up(prices: Prices, places: [Int], amounts: [Int]) {
  claim worth(prices, places, amounts) == worth_by_junction(prices, places, amounts)

  place = places.last() else return
  earlier = places[..places.size - 1]
  amount = amounts.get(earlier.size) else 0
  worth_adds_up(prices, earlier, amounts)
  prove every junction in 0..prices.junctions.size {
    total_at(junction, places, amounts)
      == total_at(junction, earlier, amounts) + if junction == place { amount } else { 0 }
  }

  if 0 <= place < prices.junctions.size {
    sum_differs_at(
      range_list(0, prices.junctions.size),
      place,
      junction => price_at(prices, junction) * total_at(junction, places, amounts),
      junction => price_at(prices, junction) * total_at(junction, earlier, amounts),
    )
  }
}

spec fn worth_of_intakes(prices: Prices, plan: Plan) -> Int {
  range_list(0, prices.junctions.size)
    .sum(at => price_at(prices, at) * (plan.intakes.get(at) else 0))
}

spec fn loss_on(link: Link, rise: Int, flow: Int) -> Int {
  (if link.is_pumped { flow.abs() } else { 0 }) - rise * flow
}

spec fn loss_on_links(network: Network, plan: Plan, prices: Prices) -> Int {
  range_list(0, network.links.size).sum(
    at => loss_on(
      network.links[at],
      rise_along(network.links[at], prices),
      plan.flows.get(at) else 0,
    )
  )
}

proof fn links_lose_least(
  network: Network,
  requests: [Request],
  plan: Plan,
  prices: Prices,
  rival: Plan,
) {
  require keeps_limits(network, requests, rival), are_sound_prices(network, plan, prices)
  claim loss_on_links(network, rival, prices) >= loss_on_links(network, plan, prices)

  prove every at, link in network.links {
    loss_on(link, rise_along(link, prices), rival.flows.get(at) else 0)
      >= loss_on(link, rise_along(link, prices), plan.flows.get(at) else 0)
  }
}

proof fn pumping_adds_up(network: Network, requests: [Request], plan: Plan, prices: Prices) {
  require plan.intakes.size == prices.junctions.size, conserves_water(network, requests, plan)
  claim pumped_in_all(network, plan)
    == loss_on_links(network, plan, prices)
      + worth(prices, requests.map(request => request.junction), plan.deliveries)
      - worth_of_intakes(prices, plan)

  (tos, froms) = (network.links.map(link => link.to), network.links.map(link => link.from))
  places = requests.map(request => request.junction)
  prove pumped_in_all(network, plan)
    == loss_on_links(network, plan, prices)
      + worth(prices, tos, plan.flows)
      - worth(prices, froms, plan.flows)
  worth_adds_up(prices, tos, plan.flows)
  worth_adds_up(prices, froms, plan.flows)
  worth_adds_up(prices, places, plan.deliveries)
}

// Returns the price of all that's drawn at these steps.
spec fn paid_for(steps: [Step], network: Network, plan: Plan, prices: Prices) -> Int {
  range_list(0, network.junctions.size)
    .sum(at => paid_at(steps, network.junctions[at], plan, prices, at))
}

spec fn paid_at(steps: [Step], junction: Junction, plan: Plan, prices: Prices, at: Int) -> Int {
  (plain, reserve) = (plain_step(junction), reserve_step(junction))
  (if steps.has(plain) { prices.of_step(plain) * from_plain(plan, at) } else { 0 })
    + if steps.has(reserve) { prices.of_step(reserve) * from_reserve(plan, at) } else { 0 }
}

proof fn one_more_step(steps: [Step], step: Step, network: Network, plan: Plan, prices: Prices) {
  require not steps.has(step)
  claim paid_for(steps + [step], network, plan, prices)
    == paid_for(steps, network, plan, prices) + prices.of_step(step) * drawn_at(step, network, plan)

  sum_scaled(
    range_list(0, network.junctions.size),
    prices.of_step(step),
    at => given_at(step, network.junctions[at], plan, at),
    at => paid_at(steps + [step], network.junctions[at], plan, prices, at)
      - paid_at(steps, network.junctions[at], plan, prices, at),
  )
}

proof fn same_draws_cost_the_same(
  steps: [Step],
  network: Network,
  plan: Plan,
  rival: Plan,
  prices: Prices,
) {
  require draws_the_same(network, plan, rival)
  claim paid_for(steps, network, rival, prices) == paid_for(steps, network, plan, prices)

  step = steps.last() else return
  earlier = steps[..steps.size - 1]
  same_draws_cost_the_same(earlier, network, plan, rival, prices)
  prove steps == earlier + [step]
  if not earlier.has(step) {
    one_more_step(earlier, step, network, plan, prices)
    one_more_step(earlier, step, network, rival, prices)
  }
}

// Returns what a junction's intake is worth there, less what's paid for it.
spec fn gain_at(junction: Junction, plan: Plan, prices: Prices, at: Int) -> Int {
  (price_at(prices, at) - prices.of_step(plain_step(junction))) * from_plain(plan, at)
    + (price_at(prices, at) - prices.of_step(reserve_step(junction))) * from_reserve(plan, at)
}

spec fn gain_at_sources(network: Network, plan: Plan, prices: Prices) -> Int {
  range_list(0, network.junctions.size).sum(at => gain_at(network.junctions[at], plan, prices, at))
}

proof fn gains_add_up(network: Network, plan: Plan, prices: Prices) {
  require prices.junctions.size == network.junctions.size
  claim gain_at_sources(network, plan, prices)
    == worth_of_intakes(prices, plan) - paid_for(prices.steps.keys(), network, plan, prices)
}

proof fn sources_gain_most(
  network: Network,
  requests: [Request],
  plan: Plan,
  prices: Prices,
  rival: Plan,
) {
  require keeps_limits(network, requests, rival), are_sound_prices(network, plan, prices)
  claim gain_at_sources(network, rival, prices) <= gain_at_sources(network, plan, prices)

  prove every at, junction in network.junctions {
    gain_at(junction, rival, prices, at) <= gain_at(junction, plan, prices, at)
  }
}

proof fn no_rival_pumps_less(
  network: Network,
  requests: [Request],
  plan: Plan,
  prices: Prices,
  rival: Plan,
) {
  require keeps_limits(network, requests, plan), conserves_water(network, requests, plan)
  require delivers_the_same(network, requests, plan, rival), draws_the_same(network, plan, rival)
  require are_sound_prices(network, plan, prices)
  claim pumped_in_all(network, rival) >= pumped_in_all(network, plan)

  pumping_adds_up(network, requests, plan, prices)
  pumping_adds_up(network, requests, rival, prices)
  links_lose_least(network, requests, plan, prices, rival)
  same_draws_cost_the_same(prices.steps.keys(), network, plan, rival, prices)
  gains_add_up(network, plan, prices)
  gains_add_up(network, rival, prices)
  sources_gain_most(network, requests, plan, prices, rival)
}

proof fn prices_settle_pumping(network: Network, requests: [Request], plan: Plan, prices: Prices) {
  require keeps_limits(network, requests, plan), conserves_water(network, requests, plan)
  require are_sound_prices(network, plan, prices)
  claim pumps_least(network, requests, plan)

  prove every rival: Plan {
    if delivers_the_same(network, requests, plan, rival) and draws_the_same(network, plan, rival) {
      pumped_in_all(network, rival) >= pumped_in_all(network, plan)
    }
  } by {
    no_rival_pumps_less(network, requests, plan, prices, rival)
  }
}
