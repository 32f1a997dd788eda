// Checks that a finished plan pumps no more than it has to.
part of audit

// Nothing relies on the prices being right, since `prices_hold` checks them. A plan that runs no
// pump needs none.
pub fn is_thrifty(network: Network, requests: [Request], plan: Plan, prices: Prices) -> Bool {
  proved require is_valid_input(network, requests)
  proved require keeps_limits(network, requests, plan), conserves_water(network, requests, plan)
  claim if result { pumps_least(network, requests, plan) }

  if not network.runs_a_pump(plan.flows) {
    prove pumped_in_all(network, plan) == 0
    return true
  }

  if not prices_hold(network, plan, prices) { return false }
  proof prices_settle_pumping(network, requests, plan, prices)
  true
}

// Checks that at these prices, nothing could be gained by moving a unit more or less through any
// link, or by drawing a unit more or less from any source.
fn prices_hold(network: Network, plan: Plan, prices: Prices) -> Bool {
  claim if result { are_sound_prices(network, plan, prices) }

  if prices.junctions.size != network.junctions.size { return false }
  for at, link in network.links {
    (flow, cost) = (plan.flows[at], Int(link.is_pumped))
    rise = prices.junctions[link.to] - prices.junctions[link.from]
    if flow < link.capacity and rise > if flow < 0 { -cost } else { cost } { return false }
    if flow > -link.back_capacity() and rise < if flow > 0 { cost } else { -cost } { return false }
  }

  for at, junction in network.junctions {
    (price, reserve) = (prices.junctions[at], plan.reserve_intakes[at])
    plain_gain = price - prices.of_step(plain_step(junction))
    reserve_gain = price - prices.of_step(reserve_step(junction))
    if not is_best_draw(plain_gain, plan.intakes[at] - reserve, junction.plain())
        or not is_best_draw(reserve_gain, reserve, junction.reserved()) {
      return false
    }
  }

  true
}

// Water that's worth more at its source than its step's price is all drawn, and water that's worth
// less isn't touched.
fn is_best_draw(gain: Int, drawn: Int, water: Int) -> Bool {
  if gain > 0 { return drawn == water }
  drawn == 0 or gain == 0
}
