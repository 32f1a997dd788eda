// What holds of any area, which is a flag for each junction.
//
// An area is sealed if the plan fills every link into it, and lets nothing out. No rival can then
// use more water there, except by drawing more there.
part of audit

spec fn is_in(area: [Bool], junction: Int) -> Bool { 0 <= junction < area.size and area[junction] }

spec fn is_sealed(network: Network, plan: Plan, area: [Bool]) -> Bool {
  area.size == network.junctions.size
    and (every at, link in network.links {
      flow = plan.flows.get(at) else 0
      (is_in(area, link.from) or not is_in(area, link.to) or flow >= link.capacity)
        and (is_in(area, link.to) or not is_in(area, link.from) or flow <= -link.back_capacity())
    })
}

// Adds up the amounts whose place is in the area.
spec fn total_in(area: [Bool], places: [Int], amounts: [Int]) -> Int {
  range_list(0, places.size)
    .sum(at => if is_in(area, places[at]) { amounts.get(at) else 0 } else { 0 })
}

spec fn drawn_in(area: [Bool], plan: Plan) -> Int {
  range_list(0, area.size)
    .sum(junction => if is_in(area, junction) { plan.intakes.get(junction) else 0 } else { 0 })
}

spec fn brought_in(area: [Bool], network: Network, plan: Plan) -> Int {
  total_in(area, network.links.map(link => link.to), plan.flows)
    - total_in(area, network.links.map(link => link.from), plan.flows)
}

spec fn used_in(area: [Bool], requests: [Request], plan: Plan) -> Int {
  total_in(area, requests.map(request => request.junction), plan.deliveries)
}

// The area's total can be added up junction by junction.
proof fn total_by_junction(area: [Bool], places: [Int], amounts: [Int]) {
  claim total_in(area, places, amounts)
    == range_list(0, area.size)
      .sum(junction => if is_in(area, junction) { total_at(junction, places, amounts) } else { 0 })

  place = places.last() else return
  earlier = places[..places.size - 1]
  amount = amounts.get(earlier.size) else 0
  total_by_junction(area, earlier, amounts)
  prove every junction in 0..area.size {
    total_at(junction, places, amounts)
      == total_at(junction, earlier, amounts) + if junction == place { amount } else { 0 }
  }

  if 0 <= place < area.size {
    sum_differs_at(
      range_list(0, area.size),
      place,
      junction => if is_in(area, junction) { total_at(junction, places, amounts) } else { 0 },
      junction => if is_in(area, junction) { total_at(junction, earlier, amounts) } else { 0 },
    )
  }
}

// What holds at each junction holds for the area.
proof fn area_conserves_water(network: Network, requests: [Request], plan: Plan, area: [Bool]) {
  require plan.intakes.size == area.size, conserves_water(network, requests, plan)
  claim used_in(area, requests, plan) == drawn_in(area, plan) + brought_in(area, network, plan)

  total_by_junction(area, network.links.map(link => link.to), plan.flows)
  total_by_junction(area, network.links.map(link => link.from), plan.flows)
  total_by_junction(area, requests.map(request => request.junction), plan.deliveries)
}

proof fn sealed_area_gets_no_more(
  network: Network,
  requests: [Request],
  plan: Plan,
  rival: Plan,
  area: [Bool],
) {
  require plan.intakes.size == network.junctions.size, conserves_water(network, requests, plan)
  require keeps_limits(network, requests, rival), conserves_water(network, requests, rival)
  require is_sealed(network, plan, area)
  claim used_in(area, requests, rival) - drawn_in(area, rival)
    <= used_in(area, requests, plan) - drawn_in(area, plan)

  area_conserves_water(network, requests, plan, area)
  area_conserves_water(network, requests, rival, area)

  // The plan already brings in all that the links can carry.
  prove brought_in(area, network, rival) <= brought_in(area, network, plan)
}

// If an area gets no more in all, one request there can only gain what another loses.
proof fn gain_has_a_cost(requests: [Request], plan: Plan, rival: Plan, area: [Bool], taker: Int) {
  require used_in(area, requests, rival) <= used_in(area, requests, plan)
  require 0 <= taker < requests.size, is_in(area, requests[taker].junction)
  require gain(plan, rival, taker) > 0
  claim any giver in 0..requests.size {
    is_in(area, requests[giver].junction) and gain(plan, rival, giver) < 0
  }
}
