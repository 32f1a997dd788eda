// Why a plan whose needs hold can't be bettered for any rank.
//
// Call an area dry for a rank if a shortage of that rank, or a higher one, is felt there. The plan
// fills every link into the dry area, lets nothing out and draws all its inflows, so no rival can
// use more water there. All of that water goes to those ranks, and elsewhere they're served in
// full.
part of audit

spec fn is_dry(needs: [Int?], rank: Int, junction: Int) -> Bool {
  0 <= junction < needs.size and needs[junction] is some(need) and need <= rank
}

spec fn are_sound_needs(network: Network, requests: [Request], plan: Plan, needs: [Int?]) -> Bool {
  needs.size == network.junctions.size
    and (every at, link in network.links {
      (plan.flows[at] >= link.capacity or covers(needs[link.from], needs[link.to]))
        and (plan.flows[at] <= -link.back_capacity() or covers(needs[link.to], needs[link.from]))
    })
    and (every at, junction in network.junctions {
      needs[at] is none or plan.intakes[at] >= junction.inflow
    })
    and (every at, request in requests {
      (plan.deliveries[at] >= request.amount or covers(needs[request.junction], request.rank))
        and (plan.deliveries[at] <= 0 or covers(request.rank, needs[request.junction]))
    })
}

// Adds up the amounts whose place is in the dry area.
spec fn dry_total(needs: [Int?], rank: Int, places: [Int], amounts: [Int]) -> Int {
  range_list(0, places.size)
    .sum(at => if is_dry(needs, rank, places[at]) { amounts.get(at) else 0 } else { 0 })
}

spec fn dry_intake(needs: [Int?], rank: Int, plan: Plan) -> Int {
  range_list(0, needs.size).sum(junction => if is_dry(needs, rank, junction) {
    plan.intakes.get(junction) else 0
  } else {
    0
  })
}

spec fn dry_import(needs: [Int?], rank: Int, network: Network, plan: Plan) -> Int {
  dry_total(needs, rank, network.links.map(link => link.to), plan.flows)
    - dry_total(needs, rank, network.links.map(link => link.from), plan.flows)
}

spec fn dry_use(needs: [Int?], rank: Int, requests: [Request], plan: Plan) -> Int {
  dry_total(needs, rank, requests.map(request => request.junction), plan.deliveries)
}

// The area's total can be added up junction by junction.
proof fn total_by_junction(needs: [Int?], rank: Int, places: [Int], amounts: [Int]) {
  claim dry_total(needs, rank, places, amounts)
    == range_list(0, needs.size).sum(junction => if is_dry(needs, rank, junction) {
      total_at(junction, places, amounts)
    } else {
      0
    })

  place = places.last() else return
  earlier = places[..places.size - 1]
  amount = amounts.get(earlier.size) else 0
  total_by_junction(needs, rank, earlier, amounts)
  prove every junction in 0..needs.size {
    total_at(junction, places, amounts)
      == total_at(junction, earlier, amounts) + if junction == place { amount } else { 0 }
  }

  if 0 <= place < needs.size {
    sum_differs_at(
      range_list(0, needs.size),
      place,
      junction => if is_dry(needs, rank, junction) {
        total_at(junction, places, amounts)
      } else {
        0
      },
      junction => if is_dry(needs, rank, junction) {
        total_at(junction, earlier, amounts)
      } else {
        0
      },
    )
  }
}

// What holds at each junction holds for the area.
proof fn area_conserves_water(
  network: Network,
  requests: [Request],
  plan: Plan,
  needs: [Int?],
  rank: Int,
) {
  require plan.intakes.size == needs.size, conserves_water(network, requests, plan)
  claim dry_use(needs, rank, requests, plan)
    == dry_intake(needs, rank, plan) + dry_import(needs, rank, network, plan)

  total_by_junction(needs, rank, network.links.map(link => link.to), plan.flows)
  total_by_junction(needs, rank, network.links.map(link => link.from), plan.flows)
  total_by_junction(needs, rank, requests.map(request => request.junction), plan.deliveries)
}

proof fn no_rival_does_better(
  network: Network,
  requests: [Request],
  plan: Plan,
  needs: [Int?],
  rival: Plan,
  rank: Int,
) {
  require is_valid_input(network, requests)
  require keeps_limits(network, requests, plan), conserves_water(network, requests, plan)
  require keeps_limits(network, requests, rival), conserves_water(network, requests, rival)
  require are_sound_needs(network, requests, plan, needs)
  claim served_down_to(rank, requests, rival) <= served_down_to(rank, requests, plan)

  area_conserves_water(network, requests, plan, needs, rank)
  area_conserves_water(network, requests, rival, needs, rank)
  prove dry_intake(needs, rank, rival) <= dry_intake(needs, rank, plan)
  prove dry_import(needs, rank, network, rival) <= dry_import(needs, rank, network, plan)
  prove served_down_to(rank, requests, rival) - dry_use(needs, rank, requests, rival)
    <= served_down_to(rank, requests, plan) - dry_use(needs, rank, requests, plan)
}

proof fn needs_settle_ranks(network: Network, requests: [Request], plan: Plan, needs: [Int?]) {
  require is_valid_input(network, requests)
  require keeps_limits(network, requests, plan), conserves_water(network, requests, plan)
  require are_sound_needs(network, requests, plan, needs)
  claim respects_ranks(network, requests, plan)

  prove every rival: Plan, rank: Int {
    if keeps_limits(network, requests, rival) and conserves_water(network, requests, rival) {
      served_down_to(rank, requests, rival) <= served_down_to(rank, requests, plan)
    }
  } by {
    no_rival_does_better(network, requests, plan, needs, rival, rank)
  }
}
