// Why a plan whose needs hold can't be bettered for any rank.
//
// The area where a shortage of that rank, or a higher one, is felt is sealed, so no rival can use
// more water there. All of that water goes to those ranks, and elsewhere they're served in full.
part of audit

spec fn are_sound_needs(network: Network, requests: [Request], plan: Plan, needs: [Need?]) -> Bool {
  needs.size == network.junctions.size
    and (every at, link in network.links {
      (plan.flows[at] >= link.capacity or covers(needs[link.from], needs[link.to]))
        and (plan.flows[at] <= -link.back_capacity() or covers(needs[link.to], needs[link.from]))
    })
    and (every at, junction in network.junctions {
      needs[at] is none or plan.intakes[at] >= junction.inflow
    })
    and (every at, request in requests {
      felt = needs[request.junction]
      covers(felt, need_of(request, plan.deliveries[at]))
        and not (felt is some(need) and need.is_owed_by(request, plan.deliveries[at]))
    })
}

proof fn no_rival_does_better(
  network: Network,
  requests: [Request],
  plan: Plan,
  needs: [Need?],
  rival: Plan,
  rank: Int,
) {
  require is_valid_input(network, requests)
  require keeps_limits(network, requests, plan), conserves_water(network, requests, plan)
  require keeps_limits(network, requests, rival), conserves_water(network, requests, rival)
  require are_sound_needs(network, requests, plan, needs)
  claim served_down_to(rank, requests, rival) <= served_down_to(rank, requests, plan)

  dry = needs.map(need => need is some(own) and own.rank <= rank)
  sealed_area_gets_no_more(network, requests, plan, rival, dry)
  prove served_down_to(rank, requests, rival) - used_in(dry, requests, rival)
    <= served_down_to(rank, requests, plan) - used_in(dry, requests, plan)
}

proof fn needs_settle_ranks(network: Network, requests: [Request], plan: Plan, needs: [Need?]) {
  require is_valid_input(network, requests)
  require keeps_limits(network, requests, plan), conserves_water(network, requests, plan)
  require are_sound_needs(network, requests, plan, needs)
  claim respects_ranks(network, requests, plan)

  prove every rival: Plan, rank: Int {
    if keeps_limits(network, requests, rival) and conserves_water(network, requests, rival) {
      served_down_to(rank, requests, rival) <= served_down_to(rank, requests, plan)
    }
  } by {
    no_rival_does_better(network, requests, plan, needs, rival, rank)
  }
}
