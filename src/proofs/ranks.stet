// Why a plan whose needs hold can't be bettered for any rank.
//
// Take the area where a shortage of that rank or a higher one is felt, or a draw on a reserve
// that's closed to it. It's sealed, and all its open water is drawn, so a rival can only use more
// there by drawing on closed reserves. All of that water goes to those ranks, and elsewhere they're
// served in full without such reserves.
part of audit

spec fn are_sound_needs(network: Network, requests: [Request], plan: Plan, needs: [Need?]) -> Bool {
  needs.size == network.junctions.size
    and (every at, link in network.links {
      (plan.flows[at] >= link.capacity or covers(needs[link.from], needs[link.to]))
        and (plan.flows[at] <= -link.back_capacity() or covers(needs[link.to], needs[link.from]))
    })
    and (every at, junction in network.junctions {
      if needs[at] is some(need) {
        from_plain(plan, at) >= plain_water(junction)
          and (plan.intakes.get(at) else 0) >= open_water(junction, need.rank)
      }
    })
    and (every at, request in requests {
      felt = needs[request.junction]
      covers(felt, need_of(request, plan.deliveries[at]))
        and not (felt is some(need) and need.is_owed_by(request, plan.deliveries[at]))
    })
}

// The rival is a plan for the other network, and `last` is the lowest priority that's counted.
proof fn no_rival_does_better(
  network: Network,
  requests: [Request],
  plan: Plan,
  needs: [Need?],
  steps: [Step],
  other: Network,
  rival: Plan,
  rank: Int,
  last: Int,
) {
  require is_valid_input(network, requests)
  require look_the_same_to(rank, network, other), rank - 1 <= last <= rank
  require keeps_limits(network, requests, plan), conserves_water(network, requests, plan)
  require keeps_limits(other, requests, rival), conserves_water(other, requests, rival)
  require are_sound_needs(network, requests, plan, needs)
  require are_sound_steps(network, requests, plan, steps)
  claim served_down_to(last, requests, rival) - drawn_closed_to(rank, other, rival)
    <= served_down_to(last, requests, plan) - drawn_closed_to(rank, network, plan)

  dry = range_list(0, needs.size).map(
    at => (needs[at] is some(need) and need.rank <= last)
      or (steps[at].reserve_rank is some(kept_for) and kept_for < rank)
  )
  sealed_area_gets_no_more(other, requests, plan, rival, dry)
  prove served_down_to(last, requests, rival) - used_in(dry, requests, rival)
    <= served_down_to(last, requests, plan) - used_in(dry, requests, plan)
  prove drawn_in(dry, rival) - drawn_closed_to(rank, other, rival) <= open_in(dry, rank, network)
  prove drawn_in(dry, plan) - drawn_closed_to(rank, network, plan) >= open_in(dry, rank, network)
}

spec fn open_in(area: [Bool], rank: Int, network: Network) -> Int {
  range_list(0, network.junctions.size)
    .sum(at => if is_in(area, at) { open_water(network.junctions[at], rank) } else { 0 })
}

proof fn needs_settle_ranks(
  network: Network,
  requests: [Request],
  plan: Plan,
  needs: [Need?],
  steps: [Step],
) {
  require is_valid_input(network, requests)
  require keeps_limits(network, requests, plan), conserves_water(network, requests, plan)
  require are_sound_needs(network, requests, plan, needs)
  require are_sound_steps(network, requests, plan, steps)
  claim respects_ranks(network, requests, plan)
  claim ignores_closed_reserves(network, requests, plan)

  prove every other: Network, rival: Plan, rank: Int {
    if look_the_same_to(rank, network, other)
        and keeps_limits(other, requests, rival)
        and conserves_water(other, requests, rival) {
      extra = drawn_closed_to(rank, other, rival) - drawn_closed_to(rank, network, plan)
      served_down_to(rank - 1, requests, rival) <= served_down_to(rank - 1, requests, plan) + extra
        and served_down_to(rank, requests, rival) <= served_down_to(rank, requests, plan) + extra
    }
  } by {
    no_rival_does_better(network, requests, plan, needs, steps, other, rival, rank, rank - 1)
    no_rival_does_better(network, requests, plan, needs, steps, other, rival, rank, rank)
  }
}
