// Why a plan whose steps hold draws all that it can at each step of the sequence.
//
// The area where a later step is felt is sealed, so a rival with the same deliveries draws at least
// as much there, and no more elsewhere. Inside, the plan draws all the water up to that step, and
// outside it draws no other.
part of audit

spec fn are_sound_steps(network: Network, requests: [Request], plan: Plan, steps: [Step]) -> Bool {
  steps.size == network.junctions.size
    and (every at, link in network.links {
      (from, to) = (steps[link.from], steps[link.to])
      (plan.flows[at] >= link.capacity or not from.is_before(to))
        and (plan.flows[at] <= -link.back_capacity() or not to.is_before(from))
    })
    and (every at, junction in network.junctions {
      reserve = junction.inflow - plain_water(junction)
      is_sound_draw(steps[at], plain_step(junction), from_plain(plan, at), plain_water(junction))
        and is_sound_draw(steps[at], reserve_step(junction), from_reserve(plan, at), reserve)
    })
    and (every at, request in requests {
      plan.deliveries[at] <= 0 or not steps[request.junction].is_closed_to(request.rank)
    })
}

spec fn is_sound_draw(felt: Step, step: Step, drawn: Int, water: Int) -> Bool {
  (drawn == water or not step.is_before(felt)) and (drawn == 0 or not felt.is_before(step))
}

proof fn same_deliveries_draw_as_much(
  network: Network,
  requests: [Request],
  plan: Plan,
  rival: Plan,
) {
  require is_valid_input(network, requests), delivers_the_same(network, requests, plan, rival)
  require keeps_limits(network, requests, plan), conserves_water(network, requests, plan)
  claim total_drawn(network, rival) == total_drawn(network, plan)

  everywhere = network.junctions.map(_ => true)
  sealed_area_gets_no_more(network, requests, plan, rival, everywhere)
  sealed_area_gets_no_more(network, requests, rival, plan, everywhere)
  prove drawn_in(everywhere, plan) == total_drawn(network, plan)
}

spec fn total_drawn(network: Network, plan: Plan) -> Int {
  range_list(0, network.junctions.size).sum(at => plan.intakes.get(at) else 0)
}

proof fn no_rival_draws_sooner(
  network: Network,
  requests: [Request],
  plan: Plan,
  steps: [Step],
  rival: Plan,
  step: Step,
) {
  require is_valid_input(network, requests), delivers_the_same(network, requests, plan, rival)
  require keeps_limits(network, requests, plan), conserves_water(network, requests, plan)
  require are_sound_steps(network, requests, plan, steps)
  claim drawn_up_to(step, network, rival) <= drawn_up_to(step, network, plan)

  late = steps.map(felt => step.is_before(felt))
  sealed_area_gets_no_more(network, requests, plan, rival, late)
  same_deliveries_draw_as_much(network, requests, plan, rival)
  prove surplus(step, network, rival, late) <= surplus(step, network, plan, late)
  surplus_adds_up(step, network, plan, late)
  surplus_adds_up(step, network, rival, late)
}

// Returns what's drawn up to this step, less all that's drawn outside the area.
spec fn surplus(step: Step, network: Network, plan: Plan, area: [Bool]) -> Int {
  range_list(0, network.junctions.size).sum(
    at => given_up_to(step, network.junctions[at], plan, at)
      - if is_in(area, at) { 0 } else { plan.intakes.get(at) else 0 }
  )
}

proof fn surplus_adds_up(step: Step, network: Network, plan: Plan, area: [Bool]) {
  require area.size == network.junctions.size
  claim surplus(step, network, plan, area)
    == drawn_up_to(step, network, plan) - total_drawn(network, plan) + drawn_in(area, plan)
}

proof fn steps_settle_draws(network: Network, requests: [Request], plan: Plan, steps: [Step]) {
  require is_valid_input(network, requests)
  require keeps_limits(network, requests, plan), conserves_water(network, requests, plan)
  require are_sound_steps(network, requests, plan, steps)
  claim draws_in_sequence(network, requests, plan)
  claim spares_reserves(network, requests, plan)

  prove every rival: Plan, step: Step {
    if delivers_the_same(network, requests, plan, rival) {
      drawn_up_to(step, network, rival) <= drawn_up_to(step, network, plan)
    }
  } by {
    no_rival_draws_sooner(network, requests, plan, steps, rival, step)
  }

  // The reserves give whatever the last step of plain water and the earlier ones don't.
  last = Step { reserve_rank: none, order: Int.max_value() }
  prove every rival: Plan {
    if delivers_the_same(network, requests, plan, rival) {
      drawn_from_reserves(network, rival) >= drawn_from_reserves(network, plan)
    }
  } by {
    same_deliveries_draw_as_much(network, requests, plan, rival)
    prove drawn_from_reserves(network, rival)
      == total_drawn(network, rival) - drawn_up_to(last, network, rival)
    prove drawn_from_reserves(network, plan)
      == total_drawn(network, plan) - drawn_up_to(last, network, plan)
  }
}
