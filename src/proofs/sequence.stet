// What a plan's steps say about the water that it draws.
part of audit

spec fn are_sound_steps(network: Network, requests: [Request], plan: Plan, steps: [Step]) -> Bool {
  steps.size == network.junctions.size
    and (every at, link in network.links {
      (from, to) = (steps[link.from], steps[link.to])
      (plan.flows[at] >= link.capacity or not from.is_before(to))
        and (plan.flows[at] <= -link.back_capacity() or not to.is_before(from))
    })
    and (every at, junction in network.junctions {
      reserve = junction.inflow - plain_water(junction)
      is_sound_draw(steps[at], plain_step(junction), from_plain(plan, at), plain_water(junction))
        and is_sound_draw(steps[at], reserve_step(junction), from_reserve(plan, at), reserve)
    })
    and (every at, request in requests {
      plan.deliveries[at] <= 0 or not steps[request.junction].is_closed_to(request.rank)
    })
}

spec fn is_sound_draw(felt: Step, step: Step, drawn: Int, water: Int) -> Bool {
  (drawn == water or not step.is_before(felt)) and (drawn == 0 or not felt.is_before(step))
}
