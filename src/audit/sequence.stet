// Checks the sequence in which a finished plan draws its water.
part of audit

// Returns, for each junction, the latest step that's drawn on anywhere it could send more water, or
// else the first step. Nothing relies on this being right, since `steps_hold` checks it.
fn steps_within_reach(network: Network, plan: Plan) -> List<Step> {
  first = first_step(network)
  var late = List<(Step, Int)>()
  for at, junction in network.junctions {
    step = if plan.reserve_intakes[at] > 0 { reserve_step(junction) } else { plain_step(junction) }
    if plan.intakes[at] > 0 and first.is_before(step) { late.push((step, at)) }
  }

  // A network without orders or reserves is spared the search.
  if late.is_empty() { return List.filled(network.junctions.size, first) }

  late.sort_with((a, b) => b.0.is_before(a.0))

  // allow(slow-guard): it's one pass over the goals, which the search makes anyway.
  goals = network.open_ways(plan.flows).first_goal(late.map(((_, junction)) => junction))
  goals.map(goal => goal.map(at => late[at].0) else first)
}

// Checks that each draw is felt wherever water could come from to take its place, and that in those
// places no earlier water is left undrawn, and nobody gets water to whom that draw is closed.
fn steps_hold(network: Network, requests: [Request], plan: Plan, steps: [Step]) -> Bool {
  proved require is_valid_input(network, requests), keeps_limits(network, requests, plan)
  claim if result { are_sound_steps(network, requests, plan, steps) }

  if steps.size != network.junctions.size { return false }
  for at, link in network.links {
    (flow, from, to) = (plan.flows[at], steps[link.from], steps[link.to])
    if flow < link.capacity and from.is_before(to) { return false }
    if flow > -link.back_capacity() and to.is_before(from) { return false }
  }

  for at, junction in network.junctions {
    (felt, reserve) = (steps[at], plan.reserve_intakes[at])
    if not is_in_turn(felt, plain_step(junction), plan.intakes[at] - reserve, junction.plain())
        or not is_in_turn(felt, reserve_step(junction), reserve, junction.reserved()) {
      return false
    }
  }

  for at, request in requests {
    if plan.deliveries[at] > 0 and steps[request.junction].is_closed_to(request.rank) {
      return false
    }
  }

  true
}

// Water of an earlier step than the one that's felt is all drawn, and that of a later one isn't
// touched.
fn is_in_turn(felt: Step, step: Step, drawn: Int, water: Int) -> Bool {
  if step.is_before(felt) { return drawn == water }
  drawn == 0 or not felt.is_before(step)
}
