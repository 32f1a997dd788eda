// Checks that no water could be moved or drawn to meet a greater need than it does.
part of audit

// A request that falls short.
type Need { rank: Int, delivered: Int, asked: Int } where 0 <= delivered < asked

fn need_of(request: Request, delivered: Int) -> Need? {
  if not 0 <= delivered < request.amount { return none }
  Need { rank: request.rank, delivered, asked: request.amount }
}

// Within a rank, the more urgent need is the one that would have the smaller fraction of what it
// asked for, given one more unit.
fn Need.is_more_urgent(self, other: Need) -> Bool {
  if @rank != other.rank { return @rank < other.rank }
  i128(@delivered + 1) * other.asked < i128(other.delivered + 1) * @asked
}

// Whether this need should have had a unit of what went to the request.
fn Need.is_owed_by(self, request: Request, delivered: Int) -> Bool {
  if delivered <= 0 { return false }
  if @rank != request.rank { return @rank < request.rank }
  i128(@delivered + 1) * request.amount <= i128(delivered - 1) * @asked
}

// Whether the first need is at least as urgent as the second.
fn covers(need: Need?, other: Need?) -> Bool {
  second = other else return true
  need is some(first) and not second.is_more_urgent(first)
}

// Returns, for each junction, the most urgent need anywhere it could send more water. Nothing
// relies on this being right, since `needs_hold` checks it.
fn needs_within_reach(network: Network, requests: [Request], plan: Plan) -> List<Need?> {
  var unmet = List<(Need, Int)>()
  for at, request in requests {
    if need_of(request, plan.deliveries[at]) is some(need) { unmet.push((need, request.junction)) }
  }

  unmet.sort_with((a, b) => a.0.is_more_urgent(b.0))

  // allow(slow-guard): it's one pass over the goals, which the search makes anyway.
  goals = network.open_ways(plan.flows).first_goal(unmet.map(((_, junction)) => junction))
  goals.map(goal => goal.map(at => unmet[at].0))
}

// Checks that each shortage is felt wherever water could come from to relieve it, and that in those
// places no water that's open to it is left undrawn, and nobody gets water that's owed to it.
fn needs_hold(network: Network, requests: [Request], plan: Plan, needs: [Need?]) -> Bool {
  claim if result { are_sound_needs(network, requests, plan, needs) }

  if needs.size != network.junctions.size { return false }
  for at, link in network.links {
    flow = plan.flows[at]
    if flow < link.capacity and not covers(needs[link.from], needs[link.to]) { return false }
    if flow > -link.back_capacity() and not covers(needs[link.to], needs[link.from]) {
      return false
    }
  }

  for at, junction in network.junctions {
    need = needs[at] else continue
    if plan.intakes[at] - plan.reserve_intakes[at] < junction.plain() { return false }
    if plan.intakes[at] < junction.open_to(need.rank) { return false }
  }

  for at, request in requests {
    felt = needs[request.junction]
    if not covers(felt, need_of(request, plan.deliveries[at])) { return false }
    if felt is some(need) and need.is_owed_by(request, plan.deliveries[at]) { return false }
  }

  true
}
