// Why a plan whose needs hold shares each rank's water in proportion.
//
// The area where a request's need, or a more urgent one, is felt is sealed. So whatever more it got
// would come from another request there, and none of those can spare a unit.
part of audit

proof fn fractions_are_ordered(a: Int, b: Int, c: Int, d: Int, e: Int, f: Int) {
  require b >= 0, d > 0, f >= 0, a * d <= c * b, c * f <= e * d
  claim a * f <= e * b
}

proof fn covering_carries_over(first: Need?, second: Need?, third: Need?) {
  claim if covers(first, second) and covers(second, third) { covers(first, third) }

  a = first else return
  b = second else return
  c = third else return
  if a.rank == b.rank == c.rank and covers(first, second) and covers(second, third) {
    fractions_are_ordered(
      a.delivered + 1,
      a.asked,
      b.delivered + 1,
      b.asked,
      c.delivered + 1,
      c.asked,
    )
  }
}

// What's owed to one need is owed to a more urgent one.
proof fn debt_carries_over(felt: Need, need: Need, request: Request, delivered: Int) {
  require request.amount >= 0, covers(felt, need)
  claim if need.is_owed_by(request, delivered) { felt.is_owed_by(request, delivered) }

  if felt.rank == need.rank == request.rank and need.is_owed_by(request, delivered) {
    fractions_are_ordered(
      felt.delivered + 1,
      felt.asked,
      need.delivered + 1,
      need.asked,
      delivered - 1,
      request.amount,
    )
  }
}

proof fn nobody_can_spare_more(
  network: Network,
  requests: [Request],
  plan: Plan,
  needs: [Need?],
  rival: Plan,
  taker: Int,
) {
  require is_valid_input(network, requests)
  require keeps_limits(network, requests, plan), conserves_water(network, requests, plan)
  require keeps_limits(network, requests, rival), conserves_water(network, requests, rival)
  require are_sound_needs(network, requests, plan, needs)
  require 0 <= taker < requests.size, gain(plan, rival, taker) > 0
  claim any giver in 0..requests.size {
    gain(plan, rival, giver) < 0 and not can_spare(requests, plan, giver, taker)
  }

  need = need_of(requests[taker], plan.deliveries[taker]) else return
  dry = needs.map(felt => covers(felt, need))
  prove every link in network.links {
    (if covers(needs[link.from], needs[link.to]) and dry[link.to] { dry[link.from] })
      and (if covers(needs[link.to], needs[link.from]) and dry[link.from] { dry[link.to] })
  } by {
    covering_carries_over(needs[link.from], needs[link.to], need)
    covering_carries_over(needs[link.to], needs[link.from], need)
  }

  sealed_area_gets_no_more(network, requests, plan, rival, dry)
  gain_has_a_cost(requests, plan, rival, dry, taker)
  prove every giver, request in requests {
    if is_in(dry, request.junction) and gain(plan, rival, giver) < 0 {
      not can_spare(requests, plan, giver, taker)
    }
  } by {
    if needs[request.junction] is some(felt) {
      debt_carries_over(felt, need, request, plan.deliveries[giver])
    }
  }
}

proof fn needs_settle_shares(network: Network, requests: [Request], plan: Plan, needs: [Need?]) {
  require is_valid_input(network, requests)
  require keeps_limits(network, requests, plan), conserves_water(network, requests, plan)
  require are_sound_needs(network, requests, plan, needs)
  claim shares_in_proportion(network, requests, plan)

  prove every rival: Plan, taker: Int {
    if 0 <= taker < requests.size
        and keeps_limits(network, requests, rival)
        and conserves_water(network, requests, rival)
        and gain(plan, rival, taker) > 0 {
      any giver in 0..requests.size {
        gain(plan, rival, giver) < 0 and not can_spare(requests, plan, giver, taker)
      }
    }
  } by {
    nobody_can_spare_more(network, requests, plan, needs, rival, taker)
  }
}
