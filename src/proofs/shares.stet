// Why a plan whose needs hold shares each rank's water in proportion.
//
// The area where a request's need, or a more urgent one, is felt is sealed, and all the water there
// that's open to it is drawn. So whatever more it got would come from a closed reserve, or from
// another request there, and none of those can spare a unit.
part of audit

proof fn nobody_can_spare_more(
  network: Network,
  requests: [Request],
  plan: Plan,
  needs: [Need?],
  rival: Plan,
  taker: Int,
) {
  require is_valid_input(network, requests)
  require keeps_limits(network, requests, plan), conserves_water(network, requests, plan)
  require keeps_limits(network, requests, rival), conserves_water(network, requests, rival)
  require are_sound_needs(network, requests, plan, needs)
  require 0 <= taker < requests.size, gain(plan, rival, taker) > 0
  require not takes_closed_water(network, plan, rival, requests[taker].rank)
  claim any giver in 0..requests.size {
    gain(plan, rival, giver) < 0 and not can_spare(requests, plan, giver, taker)
  }

  need = need_of(requests[taker], plan.deliveries[taker]) else return
  dry = needs.map(felt => covers(felt, need))

  prove drawn_in(dry, rival) <= drawn_in(dry, plan)
  sealed_area_gets_no_more(network, requests, plan, rival, dry)
  gain_has_a_cost(requests, plan, rival, dry, taker)
}

proof fn needs_settle_shares(network: Network, requests: [Request], plan: Plan, needs: [Need?]) {
  require is_valid_input(network, requests)
  require keeps_limits(network, requests, plan), conserves_water(network, requests, plan)
  require are_sound_needs(network, requests, plan, needs)
  claim shares_in_proportion(network, requests, plan)

  prove every rival: Plan, taker: Int {
    if 0 <= taker < requests.size
        and keeps_limits(network, requests, rival)
        and conserves_water(network, requests, rival)
        and gain(plan, rival, taker) > 0
        and not takes_closed_water(network, plan, rival, requests[taker].rank) {
      any giver in 0..requests.size {
        gain(plan, rival, giver) < 0 and not can_spare(requests, plan, giver, taker)
      }
    }
  } by {
    nobody_can_spare_more(network, requests, plan, needs, rival, taker)
  }
}
