import random
import ./generators { random_case }
import ./helpers {
  ask, is_in, leads_into, most_water_in, network_of, one_way, positions, two_way, used_in,
}
import ./sharing
import /watershares

fn explained(network: Network, requests: [Request]) -> (List<Shortfall>, List<Bottleneck>) {
  plan = watershares.allocate(network, requests)
  (plan.shortfalls, plan.bottlenecks)
}

// Returns what holds back a request for 100 at this junction.
fn limit_at(junction: Int, network: Network) -> Bottleneck {
  explained(network, [ask(junction, 100)]).1[0]
}

test "a narrow canal is named, however far upstream, and whichever way it's drawn" {
  narrow = each(one_way(0, 1, 10), two_way(1, 0, 10))
  expect limit_at(3, network_of([500, 0, 0, 0], [one_way(1, 2, 50), narrow, one_way(2, 3, 50)]))
    == Bottleneck { cause: :full_links, links: [1], inflows: [] }
}

test "a low inflow is named" {
  expect limit_at(1, network_of([10, 0], [one_way(0, 1, 50)]))
    == Bottleneck { cause: :low_inflow, links: [], inflows: [0] }
}

test "a source that has run dry is named" {
  var network = network_of([0, 0, 5], [one_way(0, 1, 50), one_way(2, 1, 50)])
  network.junctions[0].is_source = true
  expect limit_at(1, network) == Bottleneck { cause: :low_inflow, links: [], inflows: [0, 2] }
}

test "a closed link is named, along with the inflow that remains" {
  expect limit_at(1, network_of([500, 5], [one_way(0, 1, 0)]))
    == Bottleneck { cause: :links_and_inflow, links: [0], inflows: [1] }
}

test "a junction that water can only leave has no source" {
  expect limit_at(1, network_of([500, 0], [one_way(1, 0, 50)]))
    == Bottleneck { cause: :no_source, links: [], inflows: [] }
}

test "of two full canals in a row, the nearer is named" {
  expect limit_at(2, network_of([500, 0, 0], [one_way(0, 1, 10), one_way(1, 2, 10)])).links == [1]
}

test "a closed link isn't named for the dry junction that it would drain" {
  network = network_of([10, 0], [one_way(0, 1, 50), one_way(1, 0, 0)])
  (shortfalls, limits) = explained(network, [ask(0, 10), ask(1, 5, 2)])
  expect limits[shortfalls[0].bottleneck].links.is_empty()
}

test "requests with the same bottleneck share it, and one that's met has none" {
  network = network_of([10, 0, 0], [one_way(0, 1, 50), one_way(0, 2, 50)])
  (shortfalls, limits) = explained(network, [ask(0, 4), ask(1, 9, 2), ask(2, 5, 3)])
  expect shortfalls == [
    Shortfall { request: 1, missing: 3, bottleneck: 0 },
    Shortfall { request: 2, missing: 5, bottleneck: 0 },
  ]
  expect limits == [Bottleneck { cause: :low_inflow, links: [], inflows: [0] }]
}

test "a source with water left holds it back, which is the cause whatever else is named" {
  links = [one_way(3, 1, 50), one_way(0, 1, 50), one_way(2, 1, 50), one_way(4, 1, 2)]
  network = network_of([9, 0, 5, 7, 99], links)
  (_, limits) = explain(network, [ask(1, 100)], [15], [0, 8, 5, 2], [8, 0, 5, 0, 2])
  expect limits
    == [Bottleneck { cause: :held_in_reserve, links: [3], inflows: [2], reserves: [0, 3] }]
}

test "a bottleneck bounds the smallest area around the request that uses all it can get" (
  seed: u64,
) {
  var rng = random.new(seed)
  for _ in 0..20 {
    case = random_case(edit rng)
    (network, requests) = (case.network, case.requests)
    deliveries = sharing.divide(network, requests).deliveries
    (shortfalls, limits) = explained(network, requests)
    everyone = positions(requests.size)
    expect shortfalls.map(shortfall => Int(shortfall.request))
      == everyone.filter(at => deliveries[at] < requests[at].amount)

    for shortfall in shortfalls {
      request = requests[shortfall.request]
      expect shortfall.missing == request.amount - deliveries[shortfall.request]

      // A subset has a lower number, so the first such set is the smallest.
      area = positions(1 << network.junctions.size).find_where(
        set => is_in(set, request.junction)
          and used_in(case, deliveries, set) == most_water_in(case, set)
      ) else panic("more water could reach this request")

      limit = limits[shortfall.bottleneck]
      expect limit.links
        == positions(network.links.size).filter(at => leads_into(network.links[at], area))
      expect limit.inflows == positions(network.junctions.size).filter(
        at => is_in(area, at)
          and (network.junctions[at].inflow > 0 or network.junctions[at].is_source)
      )

      // None of the water that's named goes to a lower rank.
      for at, other in requests {
        if is_in(area, other.junction) and other.rank > request.rank { expect deliveries[at] == 0 }
      }
    }
  }
}
