import random
import ./generators { random_links }
import ./helpers { capacity_into, is_in, one_way, two_way, unlimited }
import ./leftovers

test "water passes down a canal to each junction that lacks some" {
  expect route([one_way(0, 1, 9), one_way(1, 2, 9)], [8, -2, -3], 1) == :routed([5, 3])
}

test "a two-way link runs backward, and a one-way link doesn't" {
  expect route([two_way(0, 1, 9)], [-4, 4], 1) == :routed([-4])
  expect route([one_way(0, 1, 9)], [-4, 4], 1) == :blocked([true, false])
}

test "water is taken back from a junction that can get it elsewhere" {
  links = [one_way(0, 2, 1), one_way(0, 3, 1), one_way(1, 2, 1)]
  expect route(links, [1, 1, -1, -1], 1) == :routed([0, 1, 1])
}

test "the largest capacity can be cut into the most parts" {
  most = i128(unlimited) * unlimited
  expect route([two_way(0, 1, unlimited)], [most, -most], unlimited) == :routed([most])
}

// Returns what a set of junctions has to spare when every link into it is full.
fn best_balance(links: [Link], balances: [i128], parts: Int, set: Int) -> i128 {
  var total = i128(capacity_into(links, set)) * parts
  for junction, balance in balances {
    if is_in(set, junction) { total += balance }
  }

  total
}

test "it finds flows, or else the set that's worst off" (seed: u64) {
  var rng = random.new(seed)
  count = rng.between(1, 7)
  parts = rng.between(1, 3)
  links = random_links(edit rng, count, 16, 5)
  balances = List.filled_by(count, _ => i128(rng.between(-6, 9)))

  match route(links, balances, parts) {
    :routed(flows) => {
      var left = copy balances, needed = flows.map(flow => Int(flow))
      leftovers.send_back(links, balances, edit needed)
      for at, link in links {
        expect -link.back_capacity() * parts <= flows[at] <= link.capacity * parts
        left[link.from] -= needed[at]
        left[link.to] += needed[at]
      }

      for junction, balance in balances { expect 0 <= left[junction] <= max(balance, 0) }
    }
    :blocked(is_short) => {
      // A subset has a lower number, so the first of the worst sets is the smallest.
      outcomes = List.filled_by(1 << count, set => best_balance(links, balances, parts, set))
      worst = outcomes.find_min_by(outcome => outcome) else panic("there's always the empty set")
      expect outcomes[worst] < 0
      expect is_short == List.filled_by(count, junction => is_in(worst, junction))
    }
  }
}

// Few small networks need more than their first rounds, so this takes the others in a drawn order.
test "any rounds keep the limits and the water, and make progress while there's a way" (seed: u64) {
  var rng = random.new(seed)
  (count, parts) = (rng.between(1, 12), rng.between(1, 3))
  links = random_links(edit rng, count, 30, 5)
  balances = List.filled_by(count, _ => i128(rng.between(-9, 9)))
  var router = Router(links, balances, parts)
  for _ in 0..4 {
    lacking = router.balances.sum(balance => max(-balance, 0))
    has_a_way = router.search(:spare).order.any(junction => router.balances[junction] < 0)
    load: Load = if rng.chance(0.5) { :lack } else { :spare }
    if rng.chance(0.7) {
      router.take_widest_ways(load)
    } else {
      expect router.take_shortest_ways(load) == has_a_way
    }

    still_lacking = router.balances.sum(balance => max(-balance, 0))
    expect if has_a_way { still_lacking < lacking } else { still_lacking == lacking }

    var left = copy balances
    for at, link in links {
      expect -link.back_capacity() * parts <= router.flows[at] <= link.capacity * parts
      left[link.from] -= router.flows[at]
      left[link.to] += router.flows[at]
    }

    expect left == router.balances
  }
}

test "a sweep along the widest ways copes with many unlimited links in the most parts" {
  links = List.filled(5, two_way(0, 1, unlimited))
  most = i128(unlimited) * unlimited
  var router = Router(links, [most, -most], unlimited)
  router.take_widest_ways(each(Load.all))
  expect router.balances == [0, 0]
}

test width_of {
  0                   => 0
  7                   => 3
  (i128(1) << 64) - 1 => 64
  i128(1) << 64       => 65
  i128.max_value()    => 127
}
