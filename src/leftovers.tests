import random
import ./generators { random_links }
import ./helpers { gains_from, one_way, two_way }

test "water that nobody needs goes back to where it was spare" {
  var flows: List<Int> = [9, -7]
  send_back([one_way(0, 1, 9), two_way(2, 1, 9)], [9, -1, -3], edit flows)
  expect flows == [4, -3]
}

test "no flow grows, every lack is still met, and nobody is left with more than they had" (
  seed: u64,
) {
  var rng = random.new(seed)
  count = rng.between(1, 8)
  links = random_links(edit rng, count, 24, 9)
  before = links.map(link => rng.between(-link.back_capacity(), link.capacity))
  balances = gains_from(count, links, before).map(gain => i128(rng.between(0, 9) - gain))

  var after = copy before
  send_back(links, balances, edit after)
  for at, flow in before { expect min(flow, 0) <= after[at] <= max(flow, 0) }
  for junction, gain in gains_from(count, links, after) {
    expect 0 <= balances[junction] + gain <= max(balances[junction], 0)
  }
}
