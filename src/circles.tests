import random
import ./generators { random_links }
import ./helpers { gains_from, has_circle, one_way, positions, two_way }

fn without_circles(junction_count: Size, links: [Link], take flows: List<Int>) -> List<Int> {
  remove(junction_count, links, edit flows)
  flows
}

test "two links don't carry water in opposite directions" {
  expect without_circles(2, [one_way(0, 1, 9), one_way(1, 0, 9)], [7, 3]) == [4, 0]
}

test "a circle may run backward through a canal" {
  links = [one_way(0, 1, 9), one_way(1, 2, 9), two_way(0, 2, 9)]
  expect without_circles(3, links, [5, 5, -2]) == [3, 3, 0]
  expect without_circles(3, links, [5, 5, 2]) == [5, 5, 2]
}

test "a canal from a junction to itself is a circle, whichever way it runs" {
  expect without_circles(1, [two_way(0, 0, 9)], [each(3, -3)]) == [0]
}

test "no circle is left, no flow grows, and no junction gains or loses" (seed: u64) {
  var rng = random.new(seed)
  count = rng.between(1, 8)
  links = random_links(edit rng, count, 24, 9)
  before = links.map(link => rng.between(-link.back_capacity(), link.capacity))
  after = without_circles(count, links, before)

  expect not has_circle(count, links, after)
  for at, flow in before { expect min(flow, 0) <= after[at] <= max(flow, 0) }
  expect gains_from(count, links, after) == gains_from(count, links, before)
}

test "many circles that share one long canal are taken out in time" {
  count = 100_000
  canal = List.filled_by(count - 1, at => one_way(at, at + 1, count))
  links = canal + List.filled_by(count - 1, at => one_way(count - 1, at, 1))
  flows = List.filled_by(count - 1, at => at + 1) + List.filled(count - 1, 1)
  expect without_circles(count, links, flows).all(flow => flow == 0)
}

// Each junction of a canal sends a little back upstream, to a drawn distance, and nothing else
// flows. A test may only take so many steps, and going round each circle would take far more.
test "circles of any length are taken out in time, however the junctions are numbered" {
  var rng = random.new(1), numbers = positions(100_000), links = List<Link>()
  (count, reach) = (numbers.size, each(30, 30_000))
  if each(false, true) { rng.shuffle(edit numbers) }

  var changes = List.filled(count, 0), carried = 0
  for at in 1..count {
    (to, flow) = (max(at - rng.between(1, reach), 0), rng.between(1, 3))
    links.push(one_way(numbers[at], numbers[to], flow))
    changes[to] += flow
    changes[at] -= flow
  }

  for at in 1..count {
    carried += changes[at - 1]
    links.push(one_way(numbers[at - 1], numbers[at], carried))
  }

  expect without_circles(count, links, links.map(link => link.capacity)).all(flow => flow == 0)
}
