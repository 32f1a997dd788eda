import random
import ./helpers { positions }

// Returns zones that each have up to three feeders, which may be the same.
fn random_feeders(edit rng: random.Rng, count: Size) -> graph.Graph {
  var feeders = List.filled(count, List<Int>())
  for zone in 0..count - 1 {
    for _ in 0..rng.between(0, 3) { feeders[zone].push(rng.between(zone + 1, count - 1)) }
  }

  graph.Graph.of_lists(feeders)
}

test "after any moves it has what a fresh search finds, and reports just what changed" (seed: u64) {
  var rng = random.new(seed)
  count = rng.between(1, 20)
  feeders = random_feeders(edit rng, count)
  var catchment = Catchment(feeders), before = List.filled(count, false)
  for _ in 0..10 {
    goals = List.filled_by(rng.between(0, 3), _ => rng.below(count))
    after = feeders.reached(goals)
    expect catchment.move_to(goals).sorted()
      == positions(count).filter(at => after[at] != before[at])
    expect positions(count).map(zone => catchment.has(zone)) == after
    before = after
  }
}

test "a tour follows one canal to its end before it starts another, however they're numbered" {
  feeders = graph.Graph.of_lists([[2], [3], [4], [5], [], []])
  expect Catchment(feeders).tour() == [2, 5, 1, 4, 0, 3]
}
