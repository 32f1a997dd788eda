import random
import ./helpers { positions }

// Returns zones that each have up to three feeders, which may be the same.
fn random_feeders(edit rng: random.Rng, count: Size) -> graph.Graph {
  var feeders = List.filled(count, List<Int>())
  for zone in 0..count - 1 {
    for _ in 0..rng.between(0, 3) { feeders[zone].push(rng.between(zone + 1, count - 1)) }
  }

  graph.Graph.of_lists(feeders)
}

test "after any moves it has what a fresh search finds, and reports just what changed" (seed: u64) {
  var rng = random.new(seed)
  count = rng.between(1, 20)
  feeders = random_feeders(edit rng, count)
  var catchment = Catchment(feeders), before = List.filled(count, false)
  for _ in 0..10 {
    goals = List.filled_by(rng.between(0, 3), _ => rng.below(count))
    after = feeders.reached(goals)
    expect catchment.move_to(goals).sorted()
      == positions(count).filter(at => after[at] != before[at])
    expect positions(count).map(zone => catchment.has(zone)) == after
    before = after
  }
}

test "a tour follows one canal to its end before it starts another, however they're numbered" {
  feeders = graph.Graph.of_lists([[2], [3], [4], [5], [], []])
  expect Catchment(feeders).tour() == [2, 5, 1, 4, 0, 3]
}

// Returns polders that each draw from two canals, at one point of each or at points along it. The
// polders are numbered in any order, and each zone's feeders are listed in any order.
fn polders_between_canals(edit rng: random.Rng, length: Int) -> List<List<Int>> {
  var feeders = List.filled(length, List<Int>())
  for canal in 1..=2 {
    (kind, point) = (rng.below(3), rng.below(length))
    for at in 0..length {
      feeders[at].push(canal * length + [point, at, length - 1 - at][kind])
      feeders.push(if at < length - 1 { [canal * length + at + 1] } else { [] })
    }
  }

  rng.shuffle(edit feeders[..length])
  for edit listed in feeders { rng.shuffle(edit listed) }
  feeders
}

test "a tour of polders passes each zone only a few times, in whatever order they come" (
  seed: u64,
) {
  var rng = random.new(seed), moves = 0
  var catchment = Catchment(graph.Graph.of_lists(polders_between_canals(edit rng, 200)))
  places = catchment.tour()
  for polder in positions(200).sorted_by(zone => places[zone]) {
    moves += catchment.move_to([polder]).size
  }

  expect moves <= 5 * places.size
}

test "a tour doesn't depend on how the feeders are listed" (seed: u64) {
  var rng = random.new(seed)
  feeders = random_feeders(edit rng, 20)
  var lists = feeders.to_lists()
  for edit listed in lists { rng.shuffle(edit listed) }
  expect Catchment(graph.Graph.of_lists(lists)).tour() == Catchment(feeders).tour()
}
