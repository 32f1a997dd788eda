import random
import ./helpers { positions }

// Returns zones that each have up to three feeders, which may be the same.
fn random_feeders(edit rng: random.Rng, count: Size) -> graph.Graph {
  var feeders = List.filled(count, List<Int>())
  for zone in 0..count - 1 {
    for _ in 0..rng.between(0, 3) { feeders[zone].push(rng.between(zone + 1, count - 1)) }
  }

  graph.Graph.of_lists(feeders)
}

test "after any moves it has what a fresh search finds, and reports just what changed" (seed: u64) {
  var rng = random.new(seed)
  count = rng.between(1, 20)
  feeders = random_feeders(edit rng, count)
  var catchment = Catchment(feeders), before = List.filled(count, false)
  for _ in 0..10 {
    goals = List.filled_by(rng.between(0, 3), _ => rng.below(count))
    after = feeders.reached(goals)
    expect catchment.move_to(goals).sorted()
      == positions(count).filter(at => after[at] != before[at])
    expect positions(count).map(zone => catchment.has(zone)) == after
    before = after
  }
}

test "a tour follows one canal to its end before it starts another, however they're numbered" {
  feeders = graph.Graph.of_lists([[2], [3], [4], [5], [], []])
  expect Catchment(feeders).tour() == [2, 5, 1, 4, 0, 3]
}

// Returns how many zones join or leave the catchment, as it visits these goals along its tour.
fn moves_on_tour(feeders: [List<Int>], goals: [Int]) -> Int {
  var catchment = Catchment(graph.Graph.of_lists(feeders)), moves = 0
  places = catchment.tour()
  for goal in goals.sorted_by(zone => places[zone]) { moves += catchment.move_to([goal]).size }
  moves
}

// Returns polders that each draw from two canals, at one point of each or at points along it. The
// polders are numbered in any order, and each zone's feeders are listed in any order.
fn polders_between_canals(edit rng: random.Rng, length: Int) -> List<List<Int>> {
  var feeders = List.filled(length, List<Int>())
  for canal in 1..=2 {
    (kind, point) = (rng.below(3), rng.below(length))
    for at in 0..length {
      feeders[at].push(canal * length + [point, at, length - 1 - at][kind])
      feeders.push(if at < length - 1 { [canal * length + at + 1] } else { [] })
    }
  }

  rng.shuffle(edit feeders[..length])
  for edit listed in feeders { rng.shuffle(edit listed) }
  feeders
}

test "a tour of polders passes each zone only a few times, in whatever order they come" (
  seed: u64,
) {
  var rng = random.new(seed)
  feeders = polders_between_canals(edit rng, 200)
  expect moves_on_tour(feeders, positions(200)) <= 5 * feeders.size
}

test "a tour doesn't depend on how the feeders are listed" (seed: u64) {
  var rng = random.new(seed)
  feeders = random_feeders(edit rng, 20)
  var lists = feeders.to_lists()
  for edit listed in lists { rng.shuffle(edit listed) }
  expect Catchment(graph.Graph.of_lists(lists)).tour() == Catchment(feeders).tour()
}

test "a canal that's fed all along by another is followed to its end, however they're numbered" {
  (length, is_fed_first, parallel_links) = (200, each(false, true), each(1, 3))
  var feeders = List.filled(2 * length, List<Int>())
  for at in 0..length - 1 {
    (fed, feeder) = if is_fed_first { (2 * at, 2 * at + 1) } else { (2 * at + 1, 2 * at) }
    feeders[fed] = [fed + 2, feeder + 2]
    feeders[feeder] = List.filled(parallel_links, feeder + 2)
  }

  expect moves_on_tour(feeders, positions(2 * length)) <= 5 * feeders.size
}
