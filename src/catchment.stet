// The zones that could send more water to some goals, kept up to date as the goals change.
//
// Catchments along a canal are long, and mostly the same. So in place of searching each afresh, we
// move from one to the next, which only costs as much as they differ. Counting what holds each zone
// is enough, because no zone feeds itself, even by way of others.
import graph

pub type Catchment {
  // Each zone's feeders could send water straight to it, and have higher numbers than it has.
  feeders: graph.Graph,
  goals: List<Int> = [],
  // How many times each zone is a goal, or feeds a zone that's inside. With none, it's outside.
  holds: List<Int>,
}

// Returns a catchment with no zones in it yet.
pub fn Catchment.new(take feeders: graph.Graph) -> Catchment {
  Catchment { holds: List.filled(feeders.node_count, 0), feeders }
}

pub fn Catchment.has(self, zone: Int) -> Bool { @holds[zone] > 0 }

// Becomes the catchment of these goals, and returns the zones that have joined or left it.
pub fn Catchment.move_to(edit self, goals: [Int]) -> List<Int> {
  var changed = List<Int>()
  @add_holds(goals, 1, edit changed)
  @add_holds(replace(edit @goals, goals), -1, edit changed)
  changed
}

fn Catchment.add_holds(edit self, take pending: List<Int>, step: Int, edit changed: List<Int>) {
  while pending.pop() is some(zone) {
    was_inside = @has(zone)
    @holds[zone] += step
    if @has(zone) == was_inside { continue }

    changed.push(zone)
    for feeder in @feeders.successors(zone) { pending.push(feeder) }
  }
}

// Returns each zone's place in an order that keeps the moves short. A zone is put near its main
// feeder, which is the one at the end of the longest way down, and likely has the most in common.
// Ties go by breadth, which adds up how far down a zone's feeders are, as does the order of zones
// with the same main feeder.
pub fn Catchment.tour(self) -> List<Int> {
  count = @feeders.node_count
  var depths = List.filled(count, 0), breadths = List.filled(count, 0)
  var followers = List.filled(count, List<Int>()), pending = List<Int>()
  for zone in reverse 0..count {
    var feeders = @feeders.successors(zone).sorted()
    feeders.dedup()
    breadths[zone] = feeders.sum(feeder => depths[feeder] + 1)
    if feeders.max_by(feeder => (depths[feeder], breadths[feeder])) is some(main_feeder) {
      depths[zone] = depths[main_feeder] + 1
      followers[main_feeder].push(zone)
    } else {
      pending.push(zone)
    }
  }

  var places = List.filled(count, 0), next = 0
  while pending.pop() is some(zone) {
    places[zone] = next
    next += 1
    followers[zone].sort_by(follower => breadths[follower])
    pending.extend(followers[zone])
  }

  places
}
