import random

// Returns the junctions from this one down to its mouth, which comes last.
fn way_down(nexts: [Int?], junction: Int) -> List<Int> {
  var way: List<Int> = [junction]
  while nexts[way[way.size - 1]] is some(next) { way.push(next) }
  way
}

test "after any joins, cuts and drains, it agrees with plain lists" (seed: u64) {
  var rng = random.new(seed)
  count = rng.between(1, 30)
  var streams = Streams(count)
  var nexts = List<Int?>.filled(count, none)
  var flows = List.filled(count, 0)
  for _ in 0..300 {
    junction = rng.below(count)
    var way = way_down(nexts, junction)
    mouth = way.pop() else panic("a way ends in a mouth")
    if rng.chance(0.3) {
      expect streams.mouth_of(junction) == mouth
    } else if rng.chance(0.5) {
      other = rng.below(count)
      if way_down(nexts, other).has(mouth) { continue }

      (nexts[mouth], flows[mouth]) = (other, rng.between(1, 30))
      streams.join(mouth, other, flows[mouth])
    } else if rng.chance(0.3) and junction != mouth {
      expect streams.cut(junction) == flows[junction]
      nexts[junction] = none
    } else {
      most = rng.between(1, 4)
      (amount, dry) = streams.drain(junction, most)
      expect amount == (way.map(at => flows[at]) + [most]).min()
      for at in way { flows[at] -= amount }
      expect if dry is some(at) { way.has(at) and flows[at] == 0 } else { amount == most }
    }
  }
}
