// Takes out water that only runs round in a circle. Routing can leave some, which breaks no limit,
// but would have pumps working against each other for nothing.
import graph
import ./network { Link }
import ./routing

// Lowers flows until no circle is left. What each junction gains or loses stays the same.
pub fn remove(junction_count: Size, links: [Link], edit flows: [Int]) {
  var walk = Walk {
    links,
    neighbors: routing.neighbors_of(junction_count, links),
    marks: List.filled(junction_count, Mark.unseen),
    tried: List.filled(junction_count, 0),
  }

  for start in 0..junction_count {
    if walk.marks[start] is :unseen { walk.enter(start) }
    while walk.path.last() is some(junction) { walk.step(junction, edit flows) }
  }
}

// A junction is clear once we know that no water from it runs into a circle.
type Mark = unseen | on_path | clear

// A depth-first walk that follows the water.
type Walk {
  links: [Link],
  neighbors: graph.Network,
  marks: List<Mark>,
  // How many of each junction's links are done with. The path leaves it by the next one.
  tried: List<Int>,
  path: List<Int> = [],
}

fn Walk.enter(edit self, junction: Int) {
  @marks[junction] = :on_path
  @path.push(junction)
}

fn Walk.step(edit self, junction: Int, edit flows: [Int]) {
  neighbor = @neighbors.successors(junction).get(@tried[junction]) else {
    @marks[junction] = :clear
    _ = @path.pop()
    return
  }

  if @outflow(junction, flows) == 0 or @marks[neighbor] is :clear {
    @tried[junction] += 1
  } else if @marks[neighbor] is :unseen {
    @enter(neighbor)
  } else {
    @drain_circle(neighbor, edit flows)
  }
}

// Empties the weakest link of the circle that the path has closed, and backs up to its start.
fn Walk.drain_circle(edit self, start: Int, edit flows: [Int]) {
  at = @path.find_last_where(junction => junction == start) else panic("start is on the path")
  circle = @path.split_off(at)
  var least = Int.max_value()
  for junction in circle { least = min(least, @outflow(junction, flows)) }
  for junction in circle {
    link = @exit(junction)
    flows[link] -= least * flows[link].sign()
    @marks[junction] = :unseen
  }

  @enter(start)
}

fn Walk.exit(self, junction: Int) -> Int { @neighbors.out_edges(junction)[@tried[junction]] }

fn Walk.outflow(self, junction: Int, flows: [Int]) -> Int {
  link = @exit(junction)
  source = if flows[link] > 0 { @links[link].from } else { @links[link].to }
  if source == junction { flows[link].abs() } else { 0 }
}
