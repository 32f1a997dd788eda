// Takes out water that only runs round in a circle. Routing can leave some, which breaks no limit,
// but would have pumps working against each other for nothing.
import graph
import ./network { Link, neighbors_of }
import ./streams { Streams }

// Lowers flows until no circle is left. What each junction gains or loses stays the same.
pub fn remove(junction_count: Size, links: [Link], edit flows: [Int]) {
  var walk = Walk {
    links,
    neighbors: neighbors_of(junction_count, links),
    marks: List.filled(junction_count, Mark.mouth),
    tried: List.filled(junction_count, 0),
    streams: Streams(junction_count),
  }

  for start in 0..junction_count {
    while walk.marks[start] is not :clear { walk.step(walk.streams.mouth_of(start), edit flows) }
  }
}

// A junction is clear once we know that no water from it runs into a circle. Until then, it's
// joined while the walk follows one of its links.
type Mark = mouth | joined | clear

// A depth-first walk that follows the water. Thousands of circles may share one long canal, so it
// keeps the ways that it has been as streams, and never goes along them a link at a time again.
type Walk {
  links: [Link],
  neighbors: graph.Network,
  marks: List<Mark>,
  // How many of each junction's links are done with. The walk leaves it by the next one.
  tried: List<Int>,
  // These keep the flow of each link that's being followed, until it's cut.
  streams: Streams,
}

// Follows the water on from the mouth of a stream, or clears it if there's none to follow.
fn Walk.step(edit self, mouth: Int, edit flows: [Int]) {
  while @next(mouth) is some(neighbor) {
    flow = @outflow(mouth, flows)
    if flow == 0 or @marks[neighbor] is :clear {
      @tried[mouth] += 1
    } else if @streams.mouth_of(neighbor) == mouth {
      (drained, dry) = @streams.drain(neighbor, flow)
      @set_outflow(mouth, flow - drained, edit flows)
      if dry is some(junction) { @cut(junction, edit flows) }
    } else {
      @streams.join(mouth, neighbor, flow)
      @marks[mouth] = :joined
      return
    }
  }

  @marks[mouth] = :clear
  for neighbor in copy @neighbors.successors(mouth) {
    if @marks[neighbor] is :joined and @next(neighbor) == mouth { @cut(neighbor, edit flows) }
  }
}

fn Walk.cut(edit self, junction: Int, edit flows: [Int]) {
  @set_outflow(junction, @streams.cut(junction), edit flows)
  @marks[junction] = :mouth
}

fn Walk.next(self, junction: Int) -> Int? {
  Int(try @neighbors.successors(junction).get(@tried[junction]))
}

fn Walk.exit(self, junction: Int) -> Int { @neighbors.out_edges(junction)[@tried[junction]] }

fn Walk.outflow(self, junction: Int, flows: [Int]) -> Int {
  link = @exit(junction)
  source = if flows[link] > 0 { @links[link].from } else { @links[link].to }
  if source == junction { flows[link].abs() } else { 0 }
}

fn Walk.set_outflow(self, junction: Int, amount: Int, edit flows: [Int]) {
  link = @exit(junction)
  flows[link] = amount * flows[link].sign()
}
