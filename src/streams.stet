// Junctions that each send water to at most one other, and so form streams that merge on their way
// to a mouth. Joining, cutting and draining take about log n steps, however long a stream is.
//
// This is Sleator and Tarjan's link-cut tree. The streams are divided into stretches, and each
// stretch is a splay tree of its junctions, in order from the mouth upward.

pub type Streams { nodes: List<Node> }

type Node {
  // The root of a stretch's tree has the junction that the stretch runs into as its parent, but
  // isn't that one's child.
  parent: Int = nobody,
  children: [Int; 2] = [nobody, nobody],
  // What the junction sends on, which means nothing at a mouth.
  flow: Int = 0,
  // The least flow of this node and its descendants.
  least: Int = 0,
  // What has been drained from this node, and is still to be taken off its descendants.
  drained: Int = 0,
}

const nobody = -1
const downstream = 0
const upstream = 1

// Returns junctions that are each a mouth.
pub fn Streams.new(junction_count: Size) -> Streams {
  Streams { nodes: List.filled(junction_count, Node {}) }
}

pub fn Streams.mouth_of(edit self, junction: Int) -> Int {
  @expose(junction)
  var mouth = junction
  while @nodes[mouth].children[downstream] != nobody { mouth = @nodes[mouth].children[downstream] }
  @splay(mouth)
  mouth
}

// Has a mouth send this flow to a junction of another stream.
pub fn Streams.join(edit self, mouth: Int, next: Int, flow: Int) {
  @expose(mouth)
  @nodes[mouth] = Node { parent: next, flow, least: flow }
}

// Makes the junction a mouth, and returns the flow that it was sending.
pub fn Streams.cut(edit self, junction: Int) -> Int {
  @expose(junction)
  below = replace(edit @nodes[junction].children[downstream], nobody)
  @nodes[below].parent = nobody
  @nodes[junction].flow
}

// Lowers every flow from this junction to its mouth by as much as they all have, up to `most`.
// Returns that amount, and if it's less than `most`, a junction on the way that now sends nothing.
pub fn Streams.drain(edit self, junction: Int, most: Int) -> (Int, Int?) {
  var node = @nodes[@mouth_of(junction)].children[upstream]
  if node == nobody { return (most, none) }

  amount = min(most, @nodes[node].least)
  @lower(node, amount)
  if amount == most { return (amount, none) }

  while @nodes[node].flow > 0 {
    @hand_down(node)
    [below, above] = @nodes[node].children
    node = if below != nobody and @nodes[below].least == 0 { below } else { above }
  }

  @splay(node)
  (amount, node)
}

// Makes the way from the junction to its mouth one stretch, with the junction at its tree's root.
fn Streams.expose(edit self, junction: Int) {
  var node = junction, above = nobody
  while node != nobody {
    @splay(node)
    @nodes[node].children[upstream] = above
    @recount(node)
    (node, above) = (@nodes[node].parent, node)
  }

  @splay(junction)
}

// Brings the node to the root of its tree.
fn Streams.splay(edit self, node: Int) {
  @hand_down(node)
  while @side_of(node) is some(side) {
    parent = @nodes[node].parent
    @rotate(if @side_of(parent) == side { parent } else { node })
    @rotate(node)
  }
}

// Returns which of its parent's children the node is, unless it's the root of its tree.
fn Streams.side_of(self, node: Int) -> Int? {
  parent = @nodes[node].parent
  if parent == nobody { none } else { @nodes[parent].children.find(node) }
}

// Puts the node in its parent's place, unless it's the root of its tree.
fn Streams.rotate(edit self, node: Int) {
  side = @side_of(node) else return
  parent = @nodes[node].parent
  grandparent = @nodes[parent].parent
  @hand_down(parent)
  @hand_down(node)
  if @side_of(parent) is some(place) { @nodes[grandparent].children[place] = node }
  @nodes[node].parent = grandparent

  inner = replace(edit @nodes[node].children[1 - side], parent)
  @nodes[parent].parent = node
  @nodes[parent].children[side] = inner
  if inner != nobody { @nodes[inner].parent = parent }
  @recount(parent)
  @recount(node)
}

fn Streams.lower(edit self, node: Int, amount: Int) {
  @nodes[node].flow -= amount
  @nodes[node].least -= amount
  @nodes[node].drained += amount
}

fn Streams.hand_down(edit self, node: Int) {
  amount = replace(edit @nodes[node].drained, 0)
  if amount == 0 { return }
  for child in copy @nodes[node].children {
    if child != nobody { @lower(child, amount) }
  }
}

fn Streams.recount(edit self, node: Int) {
  var least = @nodes[node].flow
  for child in @nodes[node].children {
    if child != nobody { least = min(least, @nodes[child].least) }
  }

  @nodes[node].least = least
}
