// Sends back the spare water that routing brought to junctions that had no use for it.
import graph
import ./circles
import ./network { Link, neighbors_of }

// Lowers flows until no junction is left with more than it had to spare. `balances` is what routing
// was given, and the flows have to bring each junction what it lacks, as they still do afterward.
pub fn send_back(links: [Link], balances: [i128], edit flows: [Int]) {
  var extras = balances.map(balance => min(balance, 0))
  for at, link in links {
    extras[link.from] -= flows[at]
    extras[link.to] += flows[at]
  }

  if extras.all(extra => extra <= 0) { return }

  circles.remove(balances.size, links, edit flows)
  neighbors = neighbors_of(balances.size, links)
  for junction in downstream_first(links, neighbors, flows) {
    for place, neighbor in neighbors.successors(junction) {
      if extras[junction] <= 0 { break }

      at = neighbors.out_edges(junction)[place]
      arriving = flow_into(junction, links[at], flows[at])
      if arriving <= 0 { continue }

      amount = Int(min(extras[junction], arriving))
      flows[at] -= amount * flows[at].sign()
      extras[junction] -= amount
      extras[neighbor] += amount
    }
  }
}

// Returns the junctions, each after all those that it sends water to. No flow may run in a circle.
fn downstream_first(links: [Link], neighbors: graph.Network, flows: [Int]) -> List<Int> {
  // How many links carry water from each junction to one that hasn't had its turn.
  var outlets = List.filled(neighbors.graph.node_count, 0), sorted = List<Int>(), next = 0
  for at, link in links {
    if flows[at] > 0 { outlets[link.from] += 1 }
    if flows[at] < 0 { outlets[link.to] += 1 }
  }

  for junction, count in outlets {
    if count == 0 { sorted.push(junction) }
  }

  while sorted.get(next) is some(junction) {
    next += 1
    for place, neighbor in neighbors.successors(junction) {
      at = neighbors.out_edges(junction)[place]
      if flow_into(junction, links[at], flows[at]) <= 0 { continue }

      outlets[neighbor] -= 1
      if outlets[neighbor] == 0 { sorted.push(neighbor) }
    }
  }

  sorted
}

fn flow_into(end: Int, link: Link, flow: Int) -> Int {
  if link.to == end { flow } else { -flow }
}
