// Sends back the spare water that routing brought to junctions that had no use for it.
import ./circles
import ./network { Link, neighbors_of }

// Lowers flows until no junction is left with more than it had to spare. `balances` is what routing
// was given, and the flows have to bring each junction what it lacks, as they still do afterward.
pub fn send_back(links: [Link], balances: [i128], edit flows: [Int]) {
  var extras = balances.map(balance => min(balance, 0))
  for at, link in links {
    extras[link.from] -= flows[at]
    extras[link.to] += flows[at]
  }

  if extras.all(extra => extra <= 0) { return }

  neighbors = neighbors_of(balances.size, links)
  for junction in circles.remove(balances.size, links, edit flows) {
    for place, neighbor in neighbors.successors(junction) {
      at = neighbors.out_edges(junction)[place]
      arriving = if links[at].to == junction { flows[at] } else { -flows[at] }
      if extras[junction] <= 0 or arriving <= 0 { continue }

      amount = Int(min(extras[junction], arriving))
      flows[at] -= amount * flows[at].sign()
      extras[junction] -= amount
      extras[neighbor] += amount
    }
  }
}
