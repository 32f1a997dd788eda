// Turns the sequence in which water is drawn into requests, so that sharing needs no rules for it.
//
// A saving is a request, at a source, for that source's own water. Whatever it gets stays undrawn.
// Savings rank below the real requests, and the later their water is to be drawn, the higher they
// rank among themselves.
import ./network { Network, Request }

// Returns the requests, followed by the savings. The ranks may be numbered afresh.
pub fn add_to(requests: [Request], network: Network) -> List<Request> {
  var all = copy requests
  portions = portions_to_save(network)
  if portions.is_empty() { return all }

  var rank = 0
  by_rank = List.filled_by(requests.size, at => at).sorted_by(at => requests[at].rank)
  for peers in by_rank.chunks_by(at => requests[at].rank) {
    for at in peers { all[at].rank = rank }
    rank += 1
  }

  // Each saving has a rank to itself, even in a tie, since their total may not fit in an Int.
  for portion in reverse portions {
    all.push(Request { junction: portion.junction, amount: portion.amount, rank })
    rank += 1
  }

  all
}

// Some of a source's water.
type Portion { junction: Int, amount: Int, order: Int }

// Returns the water in the sequence that it's drawn. What comes first is left out, since there's
// nothing to draw in its place. So a network without orders has no savings, and costs no more.
fn portions_to_save(network: Network) -> List<Portion> {
  var first = Int.max_value()
  for junction in network.junctions {
    if junction.inflow > 0 { first = min(first, junction.order) }
  }

  var portions = List<Portion>()
  for at, junction in network.junctions {
    if junction.inflow > 0 and junction.order > first {
      portions.push(Portion { junction: at, amount: junction.inflow, order: junction.order })
    }
  }

  portions.sort_by(portion => portion.order)
  portions
}
