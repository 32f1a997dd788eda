// Turns reserves, and the sequence in which water is drawn, into requests, so that sharing needs no
// rules for them.
//
// A saving is a request, at a source, for that source's own water. Whatever it gets stays undrawn.
// A reserve's saving ranks just below the reserve rank, so only that rank and higher ones can take
// its water, and to the lower ones it's as if it didn't exist. Plain water's savings rank below all
// the real requests. Among savings, the later the water is to be drawn, the higher it ranks.
import ./network { Network, Request }
import ./sequence { Step, first_step, plain_step, reserve_step }

// Returns the requests, followed by the savings. The ranks may be numbered afresh.
pub fn add_to(requests: [Request], network: Network) -> List<Request> {
  var all = copy requests, portions = portions_to_save(network)
  if portions.is_empty() { return all }

  var rank = 0
  by_rank = List.filled_by(requests.size, at => at).sorted_by(at => requests[at].rank)
  for peers in by_rank.chunks_by(at => requests[at].rank) {
    while portions.last() is some(portion) and portion.step.is_closed_to(requests[peers[0]].rank) {
      all.push(portion.saving(edit rank))
      _ = portions.pop()
    }

    for at in peers { all[at].rank = rank }
    rank += 1
  }

  for portion in reverse portions { all.push(portion.saving(edit rank)) }
  all
}

// A source's plain water, or its reserve.
type Portion { junction: Int, amount: Int, step: Step }

// Each saving has a rank to itself, even in a tie, since their total may not fit in an Int.
fn Portion.saving(self, edit next_rank: Int) -> Request {
  next_rank += 1
  Request { junction: @junction, amount: @amount, rank: next_rank - 1 }
}

// Returns the water in the sequence that it's drawn. The first plain water is left out, since
// there's nothing to draw in its place. So a network without orders or reserves has no savings.
fn portions_to_save(network: Network) -> List<Portion> {
  first = first_step(network)
  var portions = List<Portion>()
  for at, junction in network.junctions {
    if junction.plain() > 0 and first.is_before(plain_step(junction)) {
      portions.push(Portion { junction: at, amount: junction.plain(), step: plain_step(junction) })
    }

    if junction.reserved() > 0 {
      step = reserve_step(junction)
      portions.push(Portion { junction: at, amount: junction.reserved(), step })
    }
  }

  portions.sort_with((a, b) => a.step.is_before(b.step))
  portions
}
