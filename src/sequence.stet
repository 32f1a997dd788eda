// The sequence in which water is drawn.
import ./network { Junction, Network }

// A step of the sequence is the plain water of one order, or the reserves of one reserve rank and
// one order.
pub data Step { reserve_rank: Int?, order: Int }

pub fn plain_step(junction: Junction) -> Step { Step { reserve_rank: none, order: junction.order } }

pub fn reserve_step(junction: Junction) -> Step {
  Step { reserve_rank: junction.reserve_rank, order: junction.order }
}

// Returns the first step that has any plain water. No water comes before it.
pub fn first_step(network: Network) -> Step {
  var order = Int.max_value()
  for junction in network.junctions {
    if junction.plain() > 0 { order = min(order, junction.order) }
  }

  Step { reserve_rank: none, order }
}

// Plain water comes first, and then the reserves that are open to the most ranks.
pub fn Step.is_before(self, other: Step) -> Bool {
  if @reserve_rank == other.reserve_rank { return @order < other.order }
  own = @reserve_rank else return true
  other.reserve_rank is some(rank) and own > rank
}

pub fn Step.is_closed_to(self, rank: Int) -> Bool { @reserve_rank is some(last) and rank > last }
