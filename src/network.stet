// What the caller passes in, and the reasons for refusing it. Every amount is a whole number of one
// unit that the caller chooses, such as liters per second.
import graph

// A place where links meet, and where water can enter the network or be used. Others refer to it
// by its position in the network's list.
pub data Junction {
  // The most that can be drawn here from outside the network, as from a river or a lake.
  inflow: Int,
  // Set this for a river or a lake, so that a bottleneck names it even when it has run dry. A
  // junction with an inflow above 0 is a source whatever this says.
  is_source: Bool = false,
  // Sources with a lower order are drawn first. It can be any number, and never changes a delivery.
  order: Int = 0,
  // The part of the inflow that's kept for requests of `reserve_rank` or a higher priority, and is
  // only drawn as a last resort. If it's larger than the inflow, it covers all of it.
  reserve: Int = 0,
  reserve_rank: Int = 0,
}

pub type Direction = one_way | two_way

// A canal or a pump. A one-way link only carries water from `from` to `to`, and a two-way link has
// the same capacity in either direction.
pub data Link {
  from: Int,
  to: Int,
  capacity: Int,
  direction: Direction = :one_way,
  // Set this if it takes power to move water here, in either direction. A plan pumps as little as
  // it can, but never at the cost of a delivery, a source's order or a reserve.
  is_pumped: Bool = false,
}

pub data Network { junctions: List<Junction>, links: List<Link> }

// A request for water at a junction. A rank can be any number, and the lowest is served first.
pub data Request { junction: Int, amount: Int, rank: Int }

// Why the input was refused. Each case holds a position in the list of junctions, links or
// requests.
pub type Problem =
  | negative_inflow(Size)
  | negative_capacity(Size)
  | link_to_nowhere(Size)
  | negative_request(Size)
  | request_from_nowhere(Size)
  // With this request, the total of all requests no longer fits in 63 bits.
  | too_much_requested(Size)
  | negative_reserve(Size)

Problem is Shown {
  fn text(self) -> Text {
    match self {
      :negative_inflow(junction) => "junction {junction} has a negative inflow"
      :negative_reserve(junction) => "junction {junction} has a negative reserve"
      :negative_capacity(link) => "link {link} has a negative capacity"
      :link_to_nowhere(link) => "link {link} names a junction that doesn't exist"
      :negative_request(request) => "request {request} is for a negative amount"
      :request_from_nowhere(request) => "request {request} names a junction that doesn't exist"
      :too_much_requested(request) => "request {request} takes the total past {Int.max_value()}"
    }
  }
}

pub fn Junction.counts_as_source(self) -> Bool { @inflow > 0 or @is_source }

// Returns the part of the inflow that the reserve covers.
pub fn Junction.reserved(self) -> Int { min(@reserve, @inflow) }

// Returns the part of the inflow that's open to every rank.
pub fn Junction.plain(self) -> Int { @inflow - @reserved() }

// Returns the part of the inflow that's open to this rank.
pub fn Junction.open_to(self, rank: Int) -> Int {
  if rank > @reserve_rank { @plain() } else { @inflow }
}

// Returns the most that the link can carry from `to` back to `from`.
pub fn Link.back_capacity(self) -> Int {
  match @direction {
    :one_way => 0
    :two_way => @capacity
  }
}

pub fn Network.has_pumps(self) -> Bool { @links.any(link => link.is_pumped) }

// Returns the same network with no link marked as pumped.
pub fn Network.unmarked(self) -> Network {
  Network { ..self, links: @links.map(link => Link { ..link, is_pumped: false }) }
}

// Returns the links' positions, sorted in a way that doesn't depend on how the caller listed them.
// `is_pumped` has to be the last key. Flows are found for the sorted links without their marks, and
// then used with them, so a mark may only decide between links that are otherwise the same.
pub fn Network.sorted_listing(self) -> List<Int> {
  List.filled_by(@links.size, at => at).sorted_by(at => {
    link = @links[at]
    (link.from, link.to, link.capacity, link.direction is :two_way, link.is_pumped)
  })
}

// Returns the same network with its links in this listing, which has each one's position.
pub fn Network.relisted(self, listing: [Int]) -> Network {
  Network { ..self, links: listing.map(at => @links[at]) }
}

pub fn Network.sorted(self) -> Network { @relisted(@sorted_listing()) }

pub fn Network.runs_a_pump(self, flows: [Int]) -> Bool {
  for at, link in @links {
    if link.is_pumped and flows[at] != 0 { return true }
  }

  false
}

// Returns each junction's neighbors and the links to them, whichever way those run.
pub fn neighbors_of(junction_count: Size, links: [Link]) -> graph.Network {
  ends = links.map(link => (link.from, link.to))
  graph.Network.undirected(junction_count, ends) else panic("over 2^30 junctions or links")
}

// Returns a graph with an edge from each junction to each neighbor that it could send more water,
// whether by a link with room to spare, or by taking less from that neighbor. The edges are sorted,
// so that no search of it depends on how the links are listed.
pub fn Network.open_ways(self, flows: [Int]) -> graph.Graph {
  var ways = List<(Int, Int)>()
  for at, link in @links {
    if flows[at] < link.capacity { ways.push((link.from, link.to)) }
    if flows[at] > -link.back_capacity() { ways.push((link.to, link.from)) }
  }

  open = graph.Graph.from_edges(@junctions.size, ways) else panic("over 2^30 junctions or ways")
  open.with_sorted_edges((a, b) => a < b)
}

pub spec fn is_valid_input(network: Network, requests: [Request]) -> Bool {
  count = network.junctions.size
  (every junction in network.junctions { junction.inflow >= 0 and junction.reserve >= 0 })
    and (every link in network.links {
      link.capacity >= 0 and 0 <= link.from < count and 0 <= link.to < count
    })
    and (every request in requests { request.amount >= 0 and 0 <= request.junction < count })
    and requests.sum(request => request.amount) <= Int.max_value()
}

// The input has this problem, and has none before it: junctions come first, then links, and then
// requests. A junction's inflow comes before its reserve.
pub spec fn is_first_problem(network: Network, requests: [Request], problem: Problem) -> Bool {
  count = network.junctions.size
  match problem {
    :negative_inflow(at) =>
      is_valid_up_to_junction(network, at) and network.junctions[at].inflow < 0
    :negative_reserve(at) => is_valid_up_to_junction(network, at)
      and network.junctions[at].inflow >= 0
      and network.junctions[at].reserve < 0
    :negative_capacity(at) => is_valid_up_to_link(network, at) and network.links[at].capacity < 0
    :link_to_nowhere(at) => is_valid_up_to_link(network, at)
      and not (0 <= network.links[at].from < count and 0 <= network.links[at].to < count)
    :negative_request(at) =>
      is_valid_up_to_request(network, requests, at) and requests[at].amount < 0
    :request_from_nowhere(at) =>
      is_valid_up_to_request(network, requests, at) and not 0 <= requests[at].junction < count
    :too_much_requested(at) => is_valid_up_to_request(network, requests, at)
      and requests[..at + 1].sum(request => request.amount) > Int.max_value()
  }
}

spec fn is_valid_up_to_junction(network: Network, at: Size) -> Bool {
  at < network.junctions.size
    and is_valid_input(Network { junctions: network.junctions[..at], links: [] }, [])
}

spec fn is_valid_up_to_link(network: Network, at: Size) -> Bool {
  at < network.links.size and is_valid_input(Network { ..network, links: network.links[..at] }, [])
}

spec fn is_valid_up_to_request(network: Network, requests: [Request], at: Size) -> Bool {
  at < requests.size and is_valid_input(network, requests[..at])
}

pub fn validate(network: Network, requests: [Request]) fails Problem {
  claim succeeds == is_valid_input(network, requests)
  claim if fails problem { is_first_problem(network, requests, problem) }

  count = network.junctions.size
  for at, junction in network.junctions {
    if junction.inflow < 0 { fail :negative_inflow(at) }
    if junction.reserve < 0 { fail :negative_reserve(at) }
  }

  for at, link in network.links {
    if link.capacity < 0 { fail :negative_capacity(at) }
    if not (0 <= link.from < count and 0 <= link.to < count) { fail :link_to_nowhere(at) }
  }

  var total = 0
  for at, request in requests {
    if request.amount < 0 { fail :negative_request(at) }
    if not 0 <= request.junction < count { fail :request_from_nowhere(at) }
    total = total.checked_add(request.amount) else fail :too_much_requested(at)
  }
}
