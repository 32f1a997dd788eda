// Moves water from the junctions that have some to spare to those that lack it.
//
// This is the push-relabel method for a maximum flow, run in both directions by turns. A junction
// that lacks water pulls it from a neighbor nearer to a supply, which then lacks it in turn. That
// brings a long canal's many small wants upstream in one sweep, but is slow to gather many small
// supplies. Pushing spare water toward a lack does the opposite. Each turn ends with a sweep
// along the widest ways, in case the shortest are too narrow. The graph package's max_flow can't be
// used, since its capacities have only 32 bits.
import graph
import ./network { Link, neighbors_of }

pub type Outcome =
  // Every junction got what it lacked. Holds each link's flow, which is negative if it runs back.
  // Spare water may have been moved for nothing, which `leftovers.send_back` undoes.
  | routed(List<i128>)
  // Some didn't. Flags the smallest set of junctions that lacks the most with all its links in
  // full.
  | blocked(List<Bool>)

// `balances` has what each junction can spare, or if negative, what it lacks. They and the flows
// count parts of a unit, `parts` to the whole, so that fractions are exact.
pub fn route(links: [Link], take balances: List<i128>, parts: Int) -> Outcome {
  var router = Router(links, balances, parts)
  router.run()
  if router.balances.all(balance => balance >= 0) { return :routed(take router.flows) }
  :blocked(router.search(:lack).distances.map(distance => distance != unreached))
}

// Carries on from these flows, until no spare water can reach a junction that lacks some. Returns
// the new flows and balances, which count whole units.
pub fn resume(
  links: [Link],
  take flows: List<i128>,
  take balances: List<i128>,
) -> (List<i128>, List<i128>) {
  var router = Router(links, balances, 1, flows)
  router.run()
  (take router.flows, take router.balances)
}

type Router {
  links: [Link],
  parts: Int,
  neighbors: graph.Network,
  flows: List<i128>,
  balances: List<i128>,
}

// Without flows to carry on from, the links start empty.
fn Router.new(
  links: [Link],
  take balances: List<i128>,
  parts: Int,
  take flows: List<i128>? = none,
) -> Router {
  // Finding the neighbors takes memory for a moment, so the empty flows are made after that.
  neighbors = neighbors_of(balances.size, links)
  Router { links, parts, neighbors, flows: flows else List.filled(links.size, i128(0)), balances }
}

// What a round moves: each lack toward spare water, or spare water toward a lack.
type Load = lack | spare

fn Load.opposite(self) -> Load {
  if self is :lack { :spare } else { :lack }
}

// The junctions that a search reached, nearest first, and every junction's distance in links.
type Search { order: List<Int>, distances: List<Int> }

const unreached = -1

// Distances go stale as links fill, so they're measured afresh after this many sweeps' worth of
// work.
const sweeps_per_round = 2

// Most networks need only a few rounds along the shortest ways, and those are the cheapest kind.
const rounds_per_turn = 4

// Moves water until none that's spare can reach a junction that lacks some.
fn Router.run(edit self) {
  loop {
    for load in Load.all {
      for _ in 0..rounds_per_turn {
        if not @take_shortest_ways(load) { return }
      }

      @take_widest_ways(load)
    }
  }
}

// Moves the load for a while. Returns false if no spare water can reach a junction that lacks some.
fn Router.take_shortest_ways(edit self, load: Load) -> Bool {
  Search { order, distances } = @search(load.opposite())
  if not order.any(junction => @held(load, junction) > 0) { return false }

  @sweep_nearer(load, order, distances)
  @take_detours(load, order, distances)
  true
}

// Passes each junction's load toward the goals, once. Going from the farthest junction to the
// nearest lets loads merge on their way.
fn Router.sweep_nearer(edit self, load: Load, order: [Int], distances: [Int]) {
  for junction in reverse order {
    if @held(load, junction) > 0 {
      @pass_nearer(load, junction, distances, _ => {})
    }
  }
}

// What a sweep left behind met a full link or a spent goal. This looks for ways round those, until
// the round's work is used up.
fn Router.take_detours(edit self, load: Load, order: [Int], take distances: List<Int>) {
  var queue = Deque<Int>()
  for junction in reverse order {
    if @held(load, junction) > 0 { queue.push_back(junction) }
  }

  var work_left = sweeps_per_round * (@balances.size + 2 * @links.size)
  while work_left > 0 and queue.pop_front() is some(junction) {
    @pass_nearer(load, junction, distances, neighbor => queue.push_back(neighbor))
    work_left -= 1 + @neighbors.successors(junction).size
    if @held(load, junction) > 0 {
      // All the links to nearer junctions are full, so any goal is further off than it seemed.
      distances[junction] += 1
      queue.push_back(junction)
    }
  }
}

// Passes the junction's load to its nearer neighbors, and reports those that had none before.
fn Router.pass_nearer(edit self, load: Load, junction: Int, distances: [Int], on_loaded: fn(Int)) {
  for at in 0..@neighbors.successors(junction).size {
    neighbor = @neighbors.successors(junction)[at]
    if distances[neighbor] == unreached or distances[neighbor] >= distances[junction] { continue }

    had_none = @held(load, neighbor) <= 0
    @pass(load, junction, neighbor, @neighbors.out_edges(junction)[at])
    if had_none and @held(load, neighbor) > 0 { on_loaded(neighbor) }
    if @balances[junction] == 0 { return }
  }
}

// Moves the load in one sweep that favors wide links, however far they lead. The shortest ways may
// be a few narrow links, which would fill in each round and leave others just like them.
fn Router.take_widest_ways(edit self, load: Load) {
  for way in @widest_ways(load) {
    if @held(load, way.junction) > 0 { @pass(load, way.junction, way.neighbor, way.link) }
  }
}

// A link by which a junction could pass its load to a neighbor.
type Way { junction: u32, neighbor: u32, link: u32 }

// A junction that could be lined up next. Its width is that of its widest way to the line, or of
// what it could use up itself, and its distance is from the load.
type Candidate { junction: u32, width: u32, distance: u32 }

// Widths count binary digits, so that ways that are about as wide tie.
fn width_of(amount: i128) -> u32 {
  high = Int(amount >> 64)
  u32(if high > 0 { 64 + high.bit_width() } else { 64 - u64(amount).leading_zeros() })
}

// In a tie the farther one is better, since the load will pass the others on its way there.
fn is_better(a: Candidate, b: Candidate) -> Bool { (a.width, a.distance) > (b.width, b.distance) }

// Lines up the junctions that the load can reach, starting from its goals and always taking the
// widest next. Returns the ways up the line, from its back. Each junction's come in the order of
// its neighbors' places, so a wide canal fills its side links before it passes the rest along.
fn Router.widest_ways(self, load: Load) -> List<Way> {
  Search { order, distances } = @search(load)
  var widths = List.filled(@balances.size, u32(0)), candidates = Heap<Candidate>()
  for junction in order {
    if @held(load, junction) >= 0 { continue }

    widths[junction] = width_of(-@held(load, junction))
    goal = Candidate {
      junction: u32(junction),
      width: widths[junction],
      distance: u32(distances[junction]),
    }

    candidates.push(goal, is_better)
  }

  var places = List.filled(@balances.size, unreached), line_size = 0, ways = List<Way>()
  while candidates.pop(is_better) is some(best) {
    last = best.junction
    if places[last] != unreached { continue }

    places[last] = line_size
    line_size += 1
    for at, junction in @neighbors.successors(last) {
      if places[junction] != unreached or distances[junction] == unreached { continue }

      link = @neighbors.out_edges(last)[at]
      width = width_of(@room_toward(if load is :lack { junction } else { last }, link))
      if width > 0 { ways.push(Way { junction, neighbor: last, link }) }
      if width <= widths[junction] { continue }

      widths[junction] = width
      candidates.push(Candidate { junction, width, distance: u32(distances[junction]) }, is_better)
    }
  }

  ways.sort_by_int(way => -places[way.junction])
  ways
}

// Returns how much of the load the junction has. It's negative if it has the opposite.
fn Router.held(self, load: Load, junction: Int) -> i128 {
  if load is :lack { -@balances[junction] } else { @balances[junction] }
}

// Passes as much of the junction's load to the neighbor as the link has room for.
fn Router.pass(edit self, load: Load, junction: Int, neighbor: Int, link: Int) {
  (giver, receiver) = if load is :lack { (neighbor, junction) } else { (junction, neighbor) }
  amount = min(@held(load, junction), @room_toward(receiver, link))
  @flows[link] += if @links[link].to == receiver { amount } else { -amount }
  @balances[giver] -= amount
  @balances[receiver] += amount
}

// Returns how much more the link could bring to one of its ends, counting what it now takes away.
fn Router.room_toward(self, end: Int, link: Int) -> i128 {
  if @links[link].to == end {
    i128(@links[link].capacity) * @parts - @flows[link]
  } else {
    i128(@links[link].back_capacity()) * @parts + @flows[link]
  }
}

// Finds the junctions that this load could be passed to.
fn Router.search(self, load: Load) -> Search {
  var order = List<Int>(), distances = List.filled(@balances.size, unreached), next = 0
  for junction in 0..@balances.size {
    if @held(load, junction) > 0 { order.push(junction) }
  }

  for start in order { distances[start] = 0 }
  while order.get(next) is some(junction) {
    next += 1
    for at, neighbor in @neighbors.successors(junction) {
      if distances[neighbor] != unreached { continue }

      receiver = if load is :spare { Int(neighbor) } else { junction }
      if @room_toward(receiver, @neighbors.out_edges(junction)[at]) > 0 {
        distances[neighbor] = distances[junction] + 1
        order.push(neighbor)
      }
    }
  }

  Search { order, distances }
}
