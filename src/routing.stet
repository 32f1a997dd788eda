// Moves water from the junctions that have some to spare to those that lack it.
//
// This is the push-relabel method for a maximum flow, run backward: a junction that lacks water
// pulls it from a neighbor nearer to a supply, which then lacks it in turn. Pulling leaves unneeded
// water where it entered, and brings a long canal's many small wants upstream in one sweep. The
// graph package's max_flow can't be used, since its capacities have only 32 bits.
import graph
import ./network { Link }

pub type Outcome =
  // Every junction got what it lacked. Holds each link's flow, which is negative if it runs back.
  | routed(List<i128>)
  // Some didn't. Flags the smallest set of junctions that lacks the most with all its links in
  // full.
  | blocked(List<Bool>)

// `balances` has what each junction can spare, or if negative, what it lacks. They and the flows
// count parts of a unit, `parts` to the whole, so that fractions are exact.
pub fn route(links: [Link], take balances: List<i128>, parts: Int) -> Outcome {
  var router = Router {
    links,
    parts,
    neighbors: neighbors_of(balances.size, links),
    flows: List.filled(links.size, i128(0)),
    balances,
  }

  while router.run_round() {}

  lacking = router.junctions_where(balance => balance < 0)
  if lacking.is_empty() { return :routed(take router.flows) }
  :blocked(router.search(lacking, :upstream).distances.map(distance => distance != unreached))
}

// Carries on from these flows, until no spare water can reach a junction that lacks some. Returns
// the new flows and balances, which count whole units.
pub fn resume(
  links: [Link],
  take flows: List<i128>,
  take balances: List<i128>,
) -> (List<i128>, List<i128>) {
  var router = Router {
    links,
    parts: 1,
    neighbors: neighbors_of(balances.size, links),
    flows,
    balances,
  }

  while router.run_round() {}
  (take router.flows, take router.balances)
}

// Returns each junction's neighbors and the links to them, whichever way those run.
pub fn neighbors_of(junction_count: Size, links: [Link]) -> graph.Network {
  ends = links.map(link => (link.from, link.to))
  graph.Network.undirected(junction_count, ends) else panic("over 2^30 junctions or links")
}

type Router {
  links: [Link],
  parts: Int,
  neighbors: graph.Network,
  flows: List<i128>,
  balances: List<i128>,
}

type Heading = upstream | downstream

// The junctions that a search reached, nearest first, and every junction's distance in links.
type Search { order: List<Int>, distances: List<Int> }

const unreached = -1

// Distances go stale as links fill, so they're measured afresh after this many sweeps' worth of
// work.
const sweeps_per_round = 2

// Pulls water for a while. Returns false if no spare water can reach a junction that lacks some.
fn Router.run_round(edit self) -> Bool {
  Search { order, distances: measured } =
    @search(@junctions_where(balance => balance > 0), :downstream)

  if not order.any(junction => @balances[junction] < 0) { return false }

  // Going from the farthest junction to the nearest lets wants merge on their way upstream.
  for junction in reverse order {
    if @balances[junction] < 0 {
      @pull_into(junction, measured, _ => {})
    }
  }

  // Those that still lack water met a full link or a spent supply, and look for a way round it.
  var distances = measured, queue = Deque<Int>()
  for junction in reverse order {
    if @balances[junction] < 0 { queue.push_back(junction) }
  }

  var work_left = sweeps_per_round * (@balances.size + 2 * @links.size)
  while work_left > 0 and queue.pop_front() is some(junction) {
    @pull_into(junction, distances, neighbor => queue.push_back(neighbor))
    work_left -= 1 + @neighbors.successors(junction).size
    if @balances[junction] < 0 {
      // All the links from nearer junctions are full, so any supply is further off than it seemed.
      distances[junction] += 1
      queue.push_back(junction)
    }
  }

  true
}

// Pulls what the junction lacks from its nearer neighbors, and reports those that now lack water.
fn Router.pull_into(edit self, junction: Int, distances: [Int], on_lacking: fn(Int)) {
  for at, neighbor in @neighbors.successors(junction) {
    if distances[neighbor] == unreached or distances[neighbor] >= distances[junction] { continue }

    link = @neighbors.out_edges(junction)[at]
    amount = min(-@balances[junction], @room_toward(junction, link))
    if 0 <= @balances[neighbor] < amount { on_lacking(neighbor) }
    @flows[link] += if @links[link].to == junction { amount } else { -amount }
    @balances[neighbor] -= amount
    @balances[junction] += amount
    if @balances[junction] == 0 { return }
  }
}

// Returns how much more the link could bring to one of its ends, counting what it now takes away.
fn Router.room_toward(self, end: Int, link: Int) -> i128 {
  if @links[link].to == end {
    i128(@links[link].capacity) * @parts - @flows[link]
  } else {
    i128(@links[link].back_capacity()) * @parts + @flows[link]
  }
}

fn Router.junctions_where(self, is_wanted: fn(i128) -> Bool) -> List<Int> {
  var found = List<Int>()
  for junction, balance in @balances {
    if is_wanted(balance) { found.push(junction) }
  }

  found
}

// Finds the junctions that could be sent water from `starts`, or upstream, could send it to them.
fn Router.search(self, take starts: List<Int>, heading: Heading) -> Search {
  var order = starts, distances = List.filled(@balances.size, unreached), next = 0
  for start in order { distances[start] = 0 }
  while order.get(next) is some(junction) {
    next += 1
    for at, neighbor in @neighbors.successors(junction) {
      if distances[neighbor] != unreached { continue }

      receiver = if heading is :downstream { Int(neighbor) } else { junction }
      if @room_toward(receiver, @neighbors.out_edges(junction)[at]) > 0 {
        distances[neighbor] = distances[junction] + 1
        order.push(neighbor)
      }
    }
  }

  Search { order, distances }
}
