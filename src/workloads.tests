// The large drawn cases whose cost the scripts in test/ limit. Each workload turns a seed into a
// case, and test/measure.sh passes that to `sizes_planned`.
import random
import ./generators {
  Trend, add_reserves, canal_with_wells, in_any_order, long_canal, one_of, with_savings,
}
import ./helpers { Case, ask, network_of, one_way, pumped, two_way, unlimited }
import ./network { Link }
import /watershares { allocate }

// Plans a case, and returns how many items its input has, and how many its bottlenecks list.
fn sizes_planned(case: Case) -> (Int, Int) {
  Case { network, requests } = case
  limits = allocate(network, requests).bottlenecks
  listed = limits.sum(limit => limit.links.size + limit.inflows.size + limit.reserves.size)
  (network.junctions.size + network.links.size + requests.size, listed)
}

// Returns a canal with no orders, reserves or pumps. One seed gives the same kind at any length.
fn bare_canal(seed: u64, stretches: Int) -> Case {
  var rng = random.new(seed)
  long_canal(edit rng, stretches)
}

// Returns a canal of up to 10,000 junctions with orders or reserves.
fn canal_with_savings(seed: u64) -> Case {
  var rng = random.new(seed)
  plain = long_canal(edit rng, 3332)
  with_savings(edit rng, plain)
}

// Returns a canal of up to 10,000 junctions with up to 500 pumps.
fn canal_with_pumps(seed: u64) -> Case {
  var rng = random.new(seed)
  plain = long_canal(edit rng, 3332)
  var case = if rng.chance(0.3) { with_savings(edit rng, plain) } else { plain }
  edit links = case.network.links

  // The pumps are some of the canal's own links, or new ones from its head, or a row beside it.
  (kind, spacing) = (rng.below(3), (case.network.junctions.size - 1) / 500)
  capacity = one_of(edit rng, [10, 1000, unlimited])
  for at in 0..500 {
    if kind == 0 {
      links[rng.below(links.size)].is_pumped = true
    } else {
      from = if kind == 1 { 0 } else { at * spacing }
      links.push(pumped(one_way(from, (at + 1) * spacing, capacity)))
    }
  }

  case
}

// Returns a canal with wells, which may have reserves.
fn wells_in_any_order(seed: u64) -> Case {
  var rng = random.new(seed)
  var case = canal_with_wells(edit rng, 1600)
  if rng.chance(0.3) { add_reserves(edit rng, edit case) }
  in_any_order(edit rng, case)
}

// Returns a canal whose sources each have their own order, and whose junctions have narrow links
// that reach far.
fn shortcuts_in_any_order(seed: u64) -> Case {
  var rng = random.new(seed)
  var case = canal_with_wells(edit rng, 1600)
  count = case.network.junctions.size
  (slope, stride) = (one_of(edit rng, [1, -1]), one_of(edit rng, [2, 37]))
  (has_hub, hub) = (rng.chance(0.7), one_of(edit rng, [0, count - 1]))
  for at in 0..count {
    case.network.junctions[at].order = slope * at
    case.network.links.push(two_way(at, stride * at % count, 1))
    if has_hub { case.network.links.push(one_way(hub, at, 3)) }
  }

  in_any_order(edit rng, case)
}

// Returns canals side by side, each of which feeds the next at every junction. A river enters the
// first, and one request draws from the last.
fn side_links_in_any_order(seed: u64) -> Case {
  var rng = random.new(seed), links = List<Link>()
  (width, length) = (rng.between(2, 3), 1600)
  for lane in 0..width {
    (is_two_way, trend) = (rng.chance(0.5), one_of(edit rng, Trend.all))
    for stretch in 1..=length {
      at = (stretch - 1) * width + lane
      if lane > 0 {
        links.push(one_way(at - 1, at, 10 * trend.at(stretch, length)))
      }

      if stretch == length { continue }

      link = one_way(at, at + width, unlimited)
      links.push(if is_two_way { Link { ..link, direction: :two_way } } else { link })
    }
  }

  var network = network_of(List.filled(width * length, 0), links)
  network.junctions[width * one_of(edit rng, [0, length / 2])].inflow = unlimited
  outlet = width * one_of(edit rng, [length / 2, length]) - 1
  in_any_order(edit rng, Case { network, requests: [ask(outlet, 1 << 40)] })
}
