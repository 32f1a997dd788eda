// One-way links that carry nothing, and need another look when the zone that they draw from joins
// or leaves a set of zones. The search for bottlenecks lists the closed ones that lead into its
// catchment, and the audit lists all the empty ones that lead into its area.
//
// Such a link only matters while the zone that it leads to is inside. A river may have thousands,
// so looking at them all each time would be slow.
pub type Watchlist {
  // The zone that each link is listed under, if any.
  zone_of: List<Int?>,
  links_of: List<List<Int>>,
}
  claim every link, listed in @zone_of {
    if listed is some(zone) { @links_of.get(zone) is some(links) and links.has(link) }
  }

pub fn Watchlist.new(zone_count: Size, link_count: Size) -> Watchlist {
  Watchlist {
    zone_of: List.filled(link_count, none),
    links_of: List.filled(zone_count, List<Int>()),
  }
}

pub spec fn Watchlist.has(self, zone: Int, link: Int) -> Bool {
  @zone_of.get(link) is some(listed) and listed == zone
}

pub fn Watchlist.add(edit self, zone: Int, link: Int) {
  claim @has(zone, link)
  claim every owner: Int, other: Int {
    other == link or @has(owner, other) == (old self).has(owner, other)
  }

  if @zone_of[link] == zone { return }
  @links_of[zone].push(link)
  @zone_of[link] = zone
}

// Returns a zone's links, which are then no longer listed.
pub fn Watchlist.take_all(edit self, zone: Int) -> List<Int> {
  claim every owner: Int, link: Int {
    if (old self).has(owner, link) { @has(owner, link) or result.has(link) }
  }

  claim every link: Int {
    if (old self).has(zone, link) { result.has(link) }
  }

  links = replace(edit @links_of[zone], [])
  for link in links { @zone_of[link] = none }
  links
}
