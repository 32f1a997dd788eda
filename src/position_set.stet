// A set of positions in a list, for refilling many times. It needs no hashing, and emptying it
// takes no time, however long that list is.
pub type PositionSet {
  // These are in the order that they were added.
  pub readonly members: List<Int> = [],
  // Where each position is among the members. The entries of other positions mean nothing.
  places: List<Int>,
}
  claim every place, member in @members { @places.get(member) == place }

// Returns an empty set, which can hold the positions in a list of this size.
pub fn PositionSet.new(size: Size) -> PositionSet { PositionSet { places: List.filled(size, 0) } }

pub fn PositionSet.has(self, position: Int) -> Bool {
  claim result == @members.has(position)

  @members.get(@places[position]) == position
}

pub fn PositionSet.add(edit self, position: Int) {
  if @has(position) { return }
  @places[position] = @members.size
  @members.push(position)
}

// Adds the position or takes it out.
pub fn PositionSet.put(edit self, position: Int, is_member: Bool) {
  claim @members.has(position) == is_member
  claim every other: Int {
    other == position or @members.has(other) == (old @members).has(other)
  }

  if is_member {
    @add(position)
  } else if @has(position) {
    place = @places[position]
    @places[@members[@members.size - 1]] = place
    @members.swap_remove(place)
  }
}

pub fn PositionSet.refill(edit self, positions: [Int]) {
  claim every member in @members { positions.has(member) }

  @members.clear()
  for position in positions { @add(position) }
}
