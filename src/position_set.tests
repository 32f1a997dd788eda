test "a set that's refilled has the new positions, once each, and none of the old" {
  var set = PositionSet.new(5)
  set.refill([3, 0, 4])
  set.refill([4, 1, 4])
  set.add(each(1, 4))
  expect set.members == [4, 1]
  expect [0, 1, 2, 3, 4].filter(position => set.has(position)) == [1, 4]
}

test "positions can be put in and taken out in any order" (steps: List<(u8, Bool)>) {
  var set = PositionSet.new(4), flags = [false; 4]
  for (number, is_member) in steps {
    set.put(number % 4, is_member)
    flags[number % 4] = is_member
    expect set.members.sorted() == [0, 1, 2, 3].filter(position => flags[position])
    expect [0, 1, 2, 3].all(position => set.has(position) == flags[position])
  }
}
