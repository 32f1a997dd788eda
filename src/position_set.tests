test "a set that's refilled has the new positions, once each, and none of the old" {
  var set = PositionSet.new(5)
  set.refill([3, 0, 4])
  set.refill([4, 1, 4])
  set.add(each(1, 4))
  expect set.members == [4, 1]
  expect [0, 1, 2, 3, 4].filter(position => set.has(position)) == [1, 4]
}
