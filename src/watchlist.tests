test "a zone's links are given out once each, until they're added again" {
  var list = Watchlist.new(2, 4)
  for link in [3, 0, 3] { list.add(1, link) }
  list.add(0, 2)
  expect list.take_all(1) == [3, 0]
  expect list.take_all(1).is_empty()

  list.add(1, 3)
  expect list.take_all(1) == [3]
  expect list.take_all(0) == [2]
}
