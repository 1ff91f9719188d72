test "each different item is listed once, with its count" {
  expect tally([3, 1, 3, 3, 2, 1]).sorted() == [(1, 2), (2, 1), (3, 3)]
  expect tally(List<Int>()).is_empty()
}
