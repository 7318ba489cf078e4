fn run_from(mapping: Mapping, at: Rank) -> (Int, Action) {
  run = mapping.run_at(at)
  (run.end, run.action)
}

test "a lookup finds the span or the gap that a character is in" {
  var mapping = Mapping.identity()
  expect run_from(mapping, 0) == (char_count, unchanged)

  mapping.add(10, 20, :shift(5))
  mapping.add(20, 30, :replace([]))
  mapping.add(40, char_count, :replace([1, 2]))
  expect run_from(mapping, each(0, 9)) == (10, unchanged)
  expect run_from(mapping, each(10, 19)) == (20, :shift(5))
  expect run_from(mapping, 20) == (30, :replace([]))
  expect run_from(mapping, 30) == (40, unchanged)
  expect run_from(mapping, char_count - 1) == (char_count, :replace([1, 2]))
}
