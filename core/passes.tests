import ./actions { Action }

fn span(start: Bound, end: Bound, take action: Action) -> Span { Span { start, end, action } }

test "spans are put in order" {
  low = span(0, 5, :replace([]))
  high = span(5, 9, :shift(1))
  expect join([high, low]).spans == [low, high]
}

test "a span that agrees with a wider one adds nothing" {
  wide = span(0, 20, :shift(1))
  expect join([span(4, 5, :replace([5])), wide, span(8, 12, :shift(1))]).spans == [wide]
}

test "a clash is found behind a span that agrees" {
  spans = [span(10, 12, :replace([11])), span(2, 3, :shift(1)), span(0, 20, :shift(1))]
  expect join(spans) fails Clash { earlier: 0, later: 2, at: 11 }
}
