const samples: List<Action> = [
  :shift(0),
  :shift(1),
  :shift(-2),
  :replace([]),
  :replace([2]),
  :replace([5]),
  :replace([5, 5]),
]

fn result_of(action: Action, at: Rank) -> List<Int> {
  match action {
    :shift(offset) => [at + offset]
    :replace(replacement) => replacement.map(each => Int(each))
  }
}

test "two actions are compared up to the first character where the answer changes" {
  for a in samples {
    for b in samples {
      for start in 2..9 {
        agrees = result_of(a, start) == result_of(b, start)
        var end = start
        while end < 9 and (result_of(a, end) == result_of(b, end)) == agrees { end += 1 }
        expect a.agrees_at(b, start) == agrees
        expect a.comparison_end(b, start, 9) == end
      }
    }
  }
}
