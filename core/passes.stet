// Joins the spans of one pass, which come in any order and may overlap, into a Mapping.

import ./mappings { Mapping, Span }
import ./ranks { Bound, Rank, char_count }

// The positions of two spans that give the character at `at` different results.
pub data Clash { earlier: Size, later: Size, at: Rank }

pub spec fn clash_at(a: Span, b: Span, at: Int) -> Bool {
  a.covers(at) and b.covers(at) and a.action.image(at) != b.action.image(at)
}

pub fn join(spans: [Span]) -> Mapping fails Clash {
  proved require every span in spans { span.is_sound() }
  claim if succeeds {
    every span in spans {
      every at in span.start..span.end { result.image(at) == span.action.image(at) }
    }
  }

  claim if succeeds {
    every at in 0..char_count {
      if every span in spans { not span.covers(at) } { result.image(at) == [at] }
    }
  }

  claim if fails Clash { earlier, later, at } {
    earlier < later < spans.size and clash_at(spans[earlier], spans[later], at)
  }

  order = order_by_start(spans)
  var mapping = Mapping.identity(), covered: Bound = 0

  // The span that reaches `covered`. It starts no later than the current span, so it holds all that
  // this one shares with any before it, and is the only one to compare with.
  var furthest: Size = 0

  for done, index in order {
    invariant covered == 0 or (order[..done].has(furthest) and spans[furthest].end == covered)
    invariant every i in 0..done { spans[order[i]].end <= covered }
    invariant every i in 0..done {
      every at in spans[order[i]].start..spans[order[i]].end {
        mapping.image(at) == spans[order[i]].action.image(at)
      }
    }

    span = spans[index]
    if span.start < covered and first_clash(spans[furthest], span) is some(at) {
      fail Clash { earlier: min(furthest, index), later: max(furthest, index), at }
    }

    if span.end > covered {
      mapping.add(max(span.start, covered), span.end, span.action)
      covered = span.end
      furthest = index
    }
  }

  mapping
}

fn order_by_start(spans: [Span]) -> List<Size> {
  claim every index in result { index < spans.size }
  claim every index in 0..spans.size { result.has(index) }
  claim every i in 0..result.size {
    every j in i + 1..result.size { spans[result[i]].start <= spans[result[j]].start }
  }

  var order = List<Size>.filled_by(spans.size, index => index)
  order.sort_by(index => spans[index].start)
  order
}

// Returns the first character that both spans cover and treat differently.
fn first_clash(a: Span, b: Span) -> Rank? {
  claim if result is some(at) { clash_at(a, b, at) }
  claim if result is none {
    every at in 0..char_count { not clash_at(a, b, at) }
  }

  start = max(a.start, b.start)
  end = min(a.end, b.end)
  if start >= end { return none }
  if not a.action.agrees_at(b.action, start) { return start }

  agreed = a.action.comparison_end(b.action, start, end)
  if agreed < end { agreed } else { none }
}
