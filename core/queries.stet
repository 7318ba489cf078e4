// Finds sets of characters by what they become, a run at a time.

import ./mappings { Mapping }
import ./ranges { Range, any_covers, are_tidy, end_by, include }
import ./ranks { Bound, Rank, char_count }

// Returns the characters that two mappings treat alike, or else those that they don't.
pub fn compare(a: Mapping, b: Mapping, wants_alike: Bool) -> List<Range> {
  claim are_tidy(result)
  claim every at in 0..char_count {
    any_covers(result, at) == ((a.image(at) == b.image(at)) == wants_alike)
  }

  var found = List<Range>(), start: Bound = 0
  while start < char_count {
    decreases pieces_from(a, b, start)

    left = a.run_at(start)
    right = b.run_at(start)
    end = left.action.comparison_end(right.action, start, min(left.end, right.end))
    if left.action.agrees_at(right.action, start) == wants_alike { include(edit found, start, end) }
    start = end
  }

  found
}

// At most how many more times `compare` goes around. Two runs are compared in at most three pieces.
spec fn pieces_from(a: Mapping, b: Mapping, at: Int) -> Int {
  claim 0 <= result <= 3 * (a.run_limit() + b.run_limit()) + 2

  3 * (a.runs_from(at) + b.runs_from(at)) + a.action_at(at).turns_after(b.action_at(at), at)
}

// Returns the characters that become exactly `text`. Those are the ones on which the mapping agrees
// with one that turns every character into it.
pub fn sources_of(mapping: Mapping, take text: List<Rank>) -> List<Range> {
  claim are_tidy(result)
  claim every at in 0..char_count { any_covers(result, at) == (mapping.image(at) == old text) }

  var constant = Mapping.identity()
  constant.add(0, char_count, :replace(text))
  compare(mapping, constant, wants_alike: true)
}

// Returns the characters that become something with `wanted` in it.
pub fn sources_containing(mapping: Mapping, wanted: Rank) -> List<Range> {
  claim are_tidy(result)
  claim every at in 0..char_count { any_covers(result, at) == mapping.image(at).has(wanted) }

  var found = List<Range>(), start: Bound = 0
  while start < char_count {
    decreases mapping.runs_from(start)

    run = mapping.run_at(start)
    match run.action {
      :replace(replacement) => if replacement.has(wanted) { include(edit found, start, run.end) }
      :shift(offset) => {
        source = wanted - offset
        if start <= source < run.end { include(edit found, source, source + 1) }
      }
    }

    start = run.end
  }

  found
}
