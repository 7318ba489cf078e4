// Finds sets of characters by what they become, a run at a time.

import ./mappings { Mapping }
import ./ranges { Range, any_covers, are_tidy, end_by, include }
import ./ranks { Bound, char_count }

// Returns the characters that two mappings treat alike, or else those that they don't.
pub fn compare(a: Mapping, b: Mapping, wants_alike: Bool) -> List<Range> {
  claim are_tidy(result)
  claim every at in 0..char_count {
    any_covers(result, at) == ((a.image(at) == b.image(at)) == wants_alike)
  }

  var found = List<Range>(), start: Bound = 0
  while start < char_count {
    decreases char_count - start
    invariant are_tidy(found) and end_by(found, start)
    invariant every at in 0..char_count {
      any_covers(found, at) == (at < start and (a.image(at) == b.image(at)) == wants_alike)
    }

    left = a.run_at(start)
    right = b.run_at(start)
    end = left.action.comparison_end(right.action, start, min(left.end, right.end))
    if left.action.agrees_at(right.action, start) == wants_alike { include(edit found, start, end) }
    start = end
  }

  found
}
