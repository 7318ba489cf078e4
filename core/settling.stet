// Finds a character whose result changes when a mapping is applied again. Composing the mapping
// with itself would find it too, but could take the square of a long replacement's size.

import ./actions { unchanged }
import ./mappings { Mapping }
import ./ranks { Bound, Rank, char_count }

// Says whether a second application leaves a character's result as it is.
pub spec fn settles(mapping: Mapping, at: Int) -> Bool {
  mapping.text_image(mapping.image(at)) == mapping.image(at)
}

pub fn first_unsettled(mapping: Mapping) -> Rank? {
  claim every at in 0..(result else char_count) { settles(mapping, at) }
  claim if result is some(at) { not settles(mapping, at) }

  var start: Bound = 0
  while start < char_count {
    // A run is only left partway through at a character that doesn't settle, which ends the search.
    decreases mapping.runs_from(start) - Int(start < char_count and not settles(mapping, start))

    run = mapping.run_at(start)
    match run.action {
      :replace(replacement) => {
        if not leaves_alone(mapping, replacement) { return start }
        start = run.end
      }

      :shift(offset) => {
        target = start + offset
        next = mapping.run_at(target)
        if not next.action.agrees_at(unchanged, target) { return start }
        start = min(run.end, next.action.comparison_end(unchanged, target, next.end) - offset)
      }
    }
  }

  none
}

// A text can come out the same though its characters don't, as "ab" does if a becomes "ab" and b
// is deleted. So this compares the whole output, but stops as soon as that's too long.
fn leaves_alone(mapping: Mapping, text: [Rank]) -> Bool {
  claim result == (mapping.text_image(text) == text)

  var output = List<Rank>()
  for done, at in text {
    invariant output == mapping.text_image(text[..done])

    mapping.push_image(at, edit output)
    if output.size > text.size { return false }
  }

  output == text
}
