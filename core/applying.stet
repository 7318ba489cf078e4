// Applies a mapping to text. Most text is ASCII, so those characters skip the search of the spans.

import ./mappings { Mapping }
import ./ranks { rank, spelling, write, write_all }

const ascii_count = 128

// Stands in for a result that isn't a single ASCII character.
const needs_search: u8 = 0xff

// What each ASCII character becomes.
pub type Shortcuts { results: [u8; ascii_count] }

pub spec fn Shortcuts.agree_with(self, mapping: Mapping) -> Bool {
  every at in 0..ascii_count {
    @results[at] >= ascii_count or mapping.image(at) == [Int(@results[at])]
  }
}

pub fn Shortcuts.of(mapping: Mapping) -> Shortcuts {
  claim result.agree_with(mapping)

  var shortcuts = Shortcuts { results: [needs_search; ascii_count] }
  for at in 0..ascii_count {
    only = match mapping.run_at(at).action {
      :shift(offset) => at + offset
      :replace([one]) => one
      :replace(_) => continue
    }

    if only < ascii_count { shortcuts.results[at] = u8(only) }
  }

  shortcuts
}

pub fn apply(mapping: Mapping, shortcuts: Shortcuts, text: Str) -> Text {
  proved require shortcuts.agree_with(mapping)
  claim spelling(result) == mapping.text_image(spelling(text))

  var output = ""
  output.reserve(text.size)
  for char in text.chars {
    invariant spelling(output) + mapping.text_image(spelling(_rest))
      == mapping.text_image(spelling(text))

    at = rank(char)
    if at < ascii_count and shortcuts.results[at] < ascii_count {
      write(edit output, shortcuts.results[at])
      continue
    }

    match mapping.run_at(at).action {
      :shift(offset) => write(edit output, at + offset)
      :replace(replacement) => write_all(edit output, replacement)
    }
  }

  output
}
