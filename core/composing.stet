// Composes two mappings, by splitting the runs of the first where their images cross from one run
// of the second into the next.

import ./actions { Action }
import ./mappings { Mapping, Span }
import ./ranks { Bound, Rank, char_count }

pub fn compose(first: Mapping, second: Mapping) -> Mapping {
  claim every at in 0..char_count { result.image(at) == second.text_image(first.image(at)) }

  var composed = Mapping.identity(), start: Bound = 0
  while start < char_count {
    decreases pieces_from(first, second, start)
    invariant composed.ends_by(start)

    // The characters before `start` already have their final results.
    invariant every at in 0..start { composed.image(at) == second.text_image(first.image(at)) }

    span = composed_span(first, second, start)
    composed.add(span.start, span.end, span.action)
    start = span.end
  }

  composed
}

// At most how many more times `compose` goes around. Each run of the first mapping is cut into no
// more pieces than the second has runs.
spec fn pieces_from(first: Mapping, second: Mapping, at: Int) -> Int {
  claim 0 <= result <= first.run_limit() * second.run_limit()

  if at >= char_count { return 0 }
  in_this_run = if first.action_at(at) is :shift(offset) {
    second.runs_from(at + offset)
  } else {
    1
  }

  (first.runs_from(at) - 1) * second.run_limit() + in_this_run
}

// Returns the characters from `start` that go through the same runs of both mappings.
fn composed_span(first: Mapping, second: Mapping, start: Rank) -> Span {
  claim result.start == start and result.is_sound()
  claim every at in start..result.end {
    result.action.image(at) == second.text_image(first.image(at))
  }

  claim pieces_from(first, second, result.end) < pieces_from(first, second, start)

  run = first.run_at(start)
  match run.action {
    :replace(replacement) => {
      Span { start, end: run.end, action: :replace(translate(second, replacement)) }
    }

    :shift(offset) => {
      next = second.run_at(start + offset)
      action: Action = match next.action {
        :shift(further) => :shift(offset + further)
        :replace(replacement) => :replace(replacement)
      }

      Span { start, end: min(run.end, next.end - offset), action }
    }
  }
}

fn translate(mapping: Mapping, text: [Rank]) -> List<Rank> {
  claim result == mapping.text_image(text)

  var output = List<Rank>()
  for at in text { mapping.push_image(at, edit output) }

  output
}

// Says whether `second` expands more than one character of a replacement that `first` makes. If it
// doesn't, no replacement of their composition is longer than one of each put together.
pub fn multiplies_lengths(first: Mapping, second: Mapping) -> Bool {
  first.spans.any(
    span => span.action is :replace(text) and text.count(at => expands(second, at)) > 1
  )
}

fn expands(mapping: Mapping, at: Rank) -> Bool {
  mapping.run_at(at).action is :replace(replacement) and replacement.size > 1
}

// What holds for each character holds for a whole text. A number that isn't a rank does no harm
// there, since every mapping leaves it alone.
pub proof fn composes_texts(composed: Mapping, first: Mapping, second: Mapping, text: [Int]) {
  require every at in 0..char_count { composed.image(at) == second.text_image(first.image(at)) }
  claim composed.text_image(text) == second.text_image(first.text_image(text))

  composes_ranks(composed, first, second, text)
}

proof fn composes_ranks(composed: Mapping, first: Mapping, second: Mapping, text: [Int]) {
  require every at in text { composed.image(at) == second.text_image(first.image(at)) }
  claim composed.text_image(text) == second.text_image(first.text_image(text))
}
