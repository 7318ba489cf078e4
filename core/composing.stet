// Composes two mappings, by splitting the runs of the first where their images cross from one run
// of the second into the next.

import ./actions { Action }
import ./budgets { Budget, OverBudget }
import ./mappings { Mapping, Span }
import ./ranks { Bound, Rank, char_count }

// Work is counted in characters of replacements. A span takes as much memory as this many of them.
const span_work = 6

pub fn compose(first: Mapping, second: Mapping, edit work: Budget) -> Mapping fails OverBudget {
  claim if succeeds {
    every at in 0..char_count { result.image(at) == second.text_image(first.image(at)) }
  }

  claim if old work is :unlimited { succeeds }

  var composed = Mapping.identity(), start: Bound = 0
  while start < char_count {
    decreases pieces_from(first, second, start)
    invariant composed.ends_by(start)

    // The characters before `start` already have their final results.
    invariant every at in 0..start { composed.image(at) == second.text_image(first.image(at)) }

    span = composed_span(first, second, start, edit work)
    composed.add(span.start, span.end, span.action)
    start = span.end
  }

  composed
}

// At most how many more times `compose` goes around. Each run of the first mapping is cut into no
// more pieces than the second has runs.
spec fn pieces_from(first: Mapping, second: Mapping, at: Int) -> Int {
  claim 0 <= result <= first.run_limit() * second.run_limit()

  if at >= char_count { return 0 }
  in_this_run = if first.action_at(at) is :shift(offset) {
    second.runs_from(at + offset)
  } else {
    1
  }

  (first.runs_from(at) - 1) * second.run_limit() + in_this_run
}

// Returns the characters from `start` that go through the same runs of both mappings.
fn composed_span(first: Mapping, second: Mapping, start: Rank, edit work: Budget) -> Span
    fails OverBudget {
  claim if succeeds { result.start == start and result.is_sound() }
  claim if succeeds {
    every at in start..result.end {
      result.action.image(at) == second.text_image(first.image(at))
    }
  }

  claim if succeeds {
    pieces_from(first, second, result.end) < pieces_from(first, second, start)
  }

  claim if old work is :unlimited { succeeds and work is :unlimited }

  work.spend(span_work)
  run = first.run_at(start)
  match run.action {
    :replace(replacement) => {
      Span { start, end: run.end, action: :replace(translate(second, replacement, edit work)) }
    }

    :shift(offset) => {
      next = second.run_at(start + offset)
      action: Action = match next.action {
        :shift(further) => :shift(offset + further)
        :replace(replacement) => {
          work.spend(replacement.size)
          :replace(replacement)
        }
      }

      Span { start, end: min(run.end, next.end - offset), action }
    }
  }
}

fn translate(mapping: Mapping, text: [Rank], edit work: Budget) -> List<Rank> fails OverBudget {
  claim if succeeds { result == mapping.text_image(text) }
  claim if old work is :unlimited { succeeds and work is :unlimited }

  var output = List<Rank>()
  for at in text {
    action = mapping.run_at(at).action
    work.spend(max(action.image_size(), 1))
    action.push_image(at, edit output)
  }

  output
}

// The work of composing the mapping with one that changes nothing.
pub fn work_to_copy(mapping: Mapping) -> i128 {
  var work: i128 = span_work, end: Bound = 0
  for span in mapping.spans {
    if end < span.start { work += span_work }
    work += span_work
    if span.action is :replace(replacement) { work += replacement.size }
    end = span.end
  }

  work
}

// What holds for each character holds for a whole text. A number that isn't a rank does no harm
// there, since every mapping leaves it alone.
pub proof fn composes_texts(composed: Mapping, first: Mapping, second: Mapping, text: [Int]) {
  require every at in 0..char_count { composed.image(at) == second.text_image(first.image(at)) }
  claim composed.text_image(text) == second.text_image(first.text_image(text))

  composes_ranks(composed, first, second, text)
}

proof fn composes_ranks(composed: Mapping, first: Mapping, second: Mapping, text: [Int]) {
  require every at in text { composed.image(at) == second.text_image(first.image(at)) }
  claim composed.text_image(text) == second.text_image(first.text_image(text))
}
