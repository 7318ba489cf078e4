// Composes two mappings, by splitting the runs of the first where their images cross from one run
// of the second into the next.

import ./actions { Action }
import ./budgets { Budget, OverBudget }
import ./compactness
import ./mappings { Mapping, Span }
import ./ranks { Bound, Rank, char_count }

// Work is counted in characters of replacements. A span takes as much memory as this many of them.
const span_work = 6

pub spec fn is_composition(composed: Mapping, first: Mapping, second: Mapping) -> Bool {
  every at in 0..char_count { composed.image(at) == second.text_image(first.image(at)) }
}

// Gives up as soon as the result is known to weigh too much, or the work runs out.
pub fn compose(first: Mapping, second: Mapping, max_weight: Budget, edit work: Budget) -> Mapping
    fails OverBudget {
  // A replacement by one character weighs nothing, but `translate` needs room for it.
  proved require max_weight.covers(1)
  claim if succeeds {
    is_composition(result, first, second) and max_weight.allows(result.weight())
  }

  claim if max_weight is :unlimited and old work is :unlimited { succeeds }
  claim if fails and old work is :unlimited {
    every whole: Mapping {
      if is_composition(whole, first, second) { not max_weight.allows(whole.weight()) }
    }
  }

  var composed = Mapping.identity(), start: Bound = 0, weight: i128 = 0
  while start < char_count {
    decreases pieces_from(first, second, start)
    invariant composed.ends_by(start)

    // The characters before `start` already have their final results.
    invariant every at in 0..start { composed.image(at) == second.text_image(first.image(at)) }

    invariant if old work is :unlimited { work is :unlimited }
    invariant weight == composed.weight() and max_weight.allows(weight)
    invariant 0 <= weight <= start * Size.max_items()

    prove every whole: Mapping { whole.image(start).size <= max(whole.weight(), 1) } by {
      compactness.no_image_outweighs_its_mapping(whole, start)
    }

    span_count = composed.spans.size
    span = composed_span(first, second, start, max_weight, edit work)
    composed.add(span.start, span.end, span.action)
    prove every whole: Mapping {
      if is_composition(whole, first, second) { composed.weight() <= whole.weight() }
    } by {
      compactness.a_beginning_weighs_no_more(composed, whole, span.end)
    }

    if composed.spans.size > span_count { weight += span.action.weight() }
    if not max_weight.covers(weight) { fail OverBudget {} }
    start = span.end
  }

  composed
}

// At most how many more times `compose` goes around. Each run of the first mapping is cut into no
// more pieces than the second has runs.
spec fn pieces_from(first: Mapping, second: Mapping, at: Int) -> Int {
  claim 0 <= result <= first.run_limit() * second.run_limit()

  if at >= char_count { return 0 }
  in_this_run = if first.action_at(at) is :shift(offset) {
    second.runs_from(at + offset)
  } else {
    1
  }

  (first.runs_from(at) - 1) * second.run_limit() + in_this_run
}

// Returns the characters from `start` that go through the same runs of both mappings.
fn composed_span(
  first: Mapping,
  second: Mapping,
  start: Rank,
  max_length: Budget,
  edit work: Budget,
) -> Span fails OverBudget {
  claim if succeeds { result.start == start and result.is_sound() }
  claim if succeeds {
    every at in start..result.end {
      result.action.image(at) == second.text_image(first.image(at))
    }
  }

  claim if succeeds {
    pieces_from(first, second, result.end) < pieces_from(first, second, start)
  }

  claim if old work is :unlimited {
    work is :unlimited
      and (succeeds or not max_length.allows(second.text_image(first.image(start)).size))
  }

  work.spend(span_work)
  run = first.run_at(start)
  match run.action {
    :replace(replacement) => {
      Span {
        start,
        end: run.end,
        action: :replace(translate(second, replacement, max_length, edit work)),
      }
    }

    :shift(offset) => {
      next = second.run_at(start + offset)
      action: Action = match next.action {
        :shift(further) => :shift(offset + further)
        :replace(replacement) => {
          work.spend(replacement.size)
          :replace(replacement)
        }
      }

      Span { start, end: min(run.end, next.end - offset), action }
    }
  }
}

fn translate(mapping: Mapping, text: [Rank], max_length: Budget, edit work: Budget) -> List<Rank>
    fails OverBudget {
  claim if succeeds { result == mapping.text_image(text) }
  claim if old work is :unlimited {
    work is :unlimited and (succeeds or not max_length.allows(mapping.text_image(text).size))
  }

  var output = List<Rank>()
  for done, at in text {
    invariant output == mapping.text_image(text[..done])

    prove mapping.text_image(text)
      == mapping.text_image(text[..done + 1]) + mapping.text_image(text[done + 1..])
    action = mapping.run_at(at).action
    if not max_length.covers(output.size + action.image_size()) { fail OverBudget {} }
    work.spend(max(action.image_size(), 1))
    action.push_image(at, edit output)
  }

  output
}

// The work of composing the mapping with one that changes nothing.
pub fn work_to_copy(mapping: Mapping) -> i128 {
  var work: i128 = span_work, end: Bound = 0
  for span in mapping.spans {
    if end < span.start { work += span_work }
    work += span_work
    if span.action is :replace(replacement) { work += replacement.size }
    end = span.end
  }

  work
}

// What holds for each character holds for a whole text. A number that isn't a rank does no harm
// there, since every mapping leaves it alone.
pub proof fn composes_texts(composed: Mapping, first: Mapping, second: Mapping, text: [Int]) {
  require every at in 0..char_count { composed.image(at) == second.text_image(first.image(at)) }
  claim composed.text_image(text) == second.text_image(first.text_image(text))

  composes_ranks(composed, first, second, text)
}

proof fn composes_ranks(composed: Mapping, first: Mapping, second: Mapping, text: [Int]) {
  require every at in text { composed.image(at) == second.text_image(first.image(at)) }
  claim composed.text_image(text) == second.text_image(first.text_image(text))
}
