// Composes two mappings, by splitting the runs of the first where their images cross from one run
// of the second into the next.

import ./actions { Action }
import ./compactness
import ./mappings { Mapping, Span }
import ./ranks { Bound, Rank, char_count }
import ./weight_limits { TooHeavy, WeightLimit }

// Work is counted in characters of replacements. A span takes as much memory as this many of them.
const span_work = 6

// Outside this file, the claims say this of tables, with `Table.is_composed_of`.
pub spec fn is_composition(composed: Mapping, first: Mapping, second: Mapping) -> Bool {
  every at in 0..char_count { composed.image(at) == second.text_image(first.image(at)) }
}

// Gives up as soon as the result is known to weigh too much. It calls `spend` before each piece of
// work, so a caller can also stop it by failing there.
pub fn compose<E>(
  first: Mapping,
  second: Mapping,
  limit: WeightLimit,
  spend: fn(Size) fails E,
) -> Mapping fails TooHeavy | E {
  claim if succeeds {
    is_composition(result, first, second) and limit.allows(result.weight())
  }

  claim if fails TooHeavy(_) {
    limit is not :unlimited and every whole: Mapping {
      if is_composition(whole, first, second) { not limit.allows(whole.weight()) }
    }
  }

  var composed = Mapping.identity(), start: Bound = 0, weight: i128 = 0
  while start < char_count {
    decreases pieces_from(first, second, start)
    invariant composed.ends_by(start)

    // The characters before `start` already have their final results.
    invariant every at in 0..start { composed.image(at) == second.text_image(first.image(at)) }

    invariant weight == composed.weight() and limit.allows(weight)
    invariant 0 <= weight <= start * Size.max_items()

    prove every whole: Mapping { whole.image(start).size <= max(whole.weight(), 1) } by {
      compactness.no_image_outweighs_its_mapping(whole, start)
    }

    span_count = composed.spans.size
    span = composed_span(first, second, start, limit, spend)
    composed.add(span.start, span.end, span.action)
    prove every whole: Mapping {
      if is_composition(whole, first, second) { composed.weight() <= whole.weight() }
    } by {
      compactness.a_beginning_weighs_no_more(composed, whole, span.end)
    }

    if composed.spans.size > span_count { weight += span.action.weight() }
    limit.check(weight)
    start = span.end
  }

  composed
}

// At most how many more times `compose` goes around. Each run of the first mapping is cut into no
// more pieces than the second has runs.
spec fn pieces_from(first: Mapping, second: Mapping, at: Int) -> Int {
  claim 0 <= result <= first.run_limit() * second.run_limit()

  if at >= char_count { return 0 }
  in_this_run = if first.action_at(at) is :shift(offset) {
    second.runs_from(at + offset)
  } else {
    1
  }

  (first.runs_from(at) - 1) * second.run_limit() + in_this_run
}

// Returns the characters from `start` that go through the same runs of both mappings.
fn composed_span<E>(
  first: Mapping,
  second: Mapping,
  start: Rank,
  limit: WeightLimit,
  spend: fn(Size) fails E,
) -> Span fails TooHeavy | E {
  claim if succeeds { result.start == start and result.is_sound() }
  claim if succeeds {
    every at in start..result.end {
      result.action.image(at) == second.text_image(first.image(at))
    }
  }

  claim if succeeds {
    pieces_from(first, second, result.end) < pieces_from(first, second, start)
  }

  claim if fails TooHeavy(_) { not limit.allows(second.text_image(first.image(start)).size) }

  spend(span_work)
  run = first.run_at(start)
  match run.action {
    :replace(replacement) => {
      Span { start, end: run.end, action: :replace(translate(second, replacement, limit, spend)) }
    }

    :shift(offset) => {
      next = second.run_at(start + offset)
      action: Action = match next.action {
        :shift(further) => :shift(offset + further)
        :replace(replacement) => {
          spend(replacement.size)
          :replace(replacement)
        }
      }

      Span { start, end: min(run.end, next.end - offset), action }
    }
  }
}

fn translate<E>(
  mapping: Mapping,
  text: [Rank],
  limit: WeightLimit,
  spend: fn(Size) fails E,
) -> List<Rank> fails TooHeavy | E {
  claim if succeeds { result == mapping.text_image(text) }
  claim if fails TooHeavy(_) { not limit.allows(mapping.text_image(text).size) }

  var output = List<Rank>()
  for done, at in text {
    invariant output == mapping.text_image(text[..done])

    action = mapping.run_at(at).action
    limit.check(output.size + action.image_size())
    spend(max(action.image_size(), 1))
    action.push_image(at, edit output)
  }

  output
}

// The work of composing the mapping with one that changes nothing.
pub fn work_to_copy(mapping: Mapping) -> i128 {
  var work: i128 = span_work, end: Bound = 0
  for span in mapping.spans {
    if end < span.start { work += span_work }
    work += span_work
    if span.action is :replace(replacement) { work += replacement.size }
    end = span.end
  }

  work
}
