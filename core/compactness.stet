// Proves what follows from a Mapping's spans being compact: no pass says the same in fewer rules,
// mappings that do the same have the same spans, and a part weighs no more than the whole.

import ./mappings { Mapping }
import ./ranks { char_count }
import ./rules { Rule, follows }

// Says whether the rules make the mapping, and cover only the characters that it changes.
pub spec fn is_exact_cover(pass: [Rule], mapping: Mapping) -> Bool {
  follows(mapping, pass) and every rule in pass { rule.changes_all() }
}

// The first character of each span needs a rule, and no rule will do for two of them.
pub proof fn no_cover_is_shorter(mapping: Mapping, pass: [Rule]) {
  require is_exact_cover(pass, mapping)
  claim mapping.spans.size <= pass.size

  spans = mapping.spans
  prove every i in 0..spans.size {
    0 <= rule_for(pass, spans[i].start) < pass.size
      and pass[rule_for(pass, spans[i].start)].range.covers(spans[i].start)
  } by {
    span_gives_image(mapping, i, spans[i].start)
  }

  prove every i in 0..spans.size {
    every j in i + 1..spans.size {
      rule_for(pass, spans[i].start) != rule_for(pass, spans[j].start)
    }
  } by {
    no_rule_outlasts_a_span(mapping, pass, i, rule_for(pass, spans[i].start))
  }

  pigeonhole_in_range(spans, span => rule_for(pass, span.start), 0, pass.size)
}

// The position of a rule that covers a character.
spec fn rule_for(pass: [Rule], at: Int) -> Int {
  pass.find_where(rule => rule.range.covers(at)) else pass.size
}

// A rule that covers a span's first character stops where the span does, or earlier.
proof fn no_rule_outlasts_a_span(mapping: Mapping, pass: [Rule], index: Int, position: Int) {
  require is_exact_cover(pass, mapping)
  require 0 <= index < mapping.spans.size and 0 <= position < pass.size
  require pass[position].range.covers(mapping.spans[index].start)
  claim not pass[position].range.covers(mapping.spans[index].end)

  span = mapping.spans[index]
  span_gives_image(mapping, index, span.start)
  span_gives_image(mapping, index, span.end - 1)
  span_is_longest(mapping, index)
}

pub proof fn same_images_give_same_spans(a: Mapping, b: Mapping) {
  require every at in 0..char_count { a.image(at) == b.image(at) }
  claim a.spans == b.spans

  first_spans_are_same(a, b, char_count + 1, a.spans.size)
  first_spans_are_same(b, a, char_count + 1, b.spans.size)
}

// Its spans are the first ones of the whole, except that its last may end sooner.
pub proof fn a_beginning_weighs_no_more(part: Mapping, whole: Mapping, bound: Int) {
  require part.ends_by(bound) and every at in 0..bound { part.image(at) == whole.image(at) }
  claim part.weight() <= whole.weight()

  if part.spans.size > 0 {
    last = part.spans.size - 1
    first_spans_are_same(part, whole, bound, last)
    next_span_starts_no_later(part, whole, bound, last)
    next_span_starts_no_later(whole, part, bound, last)
    span_gives_image(whole, last, part.spans[last].start)
    prove part.spans[..last] == whole.spans[..last]
    prove part.spans[last].action.weight() == whole.spans[last].action.weight()
  }
}

pub proof fn no_image_outweighs_its_mapping(mapping: Mapping, at: Int) {
  claim mapping.image(at).size <= max(mapping.weight(), 1)

  if mapping.spans.find_where(span => span.covers(at)) is some(index) {
    span_gives_image(mapping, index, at)
  }
}

proof fn first_spans_are_same(a: Mapping, b: Mapping, bound: Int, count: Int) {
  require every at in 0..bound { a.image(at) == b.image(at) }
  require 0 <= count <= a.spans.size and every i in 0..count { a.spans[i].end < bound }
  claim count <= b.spans.size and every i in 0..count { a.spans[i] == b.spans[i] }

  if count > 0 {
    index = count - 1
    first_spans_are_same(a, b, bound, index)
    next_span_starts_no_later(a, b, bound, index)
    next_span_starts_no_later(b, a, bound, index)
    span_ends_no_later(a, b, bound, index)
    span_ends_no_later(b, a, bound, index)

    // What its first and last characters become decides a span's action.
    span = a.spans[index]
    span_gives_image(a, index, span.start)
    span_gives_image(b, index, span.start)
    span_gives_image(b, index, span.end - 1)
  }
}

proof fn next_span_starts_no_later(a: Mapping, b: Mapping, bound: Int, index: Int) {
  require every at in 0..bound { a.image(at) == b.image(at) }
  require 0 <= index < a.spans.size and index <= b.spans.size and a.spans[index].start < bound
  require every i in 0..index { a.spans[i] == b.spans[i] }
  claim index < b.spans.size and b.spans[index].start <= a.spans[index].start

  span_gives_image(a, index, a.spans[index].start)
  prove any span in b.spans { span.covers(a.spans[index].start) }
}

proof fn span_ends_no_later(a: Mapping, b: Mapping, bound: Int, index: Int) {
  require every at in 0..bound { a.image(at) == b.image(at) }
  require 0 <= index < a.spans.size and index < b.spans.size
  require a.spans[index].start == b.spans[index].start
    and min(a.spans[index].end, b.spans[index].end) < bound
  claim b.spans[index].end <= a.spans[index].end

  span = a.spans[index]
  if span.end < b.spans[index].end {
    span_is_longest(a, index)
    span_gives_image(b, index, span.start)
    span_gives_image(a, index, span.end - 1)
  }
}

proof fn span_gives_image(mapping: Mapping, index: Int, at: Int) {
  require 0 <= index < mapping.spans.size and mapping.spans[index].covers(at)
  claim mapping.image(at) == mapping.spans[index].action.image(at)
}

// The character after a span doesn't change, or else it changes in a way that the span can't hold.
proof fn span_is_longest(mapping: Mapping, index: Int) {
  require 0 <= index < mapping.spans.size

  spec span = mapping.spans[index]
  claim mapping.image(span.end) == [Int(span.end)] or not span.could_take(mapping.image(span.end))
}
