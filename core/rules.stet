// The rules that a user declares, and how a pass of them turns into a Mapping and back.

import ./actions { Action }
import ./mappings { Mapping, Span }
import ./passes
import ./printed { printed_replacement, printed_rule }
import ./ranges { Range, code_of }
import ./ranks { char_at, char_count, rank, ranks_of, spelling, text_of }

pub type Change = shift(Char) | replace(Text) | delete

pub data Rule { range: Range, change: Change }

Rule is Shown {
  fn text(self) -> Text {
    claim result == printed_rule(self)

    match @change {
      :shift(to) => "shift {@range} to {code_of(to)}"
      :replace(text) => "replace {@range} with {quoted_or_coded(text)}"
      :delete => "delete {@range}"
    }
  }
}

// Only printable ASCII is quoted, so that nothing invisible or look-alike gets past a reviewer.
// Quotes have no escapes, so a double quote inside them would end the text early when it's read.
fn quoted_or_coded(text: Str) -> Text {
  claim result == printed_replacement(text)

  if text.bytes.all(byte => byte is ' '..='~' and byte != '"') { return "\"{text}\"" }
  "[{text.char_list().map(code_of).join(" ")}]"
}

// Two rules, by their positions in the pass, and a character that they give different results.
pub data Conflict { earlier: Size, later: Size, char: Char }

// Why a pass was refused. Each number is the position of a rule in the pass, counted from 0.
pub type Problem = backward_range(Size) | shift_too_far(Size) | conflict(Conflict)

Problem is Shown {
  fn text(self) -> Text {
    match self {
      :backward_range(index) => "the range of rule {index} ends before it starts"
      :shift_too_far(index) => "rule {index} shifts characters past U+10FFFF"
      :conflict(Conflict { earlier, later, char }) =>
        "rules {earlier} and {later} give {code_of(char)} different results"
    }
  }
}

// Turns `first` into `to`, the next character into the one after `to`, and so on up to `last`.
pub fn Rule.shift(first: Char, last: Char, to: Char) -> Rule {
  Rule { range: Range { first, last }, change: :shift(to) }
}

// Turns each character from `first` to `last` into the whole of `text`.
pub fn Rule.replace(first: Char, last: Char, text: Str) -> Rule {
  Rule { range: Range { first, last }, change: :replace(text) }
}

// Removes each character from `first` to `last`.
pub fn Rule.delete(first: Char, last: Char) -> Rule {
  Rule { range: Range { first, last }, change: :delete }
}

// What the rule says that the character at `at` becomes.
pub spec fn Rule.image(self, at: Int) -> [Int] {
  match @change {
    :shift(to) => [rank(to) + (at - rank(@range.first))]
    :replace(text) => spelling(text)
    :delete => []
  }
}

// The length of the rule's replacement, if that's two or more characters.
pub spec fn Rule.weight(self) -> Int {
  if @change is :replace(text) and spelling(text).size >= 2 { spelling(text).size } else { 0 }
}

// Says whether the problem is really there.
pub spec fn Problem.is_in(self, rules: [Rule]) -> Bool {
  match self {
    :backward_range(index) => index < rules.size and rules[index].is_backward()
    :shift_too_far(index) => index < rules.size and rules[index].shifts_too_far()
    :conflict(Conflict { earlier, later, char }) =>
      earlier < later < rules.size and conflict_at(rules[earlier], rules[later], rank(char))
  }
}

// Says whether the problem is the one to report: the first rule that's wrong by itself, or a
// conflict if there is no such rule.
pub spec fn Problem.comes_first(self, rules: [Rule]) -> Bool {
  every i, rule in rules {
    rule.is_valid() or match self {
      :backward_range(index) | :shift_too_far(index) => index <= i
      :conflict(_) => false
    }
  }
}

pub spec fn Rule.is_valid(self) -> Bool { not @is_backward() and not @shifts_too_far() }

pub spec fn Rule.is_backward(self) -> Bool { @range.last < @range.first }

pub spec fn Rule.shifts_too_far(self) -> Bool {
  @change is :shift(_) and @image(rank(@range.last))[0] >= char_count
}

// Says whether the rule leaves no character of its range as it is.
pub spec fn Rule.changes_all(self) -> Bool {
  every at in rank(@range.first)..=rank(@range.last) { @image(at) != [at] }
}

// Says whether the rule is written as a table lists it. One character that becomes one character is
// a shift, and a replacement by nothing is a deletion.
pub spec fn Rule.is_standard(self) -> Bool {
  :replace(text) = @change else return true
  spelling(text).size > 1 or (spelling(text).size == 1 and @range.first < @range.last)
}

// Says whether each rule's range comes after those of the rules before it.
pub spec fn are_in_order(rules: [Rule]) -> Bool {
  every i in 0..rules.size {
    every j in i + 1..rules.size { rules[i].range.last < rules[j].range.first }
  }
}

pub spec fn conflict_at(a: Rule, b: Rule, at: Int) -> Bool {
  a.range.covers(at) and b.range.covers(at) and a.image(at) != b.image(at)
}

// Says whether a mapping does all that the rules say, and nothing else.
pub spec fn follows(mapping: Mapping, rules: [Rule]) -> Bool {
  every at in 0..char_count {
    (every rule in rules {
      if rule.range.covers(at) { mapping.image(at) == rule.image(at) }
    }) and (mapping.image(at) == [at] or any rule in rules { rule.range.covers(at) })
  }
}

pub fn mapping_of(rules: [Rule]) -> Mapping fails Problem {
  claim if succeeds { follows(result, rules) }
  claim if succeeds {
    every rule in rules { rule.is_valid() }
  }

  claim if fails Problem(problem) { problem.is_in(rules) and problem.comes_first(rules) }

  var spans = List<Span>()
  for index, rule in rules {
    invariant spans.size == index and every i in 0..index { stands_for(spans[i], rules[i]) }

    spans.push(span_of(rule, index))
  }

  passes.join(spans) catch clash {
    fail :conflict(Conflict { earlier: clash.earlier, later: clash.later, char: char_at(clash.at) })
  }
}

pub fn rules_of(mapping: Mapping) -> List<Rule> {
  claim follows(mapping, result)
  claim every rule in result {
    rule.is_valid() and rule.changes_all() and rule.is_standard()
  }

  claim are_in_order(result) and result.size == mapping.spans.size
  claim every i, span in mapping.spans { result[i] == rule_of(span) }
  claim result.sum(rule => rule.weight()) == mapping.weight()

  var rules = List<Rule>()
  for index, span in mapping.spans {
    invariant rules.size == index and every i in 0..index { stands_for(mapping.spans[i], rules[i]) }

    rules.push(rule_of(span))
  }

  rules
}

spec fn stands_for(span: Span, rule: Rule) -> Bool {
  span.is_sound()
    and span.start == rank(rule.range.first)
    and span.end == rank(rule.range.last) + 1
    and every at in span.start..span.end { span.action.image(at) == rule.image(at) }
}

// What's wrong with a rule by itself, whatever else is in its pass.
pub type Flaw = backward_range | shift_too_far

pub fn flaw_of(rule: Rule) -> Flaw? {
  size = rank(rule.range.last) + 1 - rank(rule.range.first)
  if size <= 0 { return :backward_range }
  if rule.change is :shift(to) and rank(to) + size > char_count { return :shift_too_far }
  none
}

fn span_of(rule: Rule, index: Size) -> Span fails Problem {
  match flaw_of(rule) {
    some(:backward_range) => fail :backward_range(index)
    some(:shift_too_far) => fail :shift_too_far(index)
    none => {}
  }

  start = rank(rule.range.first)
  end = rank(rule.range.last) + 1
  action: Action = match rule.change {
    :shift(to) => :shift(rank(to) - start)
    :replace(text) => :replace(ranks_of(text))
    :delete => :replace([])
  }

  Span { start, end, action }
}

fn rule_of(span: Span) -> Rule {
  proved require span.is_sound()
  claim stands_for(span, result) and result.weight() == span.action.weight()
  claim if span.is_compact() { result.is_standard() }

  change: Change = match span.action {
    :shift(offset) => :shift(char_at(span.start + offset))
    :replace([]) => :delete
    :replace(replacement) => :replace(text_of(replacement))
  }

  Rule { range: Range { first: char_at(span.start), last: char_at(span.end - 1) }, change }
}
