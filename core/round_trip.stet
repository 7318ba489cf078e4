// Why a written table reads back, and why one that was cut short doesn't. Only the proofs use this.

import ./lines { Line }
import ./printed { is_printable, printed_lines, printed_rule, rule_is_printable }
import ./reading { lines_of, pass_at, pass_count, rules_in }
import ./rules { Rule }

// Says whether the lines are just these rules, and then `end`.
pub spec fn are_listing(lines: [Line], rules: [Rule]) -> Bool {
  lines.size == rules.size + 1
    and lines[rules.size] is :end
    and every at, rule in rules { lines[at] == :rule(rule) }
}

// Says whether the text is the rules as they're written, with or without the last LF.
pub spec fn is_written(text: [u8], rules: [Rule]) -> Bool {
  text == printed_lines(rules) + "end\n" or text == printed_lines(rules) + "end"
}

pub proof fn written_text_has_a_line_for_each_rule(text: Str, rules: [Rule]) {
  require is_written(text, rules)
  claim text.lines() == rules.map(printed_rule) + ["end"]

  lines_are_split_as_printed(rules, "end\n")
  lines_are_split_as_printed(rules, "end")
  prove text.bytes.line_list() == rules.map(printed_rule) + ["end"]
  if rules.size > 0 { rule_is_printable(rules[0]) }
}

pub proof fn a_listing_is_one_pass(lines: [Line], rules: [Rule]) {
  require are_listing(lines, rules)
  claim pass_count(lines) == 1 and rules_in(lines, 0) == rules

  rules_alone_are_one_pass(lines[..rules.size], rules)
}

proof fn rules_alone_are_one_pass(lines: [Line], rules: [Rule]) {
  require lines.size == rules.size and every at, rule in rules { lines[at] == :rule(rule) }
  claim pass_count(lines) == 1 and rules_in(lines, 0) == rules

  if rules.size > 0 {
    rules_alone_are_one_pass(lines[..lines.size - 1], rules[..rules.size - 1])
  }
}

proof fn lines_are_split_as_printed(rules: [Rule], tail: [u8]) {
  claim (printed_lines(rules) + tail).line_list() == rules.map(printed_rule) + tail.line_list()

  if rules.last() is some(last) {
    lines_are_split_as_printed(rules[..rules.size - 1], printed_rule(last) + "\n" + tail)
    rule_is_printable(last)
    first_line_is_split_off(printed_rule(last), tail)
  }
}

proof fn first_line_is_split_off(line: [u8], tail: [u8]) {
  require is_printable(line)
  claim (line + "\n" + tail).line_list() == [line] + tail.line_list()
}

// A quoted replacement may hold "end", so this goes by how each line starts.
pub proof fn a_cut_text_has_no_end(text: Str, rules: [Rule]) {
  require text.bytes.is_prefix_of(printed_lines(rules) + "en")
  claim every line in text.lines() { cannot_be_end(line) }

  printed_lines_start_like_rules(rules)
  no_line_is_end(text)
}

spec fn starts_line(text: [u8], at: Int) -> Bool { at == 0 or text.get(at - 1) is some('\n') }

spec fn starts_like_rule(text: [u8]) -> Bool { text.first() is some('s' | 'r' | 'd') }

spec fn cannot_be_end(text: [u8]) -> Bool { starts_like_rule(text) or text.size < "end".size }

proof fn printed_lines_start_like_rules(rules: [Rule]) {
  spec text = printed_lines(rules)
  claim starts_line(text, text.size)
  claim every at in 0..text.size {
    if starts_line(text, at) { starts_like_rule(text[at..]) }
  }

  if rules.last() is some(last) {
    printed_lines_start_like_rules(rules[..rules.size - 1])
    rule_is_printable(last)
  }
}

proof fn no_line_is_end(text: [u8]) {
  require every at in 0..text.size {
    if starts_line(text, at) { cannot_be_end(text[at..]) }
  }

  claim every line in text.line_list() { cannot_be_end(line) }

  end = text.find_or_end('\n')
  if end < text.size { no_line_is_end(text[end + 1..]) }
}
