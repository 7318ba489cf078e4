// Why a written table reads back, and why one that was cut short doesn't. Only the proofs use this.

import ./lines { Line }
import ./printed { printed_codes, printed_lines, printed_rule }
import ./reading { lines_of, pass_at, pass_count, rules_in }
import ./rules { Rule }

// Says whether the lines are just these rules, and then `end`.
pub spec fn are_listing(lines: [Line], rules: [Rule]) -> Bool {
  lines.size == rules.size + 1
    and lines[rules.size] is :end
    and every at, rule in rules { lines[at] == :rule(rule) }
}

// Says whether the text is the rules as they're written, with or without the last LF.
pub spec fn is_written(text: [u8], rules: [Rule]) -> Bool {
  text == printed_lines(rules) + "end\n" or text == printed_lines(rules) + "end"
}

pub proof fn written_text_has_a_line_for_each_rule(text: Str, rules: [Rule]) {
  require is_written(text, rules)
  claim text.lines() == rules.map(printed_rule) + ["end"]

  lines_are_split_as_printed(rules, "end\n")
  lines_are_split_as_printed(rules, "end")
  prove text.bytes.line_list() == rules.map(printed_rule) + ["end"]
  if rules.size > 0 { rule_is_plain(rules[0]) }
}

pub proof fn a_listing_is_one_pass(lines: [Line], rules: [Rule]) {
  require are_listing(lines, rules)
  claim pass_count(lines) == 1 and rules_in(lines, 0) == rules

  rules_alone_are_one_pass(lines[..rules.size], rules)
}

proof fn rules_alone_are_one_pass(lines: [Line], rules: [Rule]) {
  require lines.size == rules.size and every at, rule in rules { lines[at] == :rule(rule) }
  claim pass_count(lines) == 1 and rules_in(lines, 0) == rules

  if rules.size > 0 {
    rules_alone_are_one_pass(lines[..lines.size - 1], rules[..rules.size - 1])
  }
}

proof fn lines_are_split_as_printed(rules: [Rule], tail: [u8]) {
  claim (printed_lines(rules) + tail).line_list() == rules.map(printed_rule) + tail.line_list()

  if rules.last() is some(last) {
    lines_are_split_as_printed(rules[..rules.size - 1], printed_rule(last) + "\n" + tail)
    rule_is_plain(last)
    first_line_is_split_off(printed_rule(last), tail)
  }
}

proof fn first_line_is_split_off(line: [u8], tail: [u8]) {
  require is_plain(line)
  claim (line + "\n" + tail).line_list() == [line] + tail.line_list()
}

// The only "n" of a written text is the one in its last line.
pub proof fn a_cut_text_has_no_end(text: [u8], rules: [Rule]) {
  require text.is_prefix_of(printed_lines(rules) + "en")
  claim not text.contains("end")

  rules_have_no_n(rules)
}

proof fn rules_have_no_n(rules: [Rule]) {
  claim not printed_lines(rules).has('n')

  if rules.last() is some(last) {
    rules_have_no_n(rules[..rules.size - 1])
    rule_is_plain(last)
  }
}

pub proof fn no_line_has_end(text: Str) {
  require not text.contains("end")
  claim every line in text.lines() { not line.contains("end") }
}

// Says whether the text is printable ASCII, and has no "n".
spec fn is_plain(text: [u8]) -> Bool {
  every byte in text { ' ' <= byte <= '~' and byte != 'n' }
}

proof fn rule_is_plain(rule: Rule) { claim is_plain(printed_rule(rule)) }
