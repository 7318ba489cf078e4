// The lemmas about a text's lines and passes.

part of reading

proof fn followed_rules_agree(mapping: Mapping, pass: [Rule]) {
  require follows(mapping, pass)
  claim agree(pass)
}

proof fn later_lines_add_nothing(lines: [Line], at: Int, pass: Int) {
  require 0 <= at <= lines.size and pass < pass_at(lines, at)
  claim rules_in(lines, pass) == rules_in(lines[..at], pass)

  if at < lines.size { later_lines_add_nothing(lines[..lines.size - 1], at, pass) }
}

pub proof fn every_rule_is_in_its_pass(lines: [Line], at: Int, rule: Rule) {
  require lines.get(at) == some(:rule(rule))
  claim rules_in(lines, pass_at(lines, at)).has(rule) and pass_at(lines, at) < pass_count(lines)

  if at < lines.size - 1 { every_rule_is_in_its_pass(lines[..lines.size - 1], at, rule) }
}

pub proof fn passes_hold_only_their_lines(lines: [Line], pass: Int) {
  claim every rule in rules_in(lines, pass) {
    any at in 0..lines.size { lines[at] == :rule(rule) and pass_at(lines, at) == pass }
  }

  if lines.size > 0 { passes_hold_only_their_lines(lines[..lines.size - 1], pass) }
}

pub proof fn a_lone_cr_stays_in_its_line(text: [u8], at: Int) {
  require text.get(at) is some('\r') and text.get(at + 1) is not some('\n')
  claim any line in text.line_list() { line.has('\r') }

  end = text.find_or_end('\n')
  if end < at { a_lone_cr_stays_in_its_line(text[end + 1..], at - (end + 1)) }
}

pub proof fn a_part_stays_in_its_line(text: [u8], part: [u8], at: Int) {
  require part.size > 0 and not part.has('\r') and not part.has('\n')
  require 0 <= at <= text.size - part.size and text[at..at + part.size] == part
  claim any line in text.line_list() { line.contains(part) }

  end = text.find_or_end('\n')
  if end < at {
    a_part_stays_in_its_line(text[end + 1..], part, at - (end + 1))
  }
}
