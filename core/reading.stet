// Turns the lines of a text into a Mapping for each pass, or says which lines are at fault.

import ./lines { Line }
import ./mappings { Mapping }
import ./ranges { code_of }
import ./ranks { char_count, rank }
import ./rules { Conflict, Problem, Rule, conflict_at, flaw_of, follows, mapping_of }

// Why a text was refused. Each number, in a Conflict too, is that of a line, counted from 1.
pub type TextProblem =
  | unreadable(Size)
  | backward_range(Size)
  | shift_too_far(Size)
  | missing_end
  | conflict(Conflict)
  | too_large

TextProblem is Shown {
  fn text(self) -> Text {
    match self {
      :unreadable(line) => "line {line} is unreadable"
      :backward_range(line) => "the range on line {line} ends before it starts"
      :shift_too_far(line) => "line {line} shifts characters past U+10FFFF"
      :missing_end => "the text has no `end`, so it may have been cut short"
      :conflict(Conflict { earlier, later, char }) =>
        "lines {earlier} and {later} give {code_of(char)} different results"
      :too_large => "the text's passes compose to a table that's too large"
    }
  }
}

// Which pass the line at an index is in, counted from 0.
pub spec fn pass_at(lines: [Line], at: Int) -> Int {
  require 0 <= at <= lines.size

  lines[..at].count(line => line is :then)
}

pub spec fn pass_count(lines: [Line]) -> Int { pass_at(lines, lines.size) + 1 }

// The rules on the lines of one pass.
pub spec fn rules_in(lines: [Line], pass: Int) -> [Rule] {
  last = lines.last() else return []
  before = rules_in(lines[..lines.size - 1], pass)
  if last is :rule(rule) and pass_at(lines, lines.size - 1) == pass {
    before + [rule]
  } else {
    before
  }
}

spec fn is_unreadable(lines: [Line], at: Int) -> Bool {
  require 0 <= at < lines.size

  lines[at] is :unreadable or (lines[at] is not :blank and any i in 0..at { lines[i] is :end })
}

// Says whether none of the first `count` lines is wrong by itself.
pub spec fn are_right(lines: [Line], count: Int) -> Bool {
  require 0 <= count <= lines.size

  every at in 0..count {
    not is_unreadable(lines, at) and if lines[at] is :rule(rule) { rule.is_valid() }
  }
}

pub spec fn is_well_formed(lines: [Line]) -> Bool {
  are_right(lines, lines.size) and any line in lines { line is :end }
}

// Says whether the lines at two indexes are rules of one pass that disagree about a character.
spec fn lines_conflict(lines: [Line], a: Int, b: Int, at: Int) -> Bool {
  0 <= a < b < lines.size
    and pass_at(lines, a) == pass_at(lines, b)
    and lines[a] is :rule(earlier)
    and lines[b] is :rule(later)
    and conflict_at(earlier, later, at)
}

// Says whether the problem is really there, on the lines that it names. Only composing can show
// that a text is too large.
pub spec fn is_real(problem: TextProblem, lines: [Line]) -> Bool {
  match problem {
    :unreadable(number) => 1 <= number <= lines.size and is_unreadable(lines, number - 1)
    :backward_range(number) => lines.get(number - 1) is some(:rule(rule)) and rule.is_backward()
    :shift_too_far(number) => lines.get(number - 1) is some(:rule(rule)) and rule.shifts_too_far()
    :missing_end => every line in lines { line is not :end }
    :conflict(Conflict { earlier, later, char }) =>
      lines_conflict(lines, earlier - 1, later - 1, rank(char))
    :too_large => false
  }
}

// Says whether the text has no problem that should be reported before this one.
pub spec fn comes_first(problem: TextProblem, lines: [Line]) -> Bool {
  require is_real(problem, lines)

  match problem {
    :unreadable(number) => are_right(lines, number - 1)
    :backward_range(number) | :shift_too_far(number) =>
      are_right(lines, number - 1) and not is_unreadable(lines, number - 1)
    :missing_end => are_right(lines, lines.size)
    :conflict(Conflict { earlier, .. }) => is_well_formed(lines)
      and every pass in 0..pass_at(lines, earlier - 1) { agree(rules_in(lines, pass)) }
    :too_large => false
  }
}

spec fn agree(pass: [Rule]) -> Bool {
  every a in pass {
    every b in pass {
      every at in 0..char_count { not conflict_at(a, b, at) }
    }
  }
}

// `lines()` splits at LF and CRLF only, and drops a byte order mark at the very start.
pub fn lines_of(text: Str) -> List<Line> { text.lines().map(line => Line.parse(line)) }

pub fn mappings_of(lines: [Line]) -> List<Mapping> fails TextProblem {
  claim if succeeds { is_well_formed(lines) and result.size == pass_count(lines) }

  claim if succeeds {
    every pass, mapping in result { follows(mapping, rules_in(lines, pass)) }
  }

  claim if fails TextProblem(problem) { is_real(problem, lines) and comes_first(problem, lines) }

  check_lines(lines)

  var mappings = List<Mapping>(), pass = List<Rule>(), line_numbers = List<Size>()
  for at, line in lines {
    spec current = pass_at(lines, at)
    spec has_ended = any i in 0..at { lines[i] is :end }

    invariant mappings.size == current + Int(has_ended)
    invariant every done, mapping in mappings { follows(mapping, rules_in(lines[..at], done)) }
    invariant every done in 0..current { agree(rules_in(lines, done)) }
    invariant has_ended or pass == rules_in(lines[..at], current)
    invariant line_numbers.size == pass.size and every i, number in line_numbers {
      1 <= number <= at
        and lines[number - 1] == :rule(pass[i])
        and pass_at(lines, number - 1) == current
    }

    invariant every i in 0..line_numbers.size {
      every j in i + 1..line_numbers.size { line_numbers[i] < line_numbers[j] }
    }

    if line is :rule(rule) {
      pass.push(rule)
      line_numbers.push(at + 1)
    } else if line is :then | :end {
      mapping = mapping_of(pass) catch problem { fail on_lines(problem, line_numbers) }
      proof followed_rules_agree(mapping, pass)
      prove if line is :then { rules_in(lines, current) == pass } by {
        later_lines_add_nothing(lines, at + 1, current)
      }

      mappings.push(mapping)
      pass.clear()
      line_numbers.clear()
    }
  }

  mappings
}

// Finds the problems that come before any conflict, even one in an earlier pass.
fn check_lines(lines: [Line]) fails TextProblem {
  claim if succeeds { is_well_formed(lines) }
  claim if fails TextProblem(problem) { is_real(problem, lines) and comes_first(problem, lines) }

  var has_ended = false
  for at, line in lines {
    invariant are_right(lines, at) and has_ended == any i in 0..at { lines[i] is :end }

    if line is :unreadable or (has_ended and line is not :blank) { fail :unreadable(at + 1) }
    if line is :rule(rule) {
      match flaw_of(rule) {
        some(:backward_range) => fail :backward_range(at + 1)
        some(:shift_too_far) => fail :shift_too_far(at + 1)
        none => {}
      }
    }

    if line is :end { has_ended = true }
  }

  if not has_ended { fail :missing_end }
}

// Names a problem's rules by their lines, and not by their positions in the pass.
fn on_lines(problem: Problem, line_numbers: [Size]) -> TextProblem {
  proved require match problem {
    :backward_range(index) | :shift_too_far(index) => index < line_numbers.size
    :conflict(Conflict { earlier, later, .. }) => earlier < later < line_numbers.size
  }

  match problem {
    :backward_range(index) => :backward_range(line_numbers[index])
    :shift_too_far(index) => :shift_too_far(line_numbers[index])
    :conflict(Conflict { earlier, later, char }) =>
      :conflict(Conflict { earlier: line_numbers[earlier], later: line_numbers[later], char })
  }
}

proof fn followed_rules_agree(mapping: Mapping, pass: [Rule]) {
  require follows(mapping, pass)
  claim agree(pass)
}

proof fn later_lines_add_nothing(lines: [Line], at: Int, pass: Int) {
  require 0 <= at <= lines.size and pass < pass_at(lines, at)
  claim rules_in(lines, pass) == rules_in(lines[..at], pass)

  if at < lines.size { later_lines_add_nothing(lines[..lines.size - 1], at, pass) }
}

pub proof fn every_rule_is_in_its_pass(lines: [Line], at: Int, rule: Rule) {
  require lines.get(at) == some(:rule(rule))
  claim rules_in(lines, pass_at(lines, at)).has(rule) and pass_at(lines, at) < pass_count(lines)

  if at < lines.size - 1 { every_rule_is_in_its_pass(lines[..lines.size - 1], at, rule) }
}

pub proof fn passes_hold_only_their_lines(lines: [Line], pass: Int) {
  claim every rule in rules_in(lines, pass) {
    any at in 0..lines.size { lines[at] == :rule(rule) and pass_at(lines, at) == pass }
  }

  if lines.size > 0 { passes_hold_only_their_lines(lines[..lines.size - 1], pass) }
}

pub proof fn a_lone_cr_stays_in_its_line(text: [u8], at: Int) {
  require text.get(at) is some('\r') and text.get(at + 1) is not some('\n')
  claim any line in text.line_list() { line.has('\r') }

  end = text.find_or_end('\n')
  if end < at { a_lone_cr_stays_in_its_line(text[end + 1..], at - (end + 1)) }
}

pub proof fn a_part_stays_in_its_line(text: [u8], part: [u8], at: Int) {
  require part.size > 0 and not part.has('\r') and not part.has('\n')
  require 0 <= at <= text.size - part.size and text[at..at + part.size] == part
  claim any line in text.line_list() { line.contains(part) }

  end = text.find_or_end('\n')
  if end < at {
    a_part_stays_in_its_line(text[end + 1..], part, at - (end + 1))
  }
}
