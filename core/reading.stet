// Turns the lines of a text into a Mapping for each pass, or says which lines are at fault.

part reading_spec, reading_lemmas

import ./lines { Line }
import ./mappings { Mapping }
import ./ranges { code_of }
import ./ranks { char_count, rank }
import ./rules { Conflict, Problem, Rule, conflict_at, flaw_of, follows, mapping_of }

// Why a text was refused. Each number, in a Conflict too, is that of a line, counted from 1.
pub type TextProblem =
  | unreadable(Size)
  | backward_range(Size)
  | shift_too_far(Size)
  | missing_end
  | conflict(Conflict)
  | too_large

TextProblem is Shown {
  fn text(self) -> Text {
    match self {
      :unreadable(line) => "line {line} is unreadable"
      :backward_range(line) => "the range on line {line} ends before it starts"
      :shift_too_far(line) => "line {line} shifts characters past U+10FFFF"
      :missing_end => "the text has no `end`, so it may have been cut short"
      :conflict(Conflict { earlier, later, char }) =>
        "lines {earlier} and {later} give {code_of(char)} different results"
      :too_large => "the text's passes compose to a table that's too large"
    }
  }
}

// `lines()` splits at LF and CRLF only, and drops a byte order mark at the very start.
pub fn lines_of(text: Str) -> List<Line> { text.lines().map(line => Line.parse(line)) }

pub fn mappings_of(lines: [Line]) -> List<Mapping> fails TextProblem {
  claim if succeeds { is_well_formed(lines) and result.size == pass_count(lines) }

  claim if succeeds {
    every pass, mapping in result { follows(mapping, rules_in(lines, pass)) }
  }

  claim if fails TextProblem(problem) { problem.is_in(lines) and problem.comes_first(lines) }

  check_lines(lines)

  var mappings = List<Mapping>(), pass = List<Rule>(), line_numbers = List<Size>()
  for at, line in lines {
    spec current = pass_at(lines, at)
    spec has_ended = any i in 0..at { lines[i] is :end }

    invariant mappings.size == current + Int(has_ended)
    invariant every done, mapping in mappings { follows(mapping, rules_in(lines[..at], done)) }
    invariant every done in 0..current { agree(rules_in(lines, done)) }
    invariant has_ended or pass == rules_in(lines[..at], current)
    invariant line_numbers.size == pass.size and every i, number in line_numbers {
      1 <= number <= at
        and lines[number - 1] == :rule(pass[i])
        and pass_at(lines, number - 1) == current
    }

    invariant every i in 0..line_numbers.size {
      every j in i + 1..line_numbers.size { line_numbers[i] < line_numbers[j] }
    }

    if line is :rule(rule) {
      pass.push(rule)
      line_numbers.push(at + 1)
    } else if line is :then | :end {
      mapping = mapping_of(pass) catch problem { fail on_lines(problem, line_numbers) }
      proof followed_rules_agree(mapping, pass)
      prove if line is :then { rules_in(lines, current) == pass } by {
        later_lines_add_nothing(lines, at + 1, current)
      }

      mappings.push(mapping)
      pass.clear()
      line_numbers.clear()
    }
  }

  mappings
}

// Finds the problems that come before any conflict, even one in an earlier pass.
fn check_lines(lines: [Line]) fails TextProblem {
  claim if succeeds { is_well_formed(lines) }
  claim if fails TextProblem(problem) { problem.is_in(lines) and problem.comes_first(lines) }

  var has_ended = false
  for at, line in lines {
    invariant are_right(lines, at) and has_ended == any i in 0..at { lines[i] is :end }

    if line is :unreadable or (has_ended and line is not :blank) { fail :unreadable(at + 1) }
    if line is :rule(rule) {
      match flaw_of(rule) {
        some(:backward_range) => fail :backward_range(at + 1)
        some(:shift_too_far) => fail :shift_too_far(at + 1)
        none => {}
      }
    }

    if line is :end { has_ended = true }
  }

  if not has_ended { fail :missing_end }
}

// Names a problem's rules by their lines, and not by their positions in the pass.
fn on_lines(problem: Problem, line_numbers: [Size]) -> TextProblem {
  proved require match problem {
    :backward_range(index) | :shift_too_far(index) => index < line_numbers.size
    :conflict(Conflict { earlier, later, .. }) => earlier < later < line_numbers.size
  }

  match problem {
    :backward_range(index) => :backward_range(line_numbers[index])
    :shift_too_far(index) => :shift_too_far(line_numbers[index])
    :conflict(Conflict { earlier, later, char }) =>
      :conflict(Conflict { earlier: line_numbers[earlier], later: line_numbers[later], char })
  }
}
