// Turns the lines of a text into a Mapping for each pass, or says which lines are at fault.

import ./lines { Line }
import ./mappings { Mapping }
import ./ranges { code_of }
import ./rules { Conflict, Problem, Rule, check_alone, mapping_of }

// Why a text was refused. Each number, in a Conflict too, is that of a line, counted from 1.
pub type TextProblem =
  | unreadable(Size)
  | backward_range(Size)
  | shift_too_far(Size)
  | missing_end
  | conflict(Conflict)

TextProblem is Shown {
  fn text(self) -> Text {
    match self {
      :unreadable(line) => "line {line} is unreadable"
      :backward_range(line) => "the range on line {line} ends before it starts"
      :shift_too_far(line) => "line {line} shifts characters past U+10FFFF"
      :missing_end => "the text has no `end`, so it may have been cut short"
      :conflict(Conflict { earlier, later, char }) =>
        "lines {earlier} and {later} give {code_of(char)} different results"
    }
  }
}

// `lines()` splits at LF and CRLF only, and drops a byte order mark at the very start.
pub fn lines_of(text: Str) -> List<Line> { text.lines().map(line => Line.parse(line)) }

pub fn mappings_of(lines: [Line]) -> List<Mapping> fails TextProblem {
  check_lines(lines)

  var mappings = List<Mapping>(), pass = List<Rule>(), line_numbers = List<Size>()
  for at, line in lines {
    if line is :rule(rule) {
      pass.push(rule)
      line_numbers.push(at + 1)
    } else if line is :then | :end {
      mapping = mapping_of(pass) catch problem { fail on_lines(problem, line_numbers) }
      mappings.push(mapping)
      pass.clear()
      line_numbers.clear()
    }
  }

  mappings
}

// Finds the problems that come before any conflict, even one in an earlier pass.
fn check_lines(lines: [Line]) fails TextProblem {
  var has_ended = false
  for at, line in lines {
    if line is :unreadable or (has_ended and line is not :blank) { fail :unreadable(at + 1) }
    if line is :rule(rule) {
      check_alone(rule, 0) catch problem { fail on_lines(problem, [at + 1]) }
    }

    if line is :end { has_ended = true }
  }

  if not has_ended { fail :missing_end }
}

// Names a problem's rules by their lines, and not by their positions in the pass.
fn on_lines(problem: Problem, line_numbers: [Size]) -> TextProblem {
  match problem {
    :backward_range(index) => :backward_range(line_numbers[index])
    :shift_too_far(index) => :shift_too_far(line_numbers[index])
    :conflict(Conflict { earlier, later, char }) =>
      :conflict(Conflict { earlier: line_numbers[earlier], later: line_numbers[later], char })
  }
}
