// What the lines of a text mean, and which problem it should report. Only the proofs use this.

part of reading

// Which pass the line at an index is in, counted from 0.
pub spec fn pass_at(lines: [Line], at: Int) -> Int {
  require 0 <= at <= lines.size

  lines[..at].count(line => line is :then)
}

pub spec fn pass_count(lines: [Line]) -> Int { pass_at(lines, lines.size) + 1 }

// The rules on the lines of one pass.
pub spec fn rules_in(lines: [Line], pass: Int) -> [Rule] {
  last = lines.last() else return []
  before = rules_in(lines[..lines.size - 1], pass)
  if last is :rule(rule) and pass_at(lines, lines.size - 1) == pass {
    before + [rule]
  } else {
    before
  }
}

spec fn is_unreadable(lines: [Line], at: Int) -> Bool {
  require 0 <= at < lines.size

  lines[at] is :unreadable or (lines[at] is not :blank and any i in 0..at { lines[i] is :end })
}

// Says whether none of the first `count` lines is wrong by itself.
pub spec fn are_right(lines: [Line], count: Int) -> Bool {
  require 0 <= count <= lines.size

  every at in 0..count {
    not is_unreadable(lines, at) and if lines[at] is :rule(rule) { rule.is_valid() }
  }
}

pub spec fn is_well_formed(lines: [Line]) -> Bool {
  are_right(lines, lines.size) and any line in lines { line is :end }
}

// Says whether the lines at two indexes are rules of one pass that disagree about a character.
spec fn lines_conflict(lines: [Line], a: Int, b: Int, at: Int) -> Bool {
  0 <= a < b < lines.size
    and pass_at(lines, a) == pass_at(lines, b)
    and lines[a] is :rule(earlier)
    and lines[b] is :rule(later)
    and conflict_at(earlier, later, at)
}

// Says whether this is the problem that the text should report. The two methods that it calls are
// private, since a public one would expose Line to the package's users.
pub spec fn TextProblem.is_first_in(self, text: Str) -> Bool {
  @is_in(lines_of(text)) and @comes_first(lines_of(text))
}

// Says whether the problem is really there, on the lines that it names. Only composing can show
// that a text is too large.
spec fn TextProblem.is_in(self, lines: [Line]) -> Bool {
  match self {
    :unreadable(number) => 1 <= number <= lines.size and is_unreadable(lines, number - 1)
    :backward_range(number) => lines.get(number - 1) is some(:rule(rule)) and rule.is_backward()
    :shift_too_far(number) => lines.get(number - 1) is some(:rule(rule)) and rule.shifts_too_far()
    :missing_end => every line in lines { line is not :end }
    :conflict(Conflict { earlier, later, char }) =>
      lines_conflict(lines, earlier - 1, later - 1, rank(char))
    :too_large => false
  }
}

// Says whether the text has no problem that should be reported before this one.
spec fn TextProblem.comes_first(self, lines: [Line]) -> Bool {
  require @is_in(lines)

  match self {
    :unreadable(number) => are_right(lines, number - 1)
    :backward_range(number) | :shift_too_far(number) =>
      are_right(lines, number - 1) and not is_unreadable(lines, number - 1)
    :missing_end => are_right(lines, lines.size)
    :conflict(Conflict { earlier, .. }) => is_well_formed(lines)
      and every pass in 0..pass_at(lines, earlier - 1) { agree(rules_in(lines, pass)) }
    :too_large => false
  }
}

spec fn agree(pass: [Rule]) -> Bool {
  every a in pass {
    every b in pass {
      every at in 0..char_count { not conflict_at(a, b, at) }
    }
  }
}
