// Translates, deletes and expands characters by tables of ranges. Tables can be composed into one,
// compared, and checked for stability, all without visiting each character of a range.

pub module

import ./core/mappings { Mapping }
import ./core/ranks { spelling }
import ./core/rules { follows, mapping_of }

pub type Range = rules.Range
pub type Change = rules.Change
pub type Rule = rules.Rule
pub type Conflict = rules.Conflict
pub type Problem = rules.Problem

// Says what text each character becomes.
pub type Table { mapping: Mapping }

// Makes the table of one pass. Its rules apply all at once, so their order doesn't matter, and one
// rule's output is never another's input. A character that no rule covers is left as it is.
pub fn Table.new(pass: [Rule]) -> Table fails Problem {
  claim if succeeds { follows(result.mapping, pass) }
  claim if succeeds {
    every rule in pass { not rule.is_backward() and not rule.shifts_too_far() }
  }

  claim if fails Problem(problem) { problem.is_in(pass) }

  Table { mapping: mapping_of(pass) }
}

// The table that changes nothing.
pub fn Table.identity() -> Table { Table { mapping: Mapping.identity() } }

pub fn Table.apply(self, text: Str) -> Text {
  claim spelling(result) == @mapping.text_image(spelling(text))

  @mapping.apply(text)
}
