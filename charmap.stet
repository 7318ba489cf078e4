// Translates, deletes and expands characters by tables of ranges. Tables can be composed into one,
// compared, and checked for stability, all without visiting each character of a range.

pub module

part batches, composition

must not panic

import ./core/applying { Shortcuts }
import ./core/budgets { Budget, OutOfWork }
import ./core/compactness { is_exact_cover }
import ./core/composing { work_to_copy }
import ./core/mappings { Mapping }
import ./core/printed { printed_lines }
import ./core/queries
import ./core/ranges { any_covers, are_tidy }
import ./core/ranks { char_at, char_count, rank, ranks_of, spelling }
import ./core/reading { is_well_formed, lines_of, mappings_of, pass_count, rules_in }
import ./core/rules { are_in_order, follows, mapping_of, rules_of }
import ./core/settling { first_unsettled, settles }
import ./core/weight_limits { TooHeavy, WeightLimit }

pub type Range = ranges.Range
pub type Change = rules.Change
pub type Rule = rules.Rule
pub type Conflict = rules.Conflict
pub type Problem = rules.Problem
pub type TextProblem = reading.TextProblem

// An unstable table comes with a character whose output changes when the table is applied again.
pub type Stability = stable | unstable(Char)

// Says what text each character becomes.
pub type Table { mapping: Mapping, shortcuts: Shortcuts }
  claim @shortcuts.agree_with(@mapping)

fn Table.of(take mapping: Mapping) -> Table { Table { shortcuts: Shortcuts.of(mapping), mapping } }

// Makes the table of one pass. Its rules apply all at once, so their order doesn't matter, and one
// rule's output is never another's input. A character that no rule covers is left as it is.
pub fn Table.new(pass: [Rule]) -> Table fails Problem {
  claim terminates
  claim if succeeds { follows(result.mapping, pass) }
  claim if succeeds {
    every rule in pass { rule.is_valid() }
  }

  claim if fails Problem(problem) { problem.is_in(pass) and problem.comes_first(pass) }

  Table.of(mapping_of(pass))
}

// Reads a text as the list of its passes. README.md describes the text.
pub fn Table.parse_passes(text: Str) -> List<Table> fails TextProblem {
  claim terminates
  claim if succeeds {
    is_well_formed(lines_of(text)) and result.size == pass_count(lines_of(text))
  }

  claim if succeeds {
    every pass, table in result { follows(table.mapping, rules_in(lines_of(text), pass)) }
  }

  claim if fails TextProblem(problem) { problem.is_first_in(text) }

  var tables = List<Table>()
  for mapping in take mappings_of(lines_of(text)) { tables.push(Table.of(mapping)) }

  tables
}

// The weight that any text may compose to. A longer text may reach its own length in bytes, so that
// every written table reads back. The claims below spell the number out, as README.md promises it,
// so that a slip in this constant fails their proof.
const least_allowance = 10_000_000

// Reads a text as the one table that its passes compose to, unless that's too large.
pub fn Table.parse(text: Str) -> Table fails TextProblem {
  claim terminates
  claim if succeeds { result.weight() <= max(10_000_000, text.size) }
  claim if Table.parse_passes(text) returns tables {
    if succeeds {
      result.is_composed_of(tables) and every input: Text {
        result.output(spelling(input)) == output_in_order(tables, spelling(input))
      }
    } else {
      fails :too_large and outgrow(tables, max(10_000_000, text.size))
    }
  }

  claim if Table.parse_passes(text) fails problem { fails problem }

  passes = Table.parse_passes(text)
  allowance = max(least_allowance, text.size)
  table = compose_within(passes, :at_most(allowance)) catch _ { fail :too_large }
  prove every input: Text {
    table.output(spelling(input)) == output_in_order(passes, spelling(input))
  } by {
    table.composes_texts(passes, spelling(input))
  }

  table
}

// The table that changes nothing.
pub fn Table.identity() -> Table {
  claim terminates

  Table.of(Mapping.identity())
}

pub fn Table.apply(self, text: Str) -> Text {
  claim terminates
  claim spelling(result) == @output(spelling(text))

  applying.apply(@mapping, @shortcuts, text)
}

// Returns a pass that makes this table: the fewest rules that cover just the characters that
// change, in the order of their ranges.
pub fn Table.rules(self) -> List<Rule> {
  claim terminates
  claim follows(@mapping, result)
  claim every rule in result {
    rule.is_valid() and rule.changes_all() and rule.is_standard()
  }

  claim are_in_order(result) and result.sum(rule => rule.weight()) == @weight()
  claim every pass: List<Rule> {
    if is_exact_cover(pass, @mapping) { result.size <= pass.size }
  } by {
    compactness.no_cover_is_shorter(@mapping, pass)
  }

  rules_of(@mapping)
}

// Returns the table as a text to save: its `rules()`, one to a line, and then `end`.
pub fn Table.to_text(self) -> Text {
  claim terminates
  claim result == printed_lines(@rules()) + "end\n"

  var text = ""
  for rule in @rules() { text.add("{rule}\n") }

  text.add("end\n")
  text
}

// Returns one table that does what this one does and then what `next` does.
pub fn Table.then(self, next: Table) -> Table {
  claim terminates
  claim every text: Text {
    result.output(spelling(text)) == next.output(@output(spelling(text)))
  } by {
    result.composes_texts([self, next], spelling(text))
  }

  @then_within(next, :unlimited) catch _ { panic("there's no limit") }
}

// Returns one table that does what the tables do when they run in order.
pub fn Table.compose(tables: [Table]) -> Table {
  claim terminates
  claim result.is_composed_of(tables)
  claim every text: Text {
    result.output(spelling(text)) == output_in_order(tables, spelling(text))
  } by {
    result.composes_texts(tables, spelling(text))
  }

  compose_within(tables, :unlimited) catch _ { panic("there's no limit") }
}

// Returns the characters that each become exactly `text`, as the fewest ranges, in order. That
// includes a character that's left as it is, and for "" it's the ones that are deleted.
pub fn Table.sources_of(self, text: Str) -> List<Range> {
  claim terminates
  claim are_tidy(result)
  claim every at in 0..char_count { any_covers(result, at) == (@image(at) == spelling(text)) }

  queries.sources_of(@mapping, ranks_of(text))
}

// Returns the characters that put `char` in the output, alone or as part of an expansion, as the
// fewest ranges, in order. If there are none, no output ever contains it.
pub fn Table.sources_containing(self, char: Char) -> List<Range> {
  claim terminates
  claim are_tidy(result)
  claim every at in 0..char_count { any_covers(result, at) == @image(at).has(rank(char)) }

  queries.sources_containing(@mapping, rank(char))
}

// Returns the characters that two tables give different results, as the fewest ranges, in order.
pub fn Table.differences(self, other: Table) -> List<Range> {
  claim terminates
  claim are_tidy(result)
  claim every at in 0..char_count { any_covers(result, at) == (@image(at) != other.image(at)) }

  queries.compare(@mapping, other.mapping, wants_alike: false)
}

// Two tables are `==` if they give the same output for every text.
Table is Equal {
  fn equals(self, other: Table) -> Bool {
    claim terminates
    claim result == every at in 0..char_count { @image(at) == other.image(at) }

    @differences(other).is_empty()
  }
}

// Says whether applying the table twice always gives the same text as applying it once. If it
// doesn't, this returns the first character that shows it.
pub fn Table.stability(self) -> Stability {
  claim terminates
  claim match result {
    :stable => every at in 0..char_count { settles(@mapping, at) }
    :unstable(char) => not settles(@mapping, rank(char))
      and every at in 0..rank(char) { settles(@mapping, at) }
  }

  if first_unsettled(@mapping) is some(at) { :unstable(char_at(at)) } else { :stable }
}

// What the character of a rank becomes.
pub spec fn Table.image(self, at: Int) -> [Int] { @mapping.image(at) }

// What a text becomes, with both spelled as the proofs see them.
pub spec fn Table.output(self, text: [Int]) -> [Int] { @mapping.text_image(text) }

// The total length of the listed replacements of two or more characters.
pub spec fn Table.weight(self) -> Int { @mapping.weight() }

// Says whether the table so far, after one of these, weighs more than `limit`.
pub spec fn outgrow(tables: [Table], limit: Int) -> Bool {
  any count in 1..=tables.size {
    every table: Table {
      if table.is_composed_of(tables[..count]) { table.weight() > limit }
    }
  }
}

// A table that settles every character settles every text.
pub proof fn Table.settles_texts(self, text: Str) {
  require every at in 0..char_count { settles(@mapping, at) }
  claim @output(@output(spelling(text))) == @output(spelling(text))

  @composes_texts([self, self], spelling(text))
}

// Tables that do the same are stored in the same way.
pub proof fn Table.has_one_form(self, other: Table) {
  require every at in 0..char_count { @image(at) == other.image(at) }
  claim @mapping.spans == other.mapping.spans

  compactness.same_images_give_same_spans(@mapping, other.mapping)
}
