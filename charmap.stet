// Translates, deletes and expands characters by tables of ranges. Tables can be composed into one,
// compared, and checked for stability, all without visiting each character of a range.

pub module

must not panic

import ./core/applying { Shortcuts }
import ./core/budgets { Budget, OverBudget }
import ./core/compactness { is_exact_cover }
import ./core/composing { is_composition, work_to_copy }
import ./core/mappings { Mapping }
import ./core/printed { printed_lines }
import ./core/queries
import ./core/ranges { any_covers, are_tidy }
import ./core/ranks { char_at, char_count, rank, ranks_of, spelling }
import ./core/reading { is_well_formed, lines_of, mappings_of, pass_count, rules_in }
import ./core/rules { are_in_order, follows, mapping_of, rules_of }
import ./core/settling { first_unsettled, settles }

pub type Range = ranges.Range
pub type Change = rules.Change
pub type Rule = rules.Rule
pub type Conflict = rules.Conflict
pub type Problem = rules.Problem
pub type TextProblem = reading.TextProblem

// An unstable table comes with a character whose output changes when the table is applied again.
pub type Stability = stable | unstable(Char)

// Says what text each character becomes.
pub type Table { mapping: Mapping, shortcuts: Shortcuts }
  claim @shortcuts.agree_with(@mapping)

fn Table.of(take mapping: Mapping) -> Table { Table { shortcuts: Shortcuts.of(mapping), mapping } }

// Makes the table of one pass. Its rules apply all at once, so their order doesn't matter, and one
// rule's output is never another's input. A character that no rule covers is left as it is.
pub fn Table.new(pass: [Rule]) -> Table fails Problem {
  claim terminates
  claim if succeeds { follows(result.mapping, pass) }
  claim if succeeds {
    every rule in pass { rule.is_valid() }
  }

  claim if fails Problem(problem) { problem.is_in(pass) and problem.comes_first(pass) }

  Table.of(mapping_of(pass))
}

// Reads a text as the list of its passes. README.md describes the text.
pub fn Table.parse_passes(text: Str) -> List<Table> fails TextProblem {
  claim terminates
  claim if succeeds {
    is_well_formed(lines_of(text)) and result.size == pass_count(lines_of(text))
  }

  claim if succeeds {
    every pass, table in result { follows(table.mapping, rules_in(lines_of(text), pass)) }
  }

  claim if fails TextProblem(problem) {
    reading.is_real(problem, lines_of(text)) and reading.comes_first(problem, lines_of(text))
  }

  var tables = List<Table>()
  for mapping in take mappings_of(lines_of(text)) { tables.push(Table.of(mapping)) }

  tables
}

// The weight that any text may compose to. A longer text may reach its own length in bytes, so that
// every written table reads back.
const least_allowance = 10_000_000

// Reads a text as the one table that its passes compose to, unless that's too large.
pub fn Table.parse(text: Str) -> Table fails TextProblem {
  claim terminates
  claim if succeeds { result.weight() <= max(10_000_000, text.size) }
  claim if Table.parse_passes(text) returns tables {
    if succeeds {
      result.is_composed_of(tables) and every input: Text {
        result.output(spelling(input)) == output_in_order(tables, spelling(input))
      }
    } else {
      fails :too_large and outgrow(tables, max(10_000_000, text.size))
    }
  }

  claim if Table.parse_passes(text) fails problem { fails problem }

  passes = Table.parse_passes(text)
  compose_within(passes, :left(max(least_allowance, text.size))) catch _ { fail :too_large }
}

// The table that changes nothing.
pub fn Table.identity() -> Table {
  claim terminates

  Table.of(Mapping.identity())
}

pub fn Table.apply(self, text: Str) -> Text {
  claim terminates
  claim spelling(result) == @output(spelling(text))

  applying.apply(@mapping, @shortcuts, text)
}

// Returns a pass that makes this table: the fewest rules that cover just the characters that
// change, in the order of their ranges.
pub fn Table.rules(self) -> List<Rule> {
  claim terminates
  claim follows(@mapping, result)
  claim every rule in result {
    rule.is_valid() and rule.changes_all() and rule.is_standard()
  }

  claim are_in_order(result) and result.sum(rule => rule.weight()) == @weight()
  claim every pass: List<Rule> {
    if is_exact_cover(pass, @mapping) { result.size <= pass.size }
  } by {
    compactness.no_cover_is_shorter(@mapping, pass)
  }

  rules_of(@mapping)
}

// Returns the table as a text to save: its `rules()`, one to a line, and then `end`.
pub fn Table.to_text(self) -> Text {
  claim terminates
  claim result == printed_lines(@rules()) + "end\n"

  var text = ""
  for rule in @rules() { text.add("{rule}\n") }

  text.add("end\n")
  text
}

// Returns one table that does what this one does and then what `next` does.
pub fn Table.then(self, next: Table) -> Table {
  claim terminates
  claim every text: Text {
    result.output(spelling(text)) == next.output(@output(spelling(text)))
  } by {
    composing.composes_texts(result.mapping, @mapping, next.mapping, spelling(text))
  }

  var work = Budget.unlimited
  @then_within(next, :unlimited, edit work) catch _ { panic("there's no limit") }
}

fn Table.then_within(self, next: Table, max_weight: Budget, edit work: Budget) -> Table
    fails OverBudget {
  proved require max_weight.covers(1)
  claim if succeeds {
    is_composition(result.mapping, @mapping, next.mapping) and max_weight.allows(result.weight())
  }

  claim if max_weight is :unlimited and old work is :unlimited { succeeds }
  claim if fails and old work is :unlimited {
    every whole: Mapping {
      if is_composition(whole, @mapping, next.mapping) { not max_weight.allows(whole.weight()) }
    }
  }

  Table.of(composing.compose(@mapping, next.mapping, max_weight, edit work))
}

// Returns one table that does what the tables do when they run in order.
pub fn Table.compose(tables: [Table]) -> Table {
  claim terminates
  claim result.is_composed_of(tables)
  claim every text: Text {
    result.output(spelling(text)) == output_in_order(tables, spelling(text))
  }

  compose_within(tables, :unlimited) catch _ { panic("there's no limit") }
}

// Each `then` goes through the whole of the table so far, so one for each table would take the
// square of their number. They're added in batches instead. But a batch can cost far more than its
// tables would in turn, as when they expand a character that's already gone. So it only gets a few
// times the work that adding one table would take, and is halved if it goes over either budget.
fn compose_within(tables: [Table], max_weight: Budget) -> Table fails OverBudget {
  proved require max_weight.covers(1)
  claim if succeeds {
    result.is_composed_of(tables) and max_weight.allows(result.weight())
  }

  claim if succeeds {
    every text: Text {
      result.output(spelling(text)) == output_in_order(tables, spelling(text))
    }
  }

  claim if fails { max_weight is :left(limit) and outgrow(tables, limit) }

  var composed = Table.identity(), done: Size = 0, batch_size: Size = 1
  while done < tables.size {
    decreases (tables.size - done, batch_size)
    invariant done <= tables.size and batch_size >= 1
    invariant composed.is_composed_of(tables[..done]) and max_weight.allows(composed.weight())

    batch = tables[done..].first_items(batch_size)
    if batch is [only] {
      var work = Budget.unlimited
      composed = composed.then_within(only, max_weight, edit work)
      batch_size = 2
    } else {
      granted = Size(min(batch_work_ratio * work_to_copy(composed.mapping), Size.max_items()))
      var to_join = Budget.left(granted), to_add = Budget.left(granted)
      composed = composed.then_batch(batch, max_weight, edit to_join, edit to_add) catch _ {
        batch_size = batch.size / 2
        continue
      }

      if to_join.covers(granted / 2) { batch_size = 2 * batch.size }
    }

    prove every at in 0..char_count {
      composed.image(at) == output_in_order(tables[..done + batch.size], [at])
    } by {
      parts_run_in_order(tables[..done + batch.size], done, [at])
    }

    done += batch.size
  }

  prove every text: Text {
    composed.output(spelling(text)) == output_in_order(tables, spelling(text))
  } by {
    composed.composes_texts(tables, spelling(text))
  }

  composed
}

// A lower ratio makes ordinary lists slower, and a higher one wastes more on a batch that fails.
const batch_work_ratio = 3

// Joins the batch's neighbors, in rounds that each halve it, and adds the one table that's left.
fn Table.then_batch(
  self,
  batch: [Table],
  max_weight: Budget,
  edit to_join: Budget,
  edit to_add: Budget,
) -> Table fails OverBudget {
  proved require batch.size > 0 and max_weight.covers(1)
  claim if succeeds { max_weight.allows(result.weight()) }
  claim if succeeds {
    every at in 0..char_count { result.image(at) == output_in_order(batch, @image(at)) }
  }

  var groups = joined_in_pairs(batch, max_weight, edit to_join)
  while groups.size > 1 {
    invariant groups.size > 0 and do_the_same(groups, batch)

    groups = joined_in_pairs(groups, max_weight, edit to_join)
  }

  prove every at in 0..char_count {
    groups[0].output(@image(at)) == output_in_order(batch, @image(at))
  } by {
    groups[0].composes_texts(batch, @image(at))
  }

  @then_within(groups[0], max_weight, edit to_add)
}

fn joined_in_pairs(tables: [Table], max_weight: Budget, edit work: Budget) -> List<Table>
    fails OverBudget {
  proved require max_weight.covers(1)
  claim if succeeds {
    result.size == tables.size.ceil_div(2) and do_the_same(result, tables)
  }

  var pairs = List<Table>(), done: Size = 0
  while done < tables.size {
    invariant done == min(2 * pairs.size, tables.size) and pairs.size == done.ceil_div(2)
    invariant do_the_same(pairs, tables[..done])

    // A plain copy of the odd one out wouldn't be paid for.
    end = min(done + 2, tables.size)
    pair = if tables.get(done + 1) is some(next) {
      tables[done].then_within(next, max_weight, edit work)
    } else {
      Table.identity().then_within(tables[done], max_weight, edit work)
    }

    prove every at in 0..char_count {
      pair.image(at) == output_in_order(tables[done..end], [at])
    } by {
      unfold output_in_order(tables[done..end], [at]) 3
    }

    proof pair_does_the_same(pairs, pair, tables[..end], done)
    pairs.push(pair)
    done = end
  }

  pairs
}

// Returns the characters that each become exactly `text`, as the fewest ranges, in order. That
// includes a character that's left as it is, and for "" it's the ones that are deleted.
pub fn Table.sources_of(self, text: Str) -> List<Range> {
  claim terminates
  claim are_tidy(result)
  claim every at in 0..char_count { any_covers(result, at) == (@image(at) == spelling(text)) }

  queries.sources_of(@mapping, ranks_of(text))
}

// Returns the characters that put `char` in the output, alone or as part of an expansion, as the
// fewest ranges, in order. If there are none, no output ever contains it.
pub fn Table.sources_containing(self, char: Char) -> List<Range> {
  claim terminates
  claim are_tidy(result)
  claim every at in 0..char_count { any_covers(result, at) == @image(at).has(rank(char)) }

  queries.sources_containing(@mapping, rank(char))
}

// Returns the characters that two tables give different results, as the fewest ranges, in order.
pub fn Table.differences(self, other: Table) -> List<Range> {
  claim terminates
  claim are_tidy(result)
  claim every at in 0..char_count { any_covers(result, at) == (@image(at) != other.image(at)) }

  queries.compare(@mapping, other.mapping, wants_alike: false)
}

// Two tables are `==` if they give the same output for every text.
Table is Equal {
  fn equals(self, other: Table) -> Bool {
    claim terminates
    claim result == every at in 0..char_count { @image(at) == other.image(at) }

    @differences(other).is_empty()
  }
}

// Says whether applying the table twice always gives the same text as applying it once. If it
// doesn't, this returns the first character that shows it.
pub fn Table.stability(self) -> Stability {
  claim terminates
  claim match result {
    :stable => every at in 0..char_count { settles(@mapping, at) }
    :unstable(char) => not settles(@mapping, rank(char))
      and every at in 0..rank(char) { settles(@mapping, at) }
  }

  if first_unsettled(@mapping) is some(at) { :unstable(char_at(at)) } else { :stable }
}

// What the character of a rank becomes.
pub spec fn Table.image(self, at: Int) -> [Int] { @mapping.image(at) }

// What a text becomes, with both spelled as the proofs see them.
pub spec fn Table.output(self, text: [Int]) -> [Int] { @mapping.text_image(text) }

pub spec fn output_in_order(tables: [Table], text: [Int]) -> [Int] {
  last = tables.last() else return text
  last.output(output_in_order(tables[..tables.size - 1], text))
}

pub spec fn Table.is_composed_of(self, tables: [Table]) -> Bool {
  every at in 0..char_count { @image(at) == output_in_order(tables, [at]) }
}

// The total length of the listed replacements of two or more characters.
pub spec fn Table.weight(self) -> Int { @mapping.weight() }

// Says whether the table so far, after one of these, weighs more than `limit`.
pub spec fn outgrow(tables: [Table], limit: Int) -> Bool {
  any count in 1..=tables.size {
    every table: Table {
      if table.is_composed_of(tables[..count]) { table.weight() > limit }
    }
  }
}

spec fn do_the_same(a: [Table], b: [Table]) -> Bool {
  every at in 0..char_count { output_in_order(a, [at]) == output_in_order(b, [at]) }
}

proof fn pair_does_the_same(pairs: [Table], pair: Table, tables: [Table], done: Int) {
  require 0 <= done <= tables.size and do_the_same(pairs, tables[..done])
  require pair.is_composed_of(tables[done..])
  claim do_the_same(pairs + [pair], tables)

  prove every at in 0..char_count {
    output_in_order(pairs + [pair], [at]) == output_in_order(tables, [at])
  } by {
    parts_run_in_order(tables, done, [at])
    pair.composes_texts(tables[done..], output_in_order(pairs, [at]))
  }
}

// What holds for each character holds for a whole text.
proof fn Table.composes_texts(self, tables: [Table], text: [Int]) {
  require @is_composed_of(tables)
  claim @output(text) == output_in_order(tables, text)

  if text.last() is some(last) {
    @composes_texts(tables, text[..text.size - 1])
    outputs_are_joined(tables, text[..text.size - 1], [last])
    other_numbers_are_left_alone(tables, last)
  } else {
    outputs_are_joined(tables, [], [])
  }
}

proof fn other_numbers_are_left_alone(tables: [Table], at: Int) {
  claim 0 <= at < char_count or output_in_order(tables, [at]) == [at]

  if tables.size > 0 { other_numbers_are_left_alone(tables[..tables.size - 1], at) }
}

proof fn outputs_are_joined(tables: [Table], a: [Int], b: [Int]) {
  claim output_in_order(tables, a + b) == output_in_order(tables, a) + output_in_order(tables, b)

  if tables.size > 0 { outputs_are_joined(tables[..tables.size - 1], a, b) }
}

proof fn parts_run_in_order(tables: [Table], at: Int, text: [Int]) {
  require 0 <= at <= tables.size
  claim output_in_order(tables, text)
    == output_in_order(tables[at..], output_in_order(tables[..at], text))

  if at < tables.size { parts_run_in_order(tables[..tables.size - 1], at, text) }
}

// A table that settles every character settles every text.
pub proof fn Table.settles_texts(self, text: Str) {
  require every at in 0..char_count { settles(@mapping, at) }
  claim @output(@output(spelling(text))) == @output(spelling(text))

  composing.composes_texts(@mapping, @mapping, @mapping, spelling(text))
}

// Tables that do the same are stored in the same way.
pub proof fn Table.has_one_form(self, other: Table) {
  require every at in 0..char_count { @image(at) == other.image(at) }
  claim @mapping.spans == other.mapping.spans

  compactness.same_images_give_same_spans(@mapping, other.mapping)
}
