// The package's promises, stated about the text that `apply` returns. This file is only here for
// its proofs, and users can't import it.

import ./charmap { Range, Rule, Table, output_in_order }
import ./core/printed
import ./core/ranks {
  char_count, rank, spelling, spelling_has_ranks, spelling_of_one, spelling_tells_texts_apart,
}
import ./core/reading { lines_of, pass_count, rules_in }
import ./core/round_trip { is_written }

pub fn the_identity_changes_nothing(text: Str) -> Bool {
  claim result

  output = Table.identity().apply(text)
  proof spelling_tells_texts_apart(output, text)
  output == text
}

// The promises about a pass, and about when it's refused, speak of its rules' fields. This ties
// those to what the user wrote, so that a range can't be widened or turned around on the way.
pub fn rules_are_as_declared(first: Char, last: Char, to: Char, text: Str) -> Bool {
  claim result

  range = Range { first, last }
  Rule.shift(first, last, to) == Rule { range, change: :shift(to) }
    and Rule.replace(first, last, text) == Rule { range, change: :replace(text) }
    and Rule.delete(first, last) == Rule { range, change: :delete }
}

pub fn other_characters_are_left_alone(pass: [Rule], char: Char) -> Bool {
  claim if succeeds { result }

  output = result_for(Table.new(pass), char)
  proof spelling_tells_texts_apart(output, "{char}")
  pass.any(rule => rule.range.has(char)) or output == "{char}"
}

pub fn deletions_are_obeyed(pass: [Rule], first: Char, last: Char, char: Char) -> Bool {
  require pass.has(Rule.delete(first, last)) and first <= char <= last
  claim if succeeds { result }

  output = result_for(Table.new(pass), char)
  proof spelling_tells_texts_apart(output, "")
  output == ""
}

pub fn replacements_are_obeyed(
  pass: [Rule],
  first: Char,
  last: Char,
  text: Str,
  char: Char,
) -> Bool {
  require pass.has(Rule.replace(first, last, text)) and first <= char <= last
  claim if succeeds { result }

  output = result_for(Table.new(pass), char)
  proof spelling_tells_texts_apart(output, text)
  output == text
}

pub fn shifts_are_obeyed(pass: [Rule], first: Char, last: Char, to: Char, char: Char) -> Bool {
  require pass.has(Rule.shift(first, last, to)) and first <= char <= last
  claim if succeeds { result }

  [shifted] = result_for(Table.new(pass), char).char_list() else return false
  rank(shifted) - rank(to) == rank(char) - rank(first)
}

// Whenever a pass is accepted, each of its rules does there what it would do alone.
pub fn no_rule_is_overruled(pass: [Rule], rule: Rule, char: Char) -> Bool {
  require pass.has(rule) and rule.range.has(char)
  claim succeeds and result

  table = Table.new(pass) catch _ { return true }
  together = result_for(table, char)
  alone = result_for(Table.new([rule]), char)
  proof spelling_tells_texts_apart(together, alone)
  together == alone
}

// If a pass is accepted, so is any other with the same rules, and it makes an equal table.
pub fn the_order_of_rules_changes_nothing(pass: [Rule], reordered: [Rule]) -> Bool {
  require pass.all(rule => reordered.has(rule)) and reordered.all(rule => pass.has(rule))
  claim succeeds and result

  table = Table.new(pass) catch _ { return true }
  Table.new(reordered) == table
}

pub fn listed_rules_make_the_same_table(table: Table) -> Bool {
  claim succeeds and result

  Table.new(table.rules()) == table
}

pub fn no_pass_is_shorter_than_the_listed_rules(pass: List<Rule>) -> Bool {
  claim if succeeds and every rule in pass { rule.changes_all() } { result }

  Table.new(pass).rules().size <= pass.size
}

pub fn equal_tables_list_the_same_rules(a: Table, b: Table) -> Bool {
  claim result

  if a != b { return true }
  proof a.has_one_form(b)
  a.rules() == b.rules()
}

pub fn composing_changes_no_output(tables: [Table], text: Str) -> Bool {
  claim result

  var in_order: Text = text
  for done, table in tables {
    invariant spelling(in_order) == output_in_order(tables[..done], spelling(text))

    in_order = table.apply(in_order)
  }

  at_once = Table.compose(tables).apply(text)
  proof spelling_tells_texts_apart(at_once, in_order)
  at_once == in_order
}

pub fn then_runs_one_after_the_other(first: Table, second: Table, text: Str) -> Bool {
  claim result

  at_once = first.then(second).apply(text)
  in_order = second.apply(first.apply(text))
  proof spelling_tells_texts_apart(at_once, in_order)
  at_once == in_order
}

pub fn differences_are_exact(a: Table, b: Table, char: Char) -> Bool {
  claim result

  is_listed = a.differences(b).any(range => range.has(char))
  left = result_for(a, char)
  right = result_for(b, char)
  proof spelling_tells_texts_apart(left, right)
  is_listed == (left != right)
}

pub fn equal_tables_give_the_same_text(a: Table, b: Table, text: Str) -> Bool {
  claim result

  left = a.apply(text)
  right = b.apply(text)
  prove if a == b { a.output(spelling(text)) == b.output(spelling(text)) } by {
    same_images_give_same_text(a, b, text)
  }

  proof spelling_tells_texts_apart(left, right)
  a != b or left == right
}

pub fn unequal_tables_have_a_difference(a: Table, b: Table) -> Bool {
  claim result

  a == b or a.differences(b).size > 0
}

pub fn a_stable_table_changes_nothing_again(table: Table, text: Str) -> Bool {
  claim result

  if table.stability() is not :stable { return true }
  once = table.apply(text)
  twice = table.apply(once)
  proof table.settles_texts(text)
  proof spelling_tells_texts_apart(once, twice)
  once == twice
}

pub fn an_unstable_table_is_shown_to_be(table: Table) -> Bool {
  claim result

  :unstable(char) = table.stability() else return true
  once = result_for(table, char)
  table.apply(once) != once
}

pub fn sources_are_exact(table: Table, text: Str, char: Char) -> Bool {
  claim result

  is_listed = table.sources_of(text).any(range => range.has(char))
  output = result_for(table, char)
  proof spelling_tells_texts_apart(output, text)
  is_listed == (output == text)
}

pub fn containing_sources_are_exact(table: Table, wanted: Char, char: Char) -> Bool {
  claim result

  is_listed = table.sources_containing(wanted).any(range => range.has(char))
  is_listed == result_for(table, char).char_list().has(wanted)
}

pub fn a_character_without_sources_never_comes_out(table: Table, banned: Char, text: Str) -> Bool {
  claim result

  if table.sources_containing(banned).size > 0 { return true }
  proof spelling_has_ranks(text)
  not table.apply(text).char_list().has(banned)
}

pub fn a_written_table_reads_back(table: Table) -> Bool {
  claim succeeds and result

  reads_as(table.to_text(), table)
}

// Losing the last LF changes nothing, and a text that lost any more is refused.
pub fn a_text_that_was_cut_short_is_no_other_table(table: Table, cut: Str) -> Bool {
  claim succeeds and result

  whole = table.to_text()
  if not whole.starts_with(cut) { return true }
  if cut.size >= whole.size - 1 { return reads_as(cut, table) }

  proof round_trip.a_cut_text_has_no_end(cut, table.rules())
  _ = Table.parse(cut) catch _ { return true }
  false
}

pub fn a_written_table_is_printable_ascii_and_lfs(table: Table) -> Bool {
  claim result

  proof printed.lines_are_printable(table.rules())
  table.to_text().bytes.all(byte => byte is ' '..='~' | '\n')
}

pub fn equal_tables_are_written_identically(a: Table, b: Table) -> Bool {
  claim result

  if a != b { return true }
  proof a.has_one_form(b)
  a.to_text() == b.to_text()
}

pub fn a_cr_without_an_lf_is_never_accepted(text: Str, at: Size) -> Bool {
  require text.get(at) is some('\r') and text.get(at + 1) is not some('\n')
  claim result

  proof reading.a_lone_cr_stays_in_its_line(text, at)
  is_refused(text)
}

// Apart from CR and LF, these are all the characters at which Unicode says that a line must break.
pub fn no_other_line_break_is_ever_accepted(text: Str, line_break: Str, at: Size) -> Bool {
  require line_break is "\u{b}" | "\u{c}" | "\u{85}" | "\u{2028}" | "\u{2029}"
  require text.bytes.slice(at, at + line_break.size) == some(line_break.bytes)
  claim result

  proof reading.a_part_stays_in_its_line(text, line_break, at)
  is_refused(text)
}

// Each pass of an accepted text would be accepted in code too, and make an equal table.
pub fn a_text_does_what_its_passes_do_in_code(text: Str, index: Size, pass: [Rule]) -> Bool {
  proved require index < pass_count(lines_of(text)) and pass == rules_in(lines_of(text), index)
  claim succeeds and result

  tables = Table.parse_passes(text) catch _ { return true }
  proof reading.passes_hold_only_their_lines(lines_of(text), index)
  table = tables.get(index) else return false
  Table.new(pass) == table
}

// If a text is accepted, the rule on each of its lines does in its pass what it would do alone.
pub fn no_line_is_skipped(text: Str, at: Size, char: Char) -> Bool {
  claim succeeds and result

  tables = Table.parse_passes(text) catch _ { return true }
  lines = lines_of(text)
  some(:rule(rule)) = lines.get(at) else return true
  if not rule.range.has(char) { return true }
  proof reading.every_rule_is_in_its_pass(lines, at, rule)
  table = tables.get(lines[..at].count(line => line is :then)) else return false
  together = result_for(table, char)
  alone = result_for(Table.new([rule]), char)
  proof spelling_tells_texts_apart(together, alone)
  together == alone
}

fn is_refused(text: Str) -> Bool {
  _ = Table.parse_passes(text) catch _ {
    _ = Table.parse(text) catch _ { return true }
  }

  false
}

fn reads_as(text: Str, table: Table) -> Bool {
  proved require is_written(text, table.rules())
  claim succeeds and result

  lines = lines_of(text)
  rules = table.rules()
  proof round_trip.written_text_has_a_line_for_each_rule(text, rules)
  proof round_trip.a_listing_is_one_pass(lines, rules)
  [only] = Table.parse_passes(text) else return false
  prove every at in 0..char_count { only.image(at) == table.image(at) } by {
    cases rules.any(rule => rule.range.covers(at))
  }

  if only != table { return false }
  proof printed.lines_outweigh_their_rules(rules)
  proof only.has_one_form(table)
  prove only.is_composed_of([only]) and only.weight() <= text.size
  Table.parse(text) == table
}

fn result_for(table: Table, char: Char) -> Text {
  claim spelling(result) == table.image(rank(char))

  proof spelling_of_one(char)
  table.apply("{char}")
}

proof fn same_images_give_same_text(a: Table, b: Table, text: Str) {
  require every at in 0..char_count { a.image(at) == b.image(at) }
  claim a.output(spelling(text)) == b.output(spelling(text))

  flat_map_same(spelling(text), at => a.image(at), spelling(text), at => b.image(at))
}
