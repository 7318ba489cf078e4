// Runs inputs that could make composing run away, each under a limit on its time and memory.

import charmap { Rule, Table }
import tasks { Limits }
import ./inputs { chain, copies, folds, scattered, tables_of, text_of }
import ./timing { print_time, time_check }

const composing_limits = Limits { cpu: :total(2s), memory: 300_000_000 }
const reading_limits = Limits { cpu: :total(10s), memory: 1_000_000_000 }

fn expect_under<E: Copy>(limits: Limits, label: Str, is_right: concurrent fn() -> Bool fails E) {
  print_time(label, time_check(1, label, () => tasks.isolated(limits: limits, is_right)))
}

fn expect_composed(label: Str, passes: [List<Rule>], rules: [Rule]) {
  tables = tables_of(passes)
  text = text_of(passes)
  expect_under(composing_limits, "compose {label}", () => Table.compose(tables).rules() == rules)
  expect_under(composing_limits, "read {label}", () => Table.parse(text).rules() == rules)
}

fn try_long_lists() {
  deletions = scattered(0x1_0000, 32_000).map(char => Rule.delete(char, char))
  expect_composed("32,000 deletions", deletions.map(rule => [rule]), deletions)

  only_ascii: List<Rule> = [Rule.delete('\u{80}', '\u{10ffff}')]
  for times in [100, 1_684] {
    passes = [copy only_ascii] + List.filled(times, folds(19)).join([])
    expect_composed("19 folds of a deleted range, {times} times", passes, only_ascii)
  }

  no_links: List<Rule> = [Rule.delete('\u{20000}', '\u{31170}')]
  expect_composed("a chain in a deleted range", [no_links] + chain(64_000), no_links)
}

fn is_too_large(text: Str) -> Bool {
  _ = Table.parse(text) catch problem { return problem is :too_large }
  false
}

fn try_doublings() {
  doublings: List<List<Rule>> = List.filled(40, [Rule.replace('a', 'a', "aa")])
  text = text_of(doublings)
  expect_under(reading_limits, "refuse 40 doublings", () => is_too_large(text))
  expect_under(reading_limits, "list them", () => Table.parse_passes(text).size == 40)
  expect_under(reading_limits, "miss their end", () => {
    _ = Table.parse(text.trim_suffix("end\n")) catch problem { return problem is :missing_end }
    false
  })

  deletion: List<Rule> = [Rule.delete('a', 'a')]
  expect_composed("them after a deletion", [deletion] + doublings, deletion)

  deleted_last = text_of(doublings + [deletion])
  expect_under(reading_limits, "read or refuse them before a deletion", () => {
    is_too_large(deleted_last) or Table.parse(deleted_last).rules() == deletion
  })
}

fn try_copies() {
  expect_under(reading_limits, "refuse 20,000 copies", () => is_too_large(text_of(copies(20_000))))
  expect_under(reading_limits, "read 1,000 copies", () => {
    Table.parse(text_of(copies(1_000))).rules().size == 1_001
  })
}

// The heaviest tables have to fit in the limits too. tests/allowance.tests has more on the edge.
fn try_the_allowance() {
  tenfold = List.filled(7, `replace 'a' with "aaaaaaaaaa"`).join("\nthen\n")
  expect_under(reading_limits, "read exactly the allowance", () => {
    Table.parse("{tenfold}\nend").apply("a") == "a".repeat(10_000_000)
  })

  expect_under(reading_limits, "refuse two characters more", () => {
    is_too_large("{tenfold}\nreplace 'b' with \"cc\"\nend")
  })

  expect_under(reading_limits, "refuse one replacement of 1,000 times as much", () => {
    is_too_large("{tenfold}\nthen\nreplace 'a' with \"{"a".repeat(1_000)}\"\nend")
  })

  expect_under(reading_limits, "read back a heavier table", () => {
    table = Table.new([Rule.replace('a', 'a', "b".repeat(10_000_001))])
    Table.parse(table.to_text()) == table
  })
}

fn main() {
  try_long_lists()
  try_doublings()
  try_copies()
  try_the_allowance()
}
