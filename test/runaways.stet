// Runs inputs that could make composing run away, each under a limit on its time and memory.

import charmap { Rule, Table }
import tasks { Limits }
import ./inputs { chain, folds, scattered, tables_of, text_of }

const composing_limits = Limits { cpu: :total(2s), memory: 300_000_000 }

fn expect_within<E: Copy>(limits: Limits, label: Str, is_right: concurrent fn() -> Bool fails E) {
  start = Clock.monotonic()
  if not tasks.isolated(limits: limits, is_right) { panic("{label} gave a wrong answer") }
  Console.print("{(Clock.monotonic() - start).ms().text().pad_start(6)} ms  {label}")
}

fn expect_composed(label: Str, passes: [List<Rule>], rules: [Rule]) {
  tables = tables_of(passes)
  text = text_of(passes)
  expect_within(composing_limits, "compose {label}", () => Table.compose(tables).rules() == rules)
  expect_within(composing_limits, "read {label}", () => Table.parse(text).rules() == rules)
}

fn try_long_lists() {
  deletions = scattered(0x1_0000, 32_000).map(char => Rule.delete(char, char))
  expect_composed("32,000 deletions", deletions.map(rule => [rule]), deletions)

  only_ascii: List<Rule> = [Rule.delete('\u{80}', '\u{10ffff}')]
  for times in [100, 1_684] {
    passes = [copy only_ascii] + List.filled(times, folds(19)).join([])
    expect_composed("19 folds of a deleted range, {times} times", passes, only_ascii)
  }

  no_links: List<Rule> = [Rule.delete('\u{20000}', '\u{31170}')]
  expect_composed("a chain in a deleted range", [no_links] + chain(64_000), no_links)
}

fn main() { try_long_lists() }
