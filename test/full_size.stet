// Runs the package on long texts, the largest tables and costly lists of passes, and times it.

import charmap { Range, Rule, Table }
import random
import ./inputs { chars_from, copies, every_character, folds, tables_of }
import ./timing { print_time, timed }

fn reported<T, E>(label: Str, work: fn() -> T fails E) -> T fails E {
  (answer, time) = timed(1, work)
  print_time(label, time)
  answer
}

fn time_texts() {
  cleanup = Table.compose([
    Table.new([Rule.shift('！', '～', '!'), Rule.replace('ß', 'ß', "ss")]),
    Table.new([Rule.shift('٠', '٩', '0'), Rule.shift('०', '९', '0')]),
    Table.new([Rule.delete('\0', '\u{1f}'), Rule.shift('A', 'Z', 'a')]),
  ])

  for (name, line, cleaned) in [
    (
      "English",
      "The Quick Brown Fox jumps over the lazy dog, 42 times.\n",
      "the quick brown fox jumps over the lazy dog, 42 times.",
    ),
    (
      "mixed text",
      "Ｇroße Straße ٤٢, 東京都千代田区１丁目, Привет, мир\n",
      "grosse strasse 42, 東京都千代田区1丁目, Привет, мир",
    ),
  ] {
    count = 100_000_000 / line.size
    text = line.repeat(count)
    output = reported("apply to 100 MB of {name}", () => cleanup.apply(text))
    if output != cleaned.repeat(count) { panic("wrong output for {name}") }
  }
}

// Reversing all the characters takes a rule for each, since no two can be merged.
fn time_largest_tables() {
  chars = chars_from(0, 0x10_ffff)
  text = every_character()

  var pass = List<Rule>()
  for at, char in chars.reversed() { pass.push(Rule.shift(char, char, chars[at])) }

  mirror = reported("declare {pass.size.with_commas()} rules", () => Table.new(pass))
  all = Range { first: '\0', last: '\u{10ffff}' }

  // The 97 characters before "a" mirror the 97 that come after this one.
  source = Range { first: '\u{10ff9e}', last: '\u{10ff9e}' }
  answers = [
    reported("list them", () => mirror.rules()) == pass.reversed(),
    reported("apply them to every character", () => mirror.apply(text)).char_list()
      == chars.reversed(),
    reported("compose them with themselves", () => mirror.then(mirror)) == Table.identity(),
    reported("find differences", () => mirror.differences(Table.identity())) == [all],
    reported("check stability", () => mirror.stability()) == :unstable('\0'),
    reported("find sources", () => mirror.sources_of("a")) == [source],
    reported("find containing sources", () => mirror.sources_containing('a')) == [source],
  ]

  if answers.has(false) { panic("wrong answers: {answers}") }
  time_round_trip("them", mirror, 1_112_065, "shift U+0000 to U+10FFFF")
}

fn time_round_trip(name: Str, table: Table, line_count: Int, first_line: Str) {
  text = reported("write {name}", () => table.to_text())
  lines = text.lines()
  if lines.size != line_count or lines[0] != first_line { panic("wrong text for {name}") }

  passes = reported("read {name} as passes", () => Table.parse_passes(text))
  read_back = reported("read {name} as a table", () => Table.parse(text))
  if passes != [table] or read_back != table { panic("{name} didn't read back") }
}

fn time_longest_lines() {
  million = "b".repeat(1_000_000)
  codes = "U+0062 ".repeat(999_999)
  table = Table.new([Rule.replace('a', 'a', million)])
  quoted = "replace U+0061 with \"{million}\""
  time_round_trip("a replacement by a million characters", table, 2, quoted)

  coded = "replace U+0061 with [{codes}U+0062]\nend\n"
  if reported("read it in brackets", () => Table.parse(coded)) != table { panic("wrong table") }

  accented = Table.new([Rule.replace('a', 'a', "b".repeat(999_999) + "é")])
  time_round_trip("one that ends in an accent", accented, 2, "replace U+0061 with [{codes}U+00E9]")
}

fn time_shuffle() {
  chars = chars_from(0, 0x10_ffff)
  var targets = copy chars, rng = random.new(1)
  rng.shuffle(edit targets)
  shuffle = Table.new(List.filled_by(chars.size, n => Rule.shift(chars[n], chars[n], targets[n])))
  twice = reported("compose a random shuffle with itself", () => shuffle.then(shuffle))
  if twice.apply("abc") != shuffle.apply(shuffle.apply("abc")) { panic("wrong table") }
}

fn time_list(name: Str, passes: [List<Rule>], rule_count: Int) {
  tables = tables_of(passes)
  table = reported("compose {name}", () => Table.compose(tables))
  if table.rules().size != rule_count { panic("wrong table for {name}") }
}

fn time_costly_lists() {
  entities = chars_from(0x80, 0xffff).map(char => Rule.replace(char, char, "&#{Int(char)};"))
  expansion: List<Rule> = [
    Rule.replace('a', 'a', "ab"),
    Rule.replace('b', 'b', "cd"),
    Rule.delete('c', 'd'),
  ]
  expansions = List.filled(2_000, expansion)
  time_list("2,000 expansions", expansions, 2)
  time_list("them after a table of entities", [entities] + expansions, 63_362)

  to_a = chars_from(0x2_0000, 0x2_0000 + 99_999).map(char => {
    Rule.shift(char, char, if Int(char) % 2 == 0 { 'a' } else { 'c' })
  })

  time_list("100,000 rules that merge", [to_a, [Rule.replace('a', 'c', "x".repeat(100_000))]], 2)

  time_list("5,000 that don't", copies(5_000), 5_001)

  time_list("19 folds", folds(19), 524_287)
  time_list("them 20 times over", List.filled(20, folds(19)).join([]), 524_287)
}

fn main() {
  time_texts()
  time_largest_tables()
  time_longest_lines()
  time_shuffle()
  time_costly_lists()
}
