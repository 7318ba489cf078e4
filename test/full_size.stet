// Runs the package on long texts and on a table with a rule for every character, and times it.

import charmap { Range, Rule, Table }

fn timed<T, E>(label: Str, work: fn() -> T fails E) -> T fails E {
  start = Clock.monotonic()
  value = work()
  Console.print("{(Clock.monotonic() - start).ms().text().pad_start(6)} ms  {label}")
  value
}

fn time_texts() {
  cleanup = Table.compose([
    Table.new([Rule.shift('！', '～', '!'), Rule.replace('ß', 'ß', "ss")]),
    Table.new([Rule.shift('٠', '٩', '0'), Rule.shift('०', '९', '0')]),
    Table.new([Rule.delete('\0', '\u{1f}'), Rule.shift('A', 'Z', 'a')]),
  ])

  for (name, line, cleaned) in [
    (
      "English",
      "The Quick Brown Fox jumps over the lazy dog, 42 times.\n",
      "the quick brown fox jumps over the lazy dog, 42 times.",
    ),
    (
      "mixed text",
      "Ｇroße Straße ٤٢, 東京都千代田区１丁目, Привет, мир\n",
      "grosse strasse 42, 東京都千代田区1丁目, Привет, мир",
    ),
  ] {
    count = 100_000_000 / line.size
    text = line.repeat(count)
    output = timed("apply to 100 MB of {name}", () => cleanup.apply(text))
    if output != cleaned.repeat(count) { panic("wrong output for {name}") }
  }
}

// Reversing all the characters takes a rule for each, since no two can be merged.
fn time_largest_tables() {
  var chars = List<Char>(), text = ""
  for code in 0..=0x10_ffff {
    if Char.of(u32(code)) is some(char) { chars.push(char) }
  }

  for char in chars { text.push_char(char) }

  var pass = List<Rule>()
  for at, char in chars.reversed() { pass.push(Rule.shift(char, char, chars[at])) }

  mirror = timed("declare {pass.size.with_commas()} rules", () => Table.new(pass))
  all = Range { first: '\0', last: '\u{10ffff}' }

  // The 97 characters before "a" mirror the 97 that come after this one.
  source = Range { first: '\u{10ff9e}', last: '\u{10ff9e}' }
  answers = [
    timed("list them", () => mirror.rules()) == pass.reversed(),
    timed("apply them to every character", () => mirror.apply(text)).char_list()
      == chars.reversed(),
    timed("compose them with themselves", () => mirror.then(mirror)) == Table.identity(),
    timed("find differences", () => mirror.differences(Table.identity())) == [all],
    timed("check stability", () => mirror.stability()) == :unstable('\0'),
    timed("find sources", () => mirror.sources_of("a")) == [source],
    timed("find containing sources", () => mirror.sources_containing('a')) == [source],
  ]

  if answers.has(false) { panic("wrong answers: {answers}") }
  time_round_trip("them", mirror, 1_112_065, "shift U+0000 to U+10FFFF")
}

fn time_round_trip(name: Str, table: Table, line_count: Int, first_line: Str) {
  text = timed("write {name}", () => table.to_text())
  lines = text.lines()
  if lines.size != line_count or lines[0] != first_line { panic("wrong text for {name}") }

  passes = timed("read {name} as passes", () => Table.parse_passes(text))
  read_back = timed("read {name} as a table", () => Table.parse(text))
  if passes != [table] or read_back != table { panic("{name} didn't read back") }
}

fn time_longest_lines() {
  million = "b".repeat(1_000_000)
  codes = "U+0062 ".repeat(999_999)
  table = Table.new([Rule.replace('a', 'a', million)])
  quoted = "replace U+0061 with \"{million}\""
  time_round_trip("a replacement by a million characters", table, 2, quoted)

  coded = "replace U+0061 with [{codes}U+0062]\nend\n"
  if timed("read it in brackets", () => Table.parse(coded)) != table { panic("wrong table") }

  accented = Table.new([Rule.replace('a', 'a', "b".repeat(999_999) + "é")])
  time_round_trip("one that ends in an accent", accented, 2, "replace U+0061 with [{codes}U+00E9]")
}

fn main() {
  time_texts()
  time_largest_tables()
  time_longest_lines()
}
