// Checks by the clock that no call visits each character of a range or a gap. Comparing wide ranges
// with narrow ones wouldn't show that, since narrow ranges leave wide gaps. So the measure is how
// long this machine takes to translate every character once.

import charmap { Range, Rule, Table }
import ./inputs { every_character }
import ./timing { print_time, time_check }

// The calls are about a thousand times as fast as that, so a busy machine has room to spare.
const required_speedup = 50

const tries = 20
const last_char = '\u{10ffff}'

fn report_check<E>(label: Str, is_right: fn() -> Bool fails E) -> Duration fails E {
  time = time_check(tries, label, is_right)
  print_time(label, time)
  time
}

fn expect_faster<E>(limit: Duration, label: Str, is_right: fn() -> Bool fails E) fails E {
  if report_check(label, is_right) > limit { panic("{label} took over {limit}") }
}

fn time_to_visit_every_character() -> Duration {
  text = every_character()
  report_check("visiting every character", () => Table.identity().apply(text) == text)
}

fn main() {
  limit = time_to_visit_every_character() / required_speedup

  // A gap and each kind of rule take up about a quarter of the characters each.
  shifted = Range { first: '\u{50000}', last: '\u{7ffff}' }
  replaced = Range { first: '\u{80000}', last: '\u{bffff}' }
  deleted = Range { first: '\u{c0000}', last: last_char }
  pass: List<Rule> = [
    Rule.shift(shifted.first, shifted.last, '\0'),
    Rule.replace(replaced.first, replaced.last, "ab"),
    Rule.delete(deleted.first, deleted.last),
  ]

  table = Table.new(pass)
  nothing = Table.new([Rule.delete('\0', last_char)])

  expect_faster(limit, "new and rules", () => Table.new(pass).rules() == pass)
  expect_faster(limit, "new with overlaps", () => Table.new(pass + pass) == table)
  expect_faster(limit, "apply", () => table.apply("x\u{50061}\u{bffff}{last_char}") == "xaab")
  expect_faster(limit, "then", () => table.then(table) == table)
  expect_faster(limit, "compose", () => Table.compose([table, table, nothing]) == nothing)
  expect_faster(limit, "stability", () => table.stability() == :stable)
  expect_faster(limit, "sources_of", () => table.sources_of("ab") == [replaced])
  expect_faster(limit, "sources_containing", () => table.sources_containing('\u{50000}') == [])
  expect_faster(limit, "to_text and parse", () => Table.parse(table.to_text()) == table)
  expect_faster(limit, "differences", () => {
    table.differences(Table.identity()) == [Range { first: shifted.first, last: last_char }]
  })
}
