// Checks that `Table.compose` never costs far more than `then` in a loop. That's hardest when some
// passes would be costly to compose by themselves, or with the table that came a few passes before.
// So each list builds a table, waits, collapses the table, and goes on with such passes.

import charmap { Rule, Table }
import tasks { Limits }
import ./inputs { chain, char, folds, scattered, tables_of }
import ./timing { timed }

// Composing should take up to about 5 times as long, so a busy machine has room.
const allowed_slowdown = 20

// Shorter times than this are too close to the clock's tick to compare.
const shortest_time = 50us

const tries = 5

const loop_memory = 8_000_000
const compose_memory = 4 * loop_memory

type Start = nothing | many_shifts | many_replacements | long_replacement
type Collapse = deletion | one_result
type Ending = folds | chain | doublings | large_passes | long_result | long_text_deleted

fn Start.pass(self) -> List<Rule> {
  chars = scattered(0x3_0000, 2_000)
  match self {
    :nothing => []
    :many_shifts => chars.map(each => Rule.shift(each, each, 'b'))
    :many_replacements => chars.map(each => Rule.replace(each, each, "{each}."))
    :long_replacement => [Rule.replace('b', 'b', ".".repeat(20_000))]
  }
}

// Afterward, no character but "a" comes out of the table.
fn Collapse.pass(self) -> List<Rule> {
  match self {
    :deletion => [Rule.delete('\0', '\u{10ffff}')]
    :one_result => [Rule.delete('\0', '.'), Rule.replace('/', '\u{10ffff}', "a")]
  }
}

fn Ending.passes(self) -> List<List<Rule>> {
  match self {
    :folds => List.filled(4, folds(19)).join([])
    :chain => chain(8_000)
    :doublings => List.filled(200, [Rule.replace('z', 'z', "zz")])
    :large_passes => List.filled(4, List.filled_by(100_000, n => {
      Rule.shift(char(0x4_0000 + n), char(0x4_0000 + n), char(0x6_0000 - n))
    }))
    :long_result => [[Rule.replace('a', 'a', "x".repeat(100_000))], []]
    :long_text_deleted => List.filled_by(8, n => {
      [if n % 2 == 0 { Rule.replace('y', 'y', "z".repeat(500_000)) } else { Rule.delete('z', 'z') }]
    })
  }
}

fn one_at_a_time(tables: [Table]) -> Table {
  var composed = Table.identity()
  for table in tables { composed = composed.then(table) }
  composed
}

fn keeps_up(label: Str, tables: [Table]) -> Bool {
  (expected, loop_time) = tasks.isolated(limits: Limits { memory: loop_memory }, () => {
    timed(tries, () => one_at_a_time(tables))
  })

  (table, time) = tasks.isolated(limits: Limits { memory: compose_memory }, () => {
    timed(tries, () => Table.compose(tables))
  }) catch report {
    Console.print("{label}: {report}")
    return false
  }

  if table != expected { panic("{label} gave a wrong table") }
  if time <= max(loop_time, shortest_time) * allowed_slowdown { return true }
  Console.print("{label}: took {time}, and a loop took {loop_time}")
  false
}

fn main() {
  var too_costly = 0
  for ending in Ending.all {
    last = tables_of(ending.passes())
    for start in Start.all {
      for wait in [0, 1, 2, 3, 70] {
        for collapse in Collapse.all {
          first = tables_of([start.pass()] + List.filled(wait, List<Rule>()) + [collapse.pass()])
          label = "{start.name}, {wait} empty passes, {collapse.name}, {ending.name}"
          if not keeps_up(label, first + copy last) { too_costly += 1 }
        }
      }
    }
  }

  if too_costly > 0 { panic("some lists cost too much to compose") }
}
