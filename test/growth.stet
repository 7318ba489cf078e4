// Checks by the clock that no call takes the square of its input's size, for several shapes of
// input. README.md lists the expansions that do cost more, under "Size and speed".

import charmap { Rule, Table }
import ./inputs { char, tables_of, text_of }
import ./timing { time_check }

// An input that's this many times as large takes about as many times as long, or a little more.
// Work that grows with its square takes a thousand times as long, so a busy machine has room.
const growth = 32
const allowed_slowdown = 250

const small_size = 250
const tries = 5

// Shorter times than this are too close to the clock's tick to compare.
const shortest_time = 20us

type Shape =
  | many_rules
  | many_overlaps
  | long_replacement
  | long_replacement_before_many_rules
  | many_passes
  | many_passes_after_a_large_one
  | many_passes_that_feed_the_next
  | many_passes_that_make_one_rule

data Timing { call: Text, time: Duration }

// The shapes count their characters from this code, both up and down.
const base = 0x2_0000

fn replace_nth(n: Int, text: Str) -> Rule { Rule.replace(char(base + n), char(base + n), text) }

fn Shape.passes(self, size: Int) -> List<List<Rule>> {
  words = List.filled_by(size, n => replace_nth(size - n, "w{n} "))
  match self {
    :many_rules => [words]
    :many_overlaps => [
      List.filled_by(size, n => Rule.delete(char(base + n), char(base + n + size))),
    ]
    :long_replacement => [[replace_nth(0, "w".repeat(size))]]
    :long_replacement_before_many_rules => [[replace_nth(0, "w".repeat(size))] + words]
    :many_passes => words.map(rule => [rule])
    :many_passes_after_a_large_one =>
      [words] + List.filled_by(size, n => [Rule.delete(char(base - n), char(base - n))])
    :many_passes_that_feed_the_next => List.filled_by(size, n => {
      [replace_nth(n, if n % 4 == 3 { "w{n}" } else { "{char(base + n + 1)}." })]
    })
    :many_passes_that_make_one_rule =>
      List.filled_by(size, n => [replace_nth(n, "{char(base + n + 1)}")])
  }
}

fn time_call<E>(call: Str, is_right: fn() -> Bool fails E) -> Timing fails E {
  Timing { call, time: time_check(tries, call, is_right) }
}

fn time_each_call(shape: Shape, size: Int) -> List<Timing> {
  passes = shape.passes(size)
  tables = tables_of(passes)
  table = Table.compose(tables)
  text = List.filled_by(size, n => "{char(base + n)}").join("")
  declared = text_of(passes)

  // Every shape's table is stable, so that the check has to go through all of it.
  [
    time_call("new", () => tables_of(passes).size == tables.size),
    time_call("compose", () => Table.compose(tables) == table),
    time_call("then", () => table.then(table) == table),
    time_call("rules", () => table.rules().size > 0),
    time_call("apply", () => table.apply(text) != text),
    time_call("differences", () => table.differences(Table.identity()).size == 1),
    time_call("stability", () => table.stability() == :stable),
    time_call("sources_of", () => table.sources_of(text) == []),
    time_call("sources_containing", () => table.sources_containing('?').size == 1),
    time_call("to_text", () => table.to_text().ends_with("\nend\n")),
    time_call("parse_passes", () => Table.parse_passes(declared).size == tables.size),
    time_call("parse", () => Table.parse(declared) == table),
  ]
}

fn main() {
  var too_slow = 0
  for shape in Shape.all {
    small = time_each_call(shape, small_size)
    for i, large in time_each_call(shape, small_size * growth) {
      if large.time > max(small[i].time, shortest_time) * allowed_slowdown {
        Console.print("{large.call} with {shape.name} went from {small[i].time} to {large.time}")
        too_slow += 1
      }
    }
  }

  if too_slow > 0 { panic("some calls grow too fast") }
}
