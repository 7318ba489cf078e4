// Tries reading and writing on generated texts, and on every small slip in some sample lines.

import charmap { Conflict, Rule, Table, TextProblem }
import ./model { Sketch, Zone }
import ./text_model { Statement, statement_of }

// Each valid rule is a pass of its own, since wide ranges would nearly always conflict.
test "a table reads back as it was written" (rules: [Rule; 4]) {
  var table = Table.identity()
  for rule in rules {
    table = table.then(Table.new([rule]) catch _ { continue })
  }

  expect Table.parse_passes(table.to_text()) == [table]
}

test "a written text that was cut short is refused" (zone: Zone, sketches: List<Sketch>) {
  table = Table.new(zone.pass(sketches))
  text = table.to_text()
  expect Table.parse(text) == table
  expect Table.parse(text.first_bytes(text.size - 1)) == table
  for size in 0..text.size - 1 { expect Table.parse(text.first_bytes(size)) fails }
}

// Says what a text should read as, or why it should be refused. Each pass is declared in code.
fn expected_passes(lines: [Text]) -> List<Table> fails TextProblem {
  var passes: List<List<(Size, Rule)>> = [[]], has_end = false
  for at, line in lines {
    statement = statement_of(line) else fail :unreadable(at + 1)
    if has_end and statement != :nothing { fail :unreadable(at + 1) }
    if statement == :keyword("end") { has_end = true }
    if statement == :keyword("then") { passes.push([]) }
    :rule(rule) = statement else continue
    passes[passes.size - 1].push((at + 1, rule))
    _ = Table.new([rule]) catch problem {
      fail if problem is :backward_range(_) {
        :backward_range(at + 1)
      } else {
        :shift_too_far(at + 1)
      }
    }
  }

  if not has_end { fail :missing_end }
  var tables = List<Table>()
  for pass in passes {
    tables.push(Table.new(pass.map(((_, rule)) => rule)) catch problem {
      :conflict(Conflict { earlier, later, char }) = problem else panic("each rule is valid")
      fail :conflict(Conflict { earlier: pass[earlier].0, later: pass[later].0, char })
    })
  }

  tables
}

fn expect_as_modeled(lines: [Text], text: Str) {
  passes = expected_passes(lines) catch expected {
    _ = Table.parse_passes(text) catch problem {
      expect (text, problem) == (text, expected)
      return
    }

    panic("accepted: {text}")
  }

  expect Table.parse_passes(text) == passes
  expect Table.parse(text) == Table.compose(passes)
}

type Entry = rule(Sketch) | comment | then
type Flaw = backward | too_far | garbled | early_end

fn Zone.line(self, entry: Entry) -> Text {
  match entry {
    :rule(sketch) => "{@rule(sketch)}"
    :comment => "# end"
    :then => "then"
  }
}

table line_with(flaw: Flaw) -> Str {
  :backward  => "delete 'b'..'a'"
  :too_far   => "shift 'a'..'b' to U+10FFFF"
  :garbled   => "delete"
  :early_end => "end"
}

test "passes in a text do what they would in code" (zone: Zone, entries: List<Entry>) {
  lines = entries.map(entry => zone.line(entry)) + ["end"]
  expect_as_modeled(lines, each("", "\u{feff}") + lines.join(each("\n", "\r\n")))
}

test "the first flaw in a text is reported" (
  zone: Zone,
  entries: List<Entry>,
  flaws: [(u8, Flaw); 2],
  has_end: Bool,
) {
  var lines = entries.map(entry => zone.line(entry))
  if has_end { lines.push("end") }
  for (at, flaw) in flaws.first_items(each(0..=2)) {
    lines.insert(Int(at) % (lines.size + 1), line_with(flaw))
  }

  expect_as_modeled(lines, lines.join("\n"))
}

const samples: List<Text> = [
  "shift 'a'..U+007a to ''' #'",
  "\tshift U+D7FF..U+0E000 to U+10FFFE",
  `replace '"'..'#' with "a #'ß"#"`,
  `replace '"'..'#' with "a #'ß" #"`,
  "replace U+00DF with [ U+0073\tU+01F600] ",
  "replace ' ' with []",
  "delete '.'..'.'",
  "then # end",
  "end",
]

// What a slip puts in: the format's own characters, some that are easily taken for them, or
// nothing.
const slips: List<Text> = [""]
  + " \t\r'\"#.[]Uu+-_018DFfGß😀\0\u{b}\u{c}\u{85}\u{a0}\u{2028}\u{2029}\u{feff}".char_list()
    .map(char => "{char}")

test "a line with a character added, changed or lost reads as the model says" {
  chars = each(samples).char_list().map(char => "{char}")
  for at in 0..=chars.size {
    for slip in slips {
      for resume in at..=min(at + 1, chars.size) {
        line = chars[..at].join("") + slip + chars[resume..].join("")
        expect_as_modeled(["", line, "end"], "\r\n{line}\r\nend")
      }
    }
  }
}

// After a quote and a blank, nothing can tell the rest of a replacement from a comment.
test "what's typed between quotes is read whole or refused, unless a blank follows a quote" {
  parts = ["", "a", " ", `"`, "'", "#", `\`]
  typed = "{each(parts)}{each(parts)}{each(parts)}{each(parts)}"
  text = "replace 'x' with \"{typed}\"\nend"
  if not typed.has('"') {
    expect Table.parse(text).apply("x") == typed
  } else if not typed.contains(`" `) {
    expect Table.parse(text) fails :unreadable(1)
  }
}
