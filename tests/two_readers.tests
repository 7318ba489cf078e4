// Compares the package's reader with the slow one in text_model.tests, on generated texts and on
// every small slip in some sample lines.

import charmap { Table }
import ./model { Sketch, Zone }
import ./text_model { expected_passes }

fn expect_as_modeled(lines: [Text], text: Str) {
  passes = expected_passes(lines) catch expected {
    _ = Table.parse_passes(text) catch problem {
      expect (text, problem) == (text, expected)
      return
    }

    panic("accepted: {text}")
  }

  expect Table.parse_passes(text) == passes
  expect Table.parse(text) == Table.compose(passes)
}

type Entry = rule(Sketch) | comment | then
type Flaw = backward | too_far | garbled | early_end

fn Zone.line(self, entry: Entry) -> Text {
  match entry {
    :rule(sketch) => "{@rule(sketch)}"
    :comment => "# end"
    :then => "then"
  }
}

table line_with(flaw: Flaw) -> Str {
  :backward  => "delete 'b'..'a'"
  :too_far   => "shift 'a'..'b' to U+10FFFF"
  :garbled   => "delete"
  :early_end => "end"
}

test "passes in a text do what they would in code" (zone: Zone, entries: List<Entry>) {
  lines = entries.map(entry => zone.line(entry)) + ["end"]
  expect_as_modeled(lines, each("", "\u{feff}") + lines.join(each("\n", "\r\n")))
}

test "the first flaw in a text is reported" (
  zone: Zone,
  entries: List<Entry>,
  flaws: [(u8, Flaw); 2],
  has_end: Bool,
) {
  var lines = entries.map(entry => zone.line(entry))
  if has_end { lines.push("end") }
  for (at, flaw) in flaws.first_items(each(0..=2)) {
    lines.insert(Int(at) % (lines.size + 1), line_with(flaw))
  }

  expect_as_modeled(lines, lines.join("\n"))
}

const samples: List<Text> = [
  "shift 'a'..U+007a to ''' #'",
  "\tshift U+D7FF..U+0E000 to U+10FFFE",
  `replace '"'..'#' with "a #'ß"#"`,
  `replace '"'..'#' with "a #'ß" #"`,
  "replace U+00DF with [ U+0073\tU+01F600] ",
  "replace ' ' with []",
  "delete '.'..'.'",
  "then # end",
  "end",
]

// What a slip puts in: the format's own characters, some that are easily taken for them, or
// nothing.
const slips: List<Text> = [""]
  + " \t\r'\"#.[]Uu+-_018DFfGß😀\0\u{b}\u{c}\u{85}\u{a0}\u{2028}\u{2029}\u{feff}".char_list()
    .map(char => "{char}")

test "a line with a character added, changed or lost reads as the model says" {
  chars = each(samples).char_list().map(char => "{char}")
  for at in 0..=chars.size {
    for slip in slips {
      for resume in at..=min(at + 1, chars.size) {
        line = chars[..at].join("") + slip + chars[resume..].join("")
        expect_as_modeled(["", line, "end"], "\r\n{line}\r\nend")
      }
    }
  }
}
