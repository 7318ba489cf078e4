// A written table reads back, and a text that was cut short doesn't.

import charmap { Rule, Table }
import ./model { Sketch, Zone }
import ./reading { form_cleanup }

// The text may lose its last LF, and no more.
fn expect_read_unless_cut_short(text: Str, table: Table) {
  expect Table.parse(text) == table
  expect Table.parse(text.first_bytes(text.size - 1)) == table
  for size in 0..text.size - 1 { expect Table.parse(text.first_bytes(size)) fails }
}

// Each valid rule is a pass of its own, since wide ranges would nearly always conflict.
test "a table reads back as it was written" (rules: [Rule; 4]) {
  var table = Table.identity()
  for rule in rules {
    table = table.then(Table.new([rule]) catch _ { continue })
  }

  expect Table.parse_passes(table.to_text()) == [table]
}

test "a table that was saved with every replacement in brackets still reads" {
  saved = "replace U+00DF with [U+0073 U+0073]\nreplace U+FB03 with [U+0066 U+0066 U+0069]\nend\n"
  expect Table.parse(saved)
    == Table.new([Rule.replace('ß', 'ß', "ss"), Rule.replace('ﬃ', 'ﬃ', "ffi")])
}

test "a text that lost more than its last LF is refused" {
  table = Table.parse(form_cleanup)
  expect_read_unless_cut_short(form_cleanup, table)
  expect_read_unless_cut_short(table.to_text(), table)
}

test "a written text that was cut short is refused" (zone: Zone, sketches: List<Sketch>) {
  table = Table.new(zone.pass(sketches))
  expect_read_unless_cut_short(table.to_text(), table)
}

test "a replacement that looks like the format reads back, and is refused if cut short" {
  parts = [`"`, "'", "#", " ", `\`, "[", "]", "U+0041", "end", "then", "\n", "\r"]
  table = Table.new([Rule.replace('x', 'y', "{each(parts)}{each(parts)}{each(parts)}")])
  text = table.to_text()
  expect text.bytes.all(byte => byte is ' '..='~' | '\n')
  expect Table.parse_passes(text) == [table]
  expect_read_unless_cut_short(text, table)
}
