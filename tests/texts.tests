// Tries reading and writing on generated texts.

import charmap { Rule, Table }
import ./model { Sketch, Zone }

// Each valid rule is a pass of its own, since wide ranges would nearly always conflict.
test "a table reads back as it was written" (rules: [Rule; 4]) {
  var table = Table.identity()
  for rule in rules {
    table = table.then(Table.new([rule]) catch _ { continue })
  }

  expect Table.parse_passes(table.to_text()) == [table]
}

test "a written text that was cut short is refused" (zone: Zone, sketches: List<Sketch>) {
  table = Table.new(zone.pass(sketches))
  text = table.to_text()
  expect Table.parse(text) == table
  expect Table.parse(text.first_bytes(text.size - 1)) == table
  for size in 0..text.size - 1 { expect Table.parse(text.first_bytes(size)) fails }
}

// After a quote and a blank, nothing can tell the rest of a replacement from a comment.
test "what's typed between quotes is read whole or refused, unless a blank follows a quote" {
  parts = ["", "a", " ", `"`, "'", "#", `\`]
  typed = "{each(parts)}{each(parts)}{each(parts)}{each(parts)}"
  text = "replace 'x' with \"{typed}\"\nend"
  if not typed.has('"') {
    expect Table.parse(text).apply("x") == typed
  } else if not typed.contains(`" `) {
    expect Table.parse(text) fails :unreadable(1)
  }
}
