import charmap { Range, Rule, Table }
import ./model { Sketch, Zone }

test "later passes see the output of earlier ones" {
  narrow = Table.new([Rule.shift('！', '～', '!'), Rule.replace('ẞ', 'ẞ', "SS")])
  lower = Table.new([Rule.shift('A', 'Z', 'a'), Rule.delete('0', '9')])
  expect narrow.then(lower).apply("ＧROẞ１2！") == "gross!"
  expect lower.then(narrow).apply("ＧROẞ１2！") == "GroSS1!"
}

test "a deleted character isn't brought back" {
  remove = Table.new([Rule.delete('a', 'a')])
  double = Table.new([Rule.replace('a', 'b', "aa")])
  expect remove.then(double).apply("ab") == "aa"
  expect double.then(remove).apply("ab") == ""
}

test "escaping & after < escapes the first pass's output again" {
  (less_than, ampersand) = (`replace '<' with "&lt;"`, `replace '&' with "&amp;"`)
  table = Table.parse("{less_than}\nthen\n{ampersand}\nend")
  expect table.to_text() == """
    replace U+0026 with "&amp;"
    replace U+003C with "&amp;lt;"
    end

    """
  expect table.sources_containing('<') == []
  expect table.sources_containing(';')
    == [Range { first: '&', last: '&' }, Range { first: ';', last: '<' }]

  reordered = Table.parse("{ampersand}\nthen\n{less_than}\nend")
  expect table.differences(reordered) == [Range { first: '<', last: '<' }]
  expect table.stability() == :unstable('&') and reordered.stability() == :unstable('&')
}

test "composing no tables changes nothing" (text: Text) {
  expect Table.compose([]).apply(text) == text
}

test "a composed table gives the model's text" (zone: Zone, sketches: [List<Sketch>; 4]) {
  passes = sketches.map(each => zone.pass(each))
  table = Table.compose(passes.map(pass => Table.new(pass)))
  for char in zone.probes() {
    expect table.apply("{char}") == model.run_all(passes, "{char}")
  }
}

// Each pass may double a replacement, and composing in code has no limit.
type FewPasses = List<Sketch?> where it.size <= 14

// The large first table lets the batches grow, and a large pass among the others makes them shrink.
test "a list composes to the same table as adding its passes in turn" (
  zone: Zone,
  sketches: FewPasses,
) {
  large = Table.new([Rule.replace('m', 'm', ".".repeat(200))])
  larger = Table.new([Rule.replace('m', 'm', ".".repeat(2_000))])
  var tables: List<Table> = [large], in_turn = large
  for sketch in sketches {
    table = if sketch is some(drawn) { Table.new([zone.rule(drawn)]) } else { copy larger }
    in_turn = in_turn.then(table)
    tables.push(table)
  }

  expect Table.compose(tables) == in_turn
}

test "passes over wide ranges compose correctly for every character" {
  tables = [
    Table.new([
      Rule.shift('\0', '\u{10fffe}', '\u{1}'),
      Rule.replace('\u{10ffff}', '\u{10ffff}', "\0"),
    ]),
    Table.new([
      Rule.shift('\u{c000}', '\u{2ffff}', '\u{90}'),
      Rule.delete('\u{40000}', '\u{4ffff}'),
    ]),
    Table.new([Rule.replace('\u{d000}', '\u{efff}', "ab"), Rule.shift('a', 'z', '\u{d7f0}')]),
  ]

  var text = ""
  for code in 0..=0x10_ffff {
    if Char.of(u32(code)) is some(char) { text.push_char(char) }
  }

  in_order = tables[2].apply(tables[1].apply(tables[0].apply(text)))
  expect Table.compose(tables).apply(text) == in_order
}

// A list is composed in batches whose sizes depend on what came before. So the next two tests put
// identity tables in front, to change which of their passes share a batch.

// Composing just the later passes would make a text of 2^200 characters.
test "expansions of a character that an earlier pass removed cost nothing" {
  remove = Table.new([Rule.delete('a', 'a')])
  double = Table.new([Rule.replace('a', 'a', "aa")])
  before = List.filled(each(0..4), Table.identity())
  expect Table.compose(before + [remove] + List.filled(200, double)) == remove
}

test "passes that multiply each other's output are composed in order" {
  double = Table.new([Rule.replace('a', 'a', "aa")])
  rename = Table.new([Rule.shift('a', 'b', 'b')])
  before = List.filled(each(0..4), Table.identity())
  table = Table.compose(before + List.filled(5, double) + [rename, double])
  expect table.apply("ab") == "b".repeat(32) + "c"
}
