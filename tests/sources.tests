import charmap { Range, Rule, Table }
import ./model { Place, Sketch, Zone }

fn only(char: Char) -> Range { Range { first: char, last: char } }

fn cleanup() -> Table {
  Table.compose([
    Table.new([Rule.shift('Ａ', 'Ｚ', 'A'), Rule.replace('ß', 'ß', "SS")]),
    Table.new([Rule.shift('A', 'Z', 'a'), Rule.delete('\0', '\u{1f}')]),
  ])
}

test "the sources of a result are traced through every pass" {
  expect cleanup().sources_of("s") == [only('S'), only('s'), only('Ｓ')]
  expect cleanup().sources_of("ss") == [only('ß')]
}

test "the sources of nothing are the deleted characters" {
  expect cleanup().sources_of("") == [Range { first: '\0', last: '\u{1f}' }]
}

test "a result that can't come out has no sources" {
  expect cleanup().sources_of(each("S", "st")) == []
  expect cleanup().sources_containing('S') == []
}

test "a character is found inside an expansion" {
  expect cleanup().sources_containing('s') == [only('S'), only('s'), only('ß'), only('Ｓ')]
}

test "sources are the model's" (zone: Zone, sketches: [List<Sketch>; 2], place: Place) {
  passes = sketches.map(each => zone.pass(each))
  table = Table.compose(passes.map(pass => Table.new(pass)))
  results = Map.of(zone.chars(), char => (char, model.run_all(passes, "{char}")))
  wanted = zone.chars()[place]

  for text in results.values() + ["", "{wanted}"] {
    expected = zone.chars().filter(char => results.get(char) == text)
    expect model.chars_of(table.sources_of(text)) == expected
  }

  containing =
    results.filter_map((char, text) => if text.contains("{wanted}") { char } else { none })
  expect model.chars_of(table.sources_containing(wanted)) == containing
}
