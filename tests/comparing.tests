import charmap { Range, Rule, Table }
import ./model { Sketch, Zone }

test "tables are equal if they do the same, however they were declared" {
  lower = Table.new([Rule.shift('A', 'Z', 'a')])
  expect lower == Table.new([Rule.replace('A', 'A', "a"), Rule.shift('B', 'Z', 'b')])
  expect lower == lower.then(lower)
  expect lower != Table.identity()
  expect Table.new([Rule.shift('\0', '\u{10ffff}', '\0')]) == Table.identity()
}

test "a shift and a replacement differ everywhere but where they cross" {
  shifted = Table.new([Rule.shift('A', 'Z', 'a')])
  replaced = Table.new([Rule.replace('A', 'Z', "m")])
  expect shifted.differences(replaced)
    == [Range { first: 'A', last: 'L' }, Range { first: 'N', last: 'Z' }]
}

test "differences are joined, even if they have different causes" {
  low = Table.new([Rule.delete('\0', '\u{d7ff}')])
  high = Table.new([Rule.replace('\u{e000}', '\u{10ffff}', "??")])
  expect low.differences(high) == [Range { first: '\0', last: '\u{10ffff}' }]
}

test "differences are the model's" (zone: Zone, left: List<Sketch>, right: List<Sketch>) {
  (a, b) = (zone.pass(left), zone.pass(right))
  expected = zone.chars().filter(char => model.run(a, "{char}") != model.run(b, "{char}"))
  expect model.chars_of(Table.new(a).differences(Table.new(b))) == expected
  expect (Table.new(a) == Table.new(b)) == expected.is_empty()
}

test "a range has both of its ends" {
  digits = Range { first: '0', last: '9' }
  expect digits.has(each('0', '5', '9'))
  expect not digits.has(each('/', ':'))
}
