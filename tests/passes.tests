import charmap { Conflict, Range, Rule, Table }
import ./model { Place, Sketch, Zone }

test "a pass shifts, replaces, expands and deletes" {
  table = Table.new([
    Rule.shift('Ａ', 'Ｚ', 'A'),
    Rule.replace('‐', '―', "-"),
    Rule.replace('ß', 'ß', "ss"),
    Rule.delete('\0', '\u{1f}'),
  ])

  expect table.apply("Ｇroß\t—Ｚ–😀\0") == "Gross-Z-😀"
  expect table.apply("") == ""
}

test "the rules of a pass apply at once" {
  rot13 = Table.new([Rule.shift('a', 'm', 'n'), Rule.shift('n', 'z', 'a')])
  expect rot13.apply("hello") == "uryyb"
}

test "an empty pass changes nothing" (text: Text) {
  expect Table.new([]).apply(text) == text
  expect Table.identity().apply(text) == text
}

test "a shift steps over the surrogates" {
  expect Table.new([Rule.shift('a', 'b', '\u{d7ff}')]).apply("ab") == "\u{d7ff}\u{e000}"
  expect Table.new([Rule.shift('\u{d7ff}', '\u{e000}', 'a')]).apply("\u{d7ff}\u{e000}") == "ab"
}

test "a shift across the surrogates doesn't add a fixed number to each code" {
  table = Table.parse("shift U+0000..U+FFFF to U+10000\nend")
  expect table.apply("\u{d7ff}\u{e000}\u{ffff}") == "\u{1d7ff}\u{1d800}\u{1f7ff}"
  expect table.sources_of("\u{1d800}") == [
    Range { first: '\u{e000}', last: '\u{e000}' },
    Range { first: '\u{1d800}', last: '\u{1d800}' },
  ]

  expect table.stability() == :stable
}

test "ranges may overlap where they agree" {
  table = Table.new([Rule.shift('A', 'Z', 'a'), Rule.replace('Q', 'Q', "q")])
  expect table.apply("PQR") == "pqr"
}

test "a rule that changes nothing still conflicts" {
  expect Table.new([Rule.shift('a', 'z', 'a'), Rule.delete('q', 'q')]) fails :conflict(Conflict {
    earlier: 0,
    later: 1,
    char: 'q',
  })
}

test "the first rule that's wrong by itself is reported, ahead of any conflict" {
  backward = Rule.delete('b', 'a')
  too_far = Rule.shift('a', 'c', '\u{10fffe}')
  conflicting = [Rule.delete('0', '9'), Rule.replace('5', '5', "five")]

  expect Table.new([too_far, backward]) fails :shift_too_far(0)
  expect Table.new([backward, too_far]) fails :backward_range(0)
  expect Table.new([backward, backward]) fails :backward_range(0)
  expect Table.new([too_far, too_far]) fails :shift_too_far(0)
  expect Table.new(conflicting + [too_far, backward]) fails :shift_too_far(2)
  expect Table.new(conflicting + [backward, too_far]) fails :backward_range(2)
}

test "a pass is refused just when the model finds a conflict" (zone: Zone, sketches: List<Sketch>) {
  pass = sketches.map(sketch => zone.rule(sketch))
  _ = Table.new(pass) catch problem {
    :conflict(Conflict { earlier, later, char }) = problem else panic("only conflicts are drawn")
    a = model.result_of(pass[earlier], char)
    b = model.result_of(pass[later], char)
    expect a is not none and b is not none and a != b
    return
  }

  expect not model.has_conflict(pass)
}

test "a pass gives the model's text" (zone: Zone, sketches: List<Sketch>, places: List<Place>) {
  pass = zone.pass(sketches)
  text = (zone.probes() + places.map(at => zone.chars()[at])).map(char => "{char}").join("")
  expect Table.new(pass).apply(text) == model.run(pass, text)
  expect Table.new(pass.reversed()).apply(text) == model.run(pass, text)
}

test "characters move into and out of ASCII" {
  table = Table.new([
    Rule.shift('~', '\u{81}', '\u{7f}'),
    Rule.replace('é', 'é', "e"),
    Rule.shift('y', 'y', 'ÿ'),
  ])
  expect table.apply("~\u{7f}\u{80}éy") == "\u{7f}\u{80}\u{81}eÿ"
}
