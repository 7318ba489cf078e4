import charmap { Rule, Table }
import ./model { Sketch, Zone }

test "a table is written as its listed rules, and then end" {
  table = Table.new([
    Rule.replace('ß', 'ß', "ss"),
    Rule.shift('A', 'Z', 'a'),
    Rule.delete('\0', '\u{1f}'),
    Rule.replace('\u{1f600}', '\u{10ffff}', "\n"),
  ])

  expect table.to_text() == """
    delete U+0000..U+001F
    shift U+0041..U+005A to U+0061
    replace U+00DF with [U+0073 U+0073]
    replace U+1F600..U+10FFFF with [U+000A]
    end

    """
}

test "the table that changes nothing is written as just end" {
  expect Table.identity().to_text() == "end\n"
}

test "equal tables are written identically" (zone: Zone, sketches: List<Sketch>) {
  pass = zone.pass(sketches)
  one_at_a_time = zone.chars().map(char => Rule.replace(char, char, model.run(pass, "{char}")))
  expect Table.new(one_at_a_time).to_text() == Table.new(pass).to_text()
}
