test "a range that ends before it starts is refused" {
  expect mapping_of([Rule.delete('0', '9'), Rule.delete('b', 'a')]) fails :backward_range(1)
}

test "a shift may reach the last character, and no further" {
  expect mapping_of([Rule.shift('a', 'b', '\u{10fffe}')]).spans.size == 1
  expect mapping_of([Rule.shift('a', 'c', '\u{10fffe}')]) fails :shift_too_far(0)
}

test "a conflict names both rules and a character" {
  rules = [Rule.delete('x', 'é'), Rule.delete('0', '9'), Rule.shift('a', 'z', 'A')]
  expect mapping_of(rules) fails :conflict(Conflict { earlier: 0, later: 2, char: 'x' })
}

test "problems are worded for people" {
  conflict = Problem.conflict(Conflict { earlier: 0, later: 2, char: 'é' })
  expect "{conflict}" == "rules 0 and 2 give U+00E9 different results"
  expect "{Problem.backward_range(1)}" == "the range of rule 1 ends before it starts"
  expect "{Problem.shift_too_far(3)}" == "rule 3 shifts characters past U+10FFFF"
}

test "ranges and the targets of shifts are shown by their code points" {
  expect "{Rule.shift('A', 'Z', 'a')}" == "shift U+0041..U+005A to U+0061"
  expect "{Rule.delete('\0', '\u{10ffff}')}" == "delete U+0000..U+10FFFF"
}

test "a replacement of printable ASCII is shown in quotes" {
  expect "{Rule.replace('ß', 'ß', "ss")}" == `replace U+00DF with "ss"`
  expect "{Rule.replace('x', 'x', "y")}" == `replace U+0078 with "y"`
  expect "{Rule.replace('x', 'z', "")}" == `replace U+0078..U+007A with ""`
  expect "{Rule.replace('x', 'x', ` #'[U+0041]~\`)}" == `replace U+0078 with " #'[U+0041]~\"`
}

test "any other character, or a double quote, puts the whole replacement in brackets" {
  char = each('\0', '\t', '\n', '\r', '\u{1f}', '"', '\u{7f}', '\u{80}', '\u{a0}', '\u{441}', '😀')
  expect "{Rule.replace('x', 'x', "a{char}b")}"
    == "replace U+0078 with [U+0061 {code_of(char)} U+0062]"
}
