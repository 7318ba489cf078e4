test "each kind of line is read" {
  expect Line.parse("shift 'A'..'Z' to U+0061") == :rule(Rule.shift('A', 'Z', 'a'))
  expect Line.parse(`replace 'ß' with "ss"`) == :rule(Rule.replace('ß', 'ß', "ss"))
  expect Line.parse("delete U+0000..U+001f") == :rule(Rule.delete('\0', '\u{1f}'))
  expect Line.parse("then") == :then
  expect Line.parse("end") == :end
  expect Line.parse(each("", " \t", "#", " # delete 'a'")) == :blank
}

test "blanks and a comment may surround a line" {
  line = each("", " ", "\t ") + "shift\t'a' \t to  'b'" + each("", " \t", "#'", "\t# \"why")
  expect Line.parse(line) == :rule(Rule.shift('a', 'a', 'b'))
}

test "a code has four to six digits, and may be next to the surrogates" {
  expect Line.parse("delete U+d7fF..U+0E000") == :rule(Rule.delete('\u{d7ff}', '\u{e000}'))
  expect Line.parse("delete U+000000..U+10FFFF") == :rule(Rule.delete('\0', '\u{10ffff}'))
}

test "quotes hold anything but a line break, and have no escapes" {
  char = each('\'', '"', '#', ' ', '\t', '.', '\\', '\0', 'Å', '…', '\u{feff}', '😀')
  expect Line.parse("shift '{char}'..'{char}' to '{char}'") == :rule(Rule.shift(char, char, char))
  expect Line.parse(`replace 'a' with " # '\n\" #"`) == :rule(Rule.replace('a', 'a', ` # '\n\`))
}

test "a text may be empty, and have blanks just inside its brackets" {
  nothing = each(`""`, "[]", "[ \t]")
  expect Line.parse("replace 'a' with {nothing}") == :rule(Rule.replace('a', 'a', ""))

  codes = each("[U+0062 U+000A]", "[ U+0062\t U+00000a\t]")
  expect Line.parse("replace 'a' with {codes}") == :rule(Rule.replace('a', 'a', "b\n"))
}

test "a line that's nearly right is unreadable" {
  line = each(
    "delete",
    "delete 'a",
    "delete '\r'",
    "delete '\u{85}'",
    "delete '\u{2028}'",
    "delete 'e\u{301}'",
    "delete 'a'..",
    "delete 'a'...'z'",
    "delete 'a'.. 'z'",
    "delete 'a'..'m'..'z'",
    "delete U+041",
    "delete U+DFFF",
    "delete U++0041",
    "delete U+0041x",
    "delete\u{a0}'a'",
    "delete 'a'\u{c}",
    "delete 'a'\r",
    "delete 'a' # note\r",
    "# note\rdelete 'a'",
    "shift 'a'",
    "shift 'a'to 'b'",
    "shift 'a' to'b'",
    "shift 'a' with 'b'",
    "shift 'a' to 'b'..'c'",
    "replace 'a' to \"b\"",
    "replace 'a' with\"b\"",
    "replace 'a' with[]",
    "replace 'a' with U+0062",
    "replace 'a' with \"b\rc\"",
    "replace 'a' with [U+0062",
    "replace 'a' with [U+0062 # ]",
    "replace 'a' with [U+0062, U+0063]",
    "replace 'a' with [U+D800]",
    "replace 'a' with [U+0062]]",
    "thenend",
    "ends",
    "END",
  )

  expect Line.parse(line) == :unreadable
}

test "a rule reads back as it prints" (rule: Rule) { expect Line.parse("{rule}") == :rule(rule) }
