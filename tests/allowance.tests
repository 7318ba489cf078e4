// Which texts are too large, at the allowance's exact edge. What such texts cost to read is checked
// by test/runaways.stet.

import charmap { Conflict, Rule, Table }

const tenfold = `replace 'a' with "aaaaaaaaaa"`

// Seven passes that turn "a" into 10,000,000 characters, which is a short text's whole allowance.
const tens = List.filled(7, tenfold).join("\nthen\n")

test "a table may weigh exactly the allowance, and no more" {
  expect Table.parse("{tens}\nend").apply("a") == "a".repeat(10_000_000)
  expect Table.parse("{tens}\nreplace 'b' with \"cc\"\nend") fails :too_large
}

test "rules that merge are weighed once" {
  expect Table.parse("replace 'b'..'d' with \"a\"\nthen\n{tens}\nend").rules()
    == [Rule.replace('a', 'd', "a".repeat(10_000_000))]
  expect Table.parse("shift 'c' to 'a'\nthen\n{tens}\nend") fails :too_large
}

test "weight counts characters, and a replacement by one character weighs nothing" {
  text = "{tens}\nthen\nshift 'a' to 'é'\nreplace 'x'..'z' with \"q\"\nend"
  expect Table.parse(text).rules()
    == [Rule.replace('a', 'a', "é".repeat(10_000_000)), Rule.replace('x', 'z', "q")]
}

test "a comment counts toward the allowance" {
  text = "{tens}\nthen\nreplace 'c' with \"cc\"\nend #"
  expect Table.parse(text + ".".repeat(10_000_002 - text.size)).rules()
    == [Rule.replace('a', 'a', "a".repeat(10_000_000)), Rule.replace('c', 'c', "cc")]
  expect Table.parse(text + ".".repeat(10_000_001 - text.size)) fails :too_large
}

// `stet test` may note that a damaged copy of this text is slow. One that has lost its conflict
// composes to millions of characters, and does end.
test "a conflict is reported ahead of a table that's too large" {
  text = "replace 'a' with \"aa\"\nthen\n".repeat(40) + "delete 'b'\nshift 'b' to 'c'\nend"
  expect Table.parse(text) fails :conflict(Conflict { earlier: 81, later: 82, char: 'b' })
}
