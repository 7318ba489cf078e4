// Which texts break the format's rules, and which problem is reported.

import charmap { Conflict, Table, TextProblem }
import ./reading { form_cleanup }

test "end is required" {
  text = each("", "\u{feff}", "delete 'a'\n# end\n")
  expect Table.parse(text) fails :missing_end
}

test "a rule or a keyword after end is unreadable" {
  after = each("delete 'b'\nend\n", "delete 'z'..'a'", "then", "end")
  expect Table.parse("delete 'a'\nend\n{after}") fails :unreadable(3)
}

test "an unreadable line is named, counting blank lines and comments" {
  line = each(
    "delete U+41",
    "delete U+0000041",
    "delete u+0041",
    "delete U+D800",
    "delete U+110000",
    "Delete 'a'",
    "delete'a'",
    "delete 'ab'",
    "delete ''",
    "delete 'a' .. 'z'",
    "delete 'a' 'b'",
    "delete 'a'\rdelete 'b'",
    "\u{feff}delete 'a'",
    `shift 'a' to "b"`,
    "replace 'a' with 'b'",
    `replace 'a' with "b`,
    `replace 'a' with "b"c"`,
    "replace 'a' with ['b']",
    "replace 'a' with [U+0062U+0063]",
    "then delete 'a'",
    "delete 'z'..'a' oops",
    "delete '\n'",
    "replace 'a' with \"b\nc\"",
    "delete 'a'\r\r",
  )

  expect Table.parse("# note\n\n{line}\nend\n") fails :unreadable(3)
}

test "only one byte order mark is ignored, and a CR alone ends no line" {
  expect Table.parse(each("\u{feff}\u{feff}end", " \u{feff}end", "end\r")) fails :unreadable(1)
}

test "a CR without an LF makes its line unreadable, even in a comment" {
  expect Table.parse("# note\rdelete 'a'\nend\n") fails :unreadable(1)
  expect Table.parse("delete 'a' # note\r\r\nend\n") fails :unreadable(1)
  expect Table.parse("end\n# done\r") fails :unreadable(2)
  expect Table.parse("# note\rend\r") fails :unreadable(1)
  expect Table.parse("# note\r\ndelete 'a' # why\r\nend\r\n").apply("ab") == "b"
}

test "a CR without an LF comes before its own line's other problem, and after an earlier line's" {
  expect Table.parse("delete 'z'..'a' # a\rb\nend") fails :unreadable(1)
  expect Table.parse("delete 'z'..'a'\n# a\rb\nend") fails :backward_range(1)
}

test "a CR may be added just before an LF, and nowhere else" {
  chars = ("\u{feff}" + form_cleanup + "\n# done").char_list().map(char => "{char}")
  for at in 0..=chars.size {
    before = chars[..at].join("")
    after = chars[at..].join("")
    text = "{before}\r{after}"
    if after.starts_with("\n") {
      expect Table.parse(text) == Table.parse(form_cleanup)
    } else {
      expect Table.parse(text) fails :unreadable(before.count("\n") + 1)
    }
  }
}

test "Unicode's other line breaks make their line unreadable, and start no new one" {
  char = each('\u{b}', '\u{c}', '\u{85}', '\u{2028}', '\u{2029}')
  expect Table.parse("# note{char}delete 'a'\nend") fails :unreadable(1)
  expect Table.parse("replace 'a' with \"b{char}\"\nend") fails :unreadable(1)
  expect Table.parse("delete 'b'\ndelete '{char}'\nend") fails :unreadable(2)
  expect Table.parse("end\n# done{char}") fails :unreadable(2)
}

test "another line break comes before its own line's other problem, and after an earlier line's" {
  expect Table.parse("delete 'z'..'a' # a\u{2028}b\nend") fails :unreadable(1)
  expect Table.parse("delete 'z'..'a'\n# a\u{2028}b\nend") fails :backward_range(1)
}

test "a comment can't start directly after a replacement's closing quote" {
  line = each(`replace '↑' with "<a href="#top">"`, `replace 'x' with "a"#why`)
  expect Table.parse("{line}\nend") fails :unreadable(1)
}

test "a comment after an empty replacement needs a space or a tab before it too" {
  expect Table.parse("replace 'x' with \"\"#why\nend") fails :unreadable(1)
  expect Table.parse("replace 'x' with \"\"\t#why\nend").to_text() == "delete U+0078\nend\n"
}

// After a quote and a blank, nothing can tell the rest of a replacement from a comment.
test "what's typed between quotes is read whole or refused, unless a blank follows a quote" {
  parts = ["", "a", " ", `"`, "'", "#", `\`]
  typed = "{each(parts)}{each(parts)}{each(parts)}{each(parts)}"
  text = "replace 'x' with \"{typed}\"\nend"
  if not typed.has('"') {
    expect Table.parse(text).apply("x") == typed
  } else if not typed.contains(`" `) {
    expect Table.parse(text) fails :unreadable(1)
  }
}

test "a conflict names both lines and the character" {
  expect Table.parse(
    "delete 'x'\nthen\n# letters\nshift 'a'..'z' to 'A'\n\ndelete 'q'\nend\n"
  ) fails :conflict(Conflict { earlier: 4, later: 6, char: 'q' })

  apart = Table.parse("delete 'x'\nthen\n# letters\nshift 'a'..'z' to 'A'\nthen\ndelete 'q'\nend\n")
  expect apart.apply("xqa") == "QA"
}

test "the first pass with a conflict is the one reported" {
  text = "then\ndelete 'z'\nshift 'z' to 'y'\nthen\ndelete 'a'\nshift 'a' to 'b'\nend"
  expect Table.parse(text) fails :conflict(Conflict { earlier: 2, later: 3, char: 'z' })
}

test "a wrong line comes first, then a missing end, and then a conflict" {
  start = "delete 'a'\nshift 'a' to 'b'\nthen\n"
  too_far = "shift 'a'..'c' to U+10FFFE"
  expect Table.parse("{start}delete 'z'..'a'\n{too_far}\noops\n") fails :backward_range(4)
  expect Table.parse("{start}\n{too_far}\noops\n") fails :shift_too_far(5)
  expect Table.parse("{start}\n\noops\n") fails :unreadable(6)
  expect Table.parse("{start}\n\n\n") fails :missing_end
  expect Table.parse("{start}\n\nend\n") fails :conflict(Conflict {
    earlier: 1,
    later: 2,
    char: 'a',
  })
}

test "a text's problems are worded for people" {
  conflict = TextProblem.conflict(Conflict { earlier: 4, later: 6, char: 'q' })
  expect "{conflict}" == "lines 4 and 6 give U+0071 different results"
  expect "{TextProblem.unreadable(3)}" == "line 3 is unreadable"
  expect "{TextProblem.backward_range(4)}" == "the range on line 4 ends before it starts"
  expect "{TextProblem.shift_too_far(5)}" == "line 5 shifts characters past U+10FFFF"
  expect "{TextProblem.missing_end}" == "the text has no `end`, so it may have been cut short"
  expect "{TextProblem.too_large}" == "the text's passes compose to a table that's too large"
}
