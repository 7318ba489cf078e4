// Exactly how a table is written.

import charmap { Rule, Table }
import ./model { Sketch, Zone }

test "a table is written as its listed rules, and then end" {
  table = Table.new([
    Rule.replace('ß', 'ß', "ss"),
    Rule.shift('A', 'Z', 'a'),
    Rule.delete('\0', '\u{1f}'),
    Rule.replace('\u{1f600}', '\u{10ffff}', "\n"),
  ])

  expect table.to_text() == """
    delete U+0000..U+001F
    shift U+0041..U+005A to U+0061
    replace U+00DF with "ss"
    replace U+1F600..U+10FFFF with [U+000A]
    end

    """
}

test "a table is written in its own form, and not as it was read" {
  text = "replace 'a'..'c' with \"b\"\nreplace 'x' with []\nreplace 'y' with \"\"\n"
    + "shift U+D7FF..U+E000 to U+10FFFE\nend"
  expect Table.parse(text).to_text() == """
    shift U+0061 to U+0062
    shift U+0063 to U+0062
    delete U+0078..U+0079
    shift U+D7FF..U+E000 to U+10FFFE
    end

    """
}

test "a plain replacement is written in quotes, and ranges and shifts in codes" {
  text = "shift 'A'..'Z' to 'a'\nreplace 'ß' with \"ss\"\ndelete U+0000..U+001F\nend"
  expect Table.parse(text).to_text() == """
    delete U+0000..U+001F
    shift U+0041..U+005A to U+0061
    replace U+00DF with "ss"
    end

    """
}

test "a replacement is quoted however it was read or composed" {
  text = "replace U+FB03 with [U+0066 U+0066 U+0069]\nreplace '™' with \"(TM)\"\n"
    + "replace '…' with \"...\"\nthen\nshift 'A'..'Z' to 'a'\nend"
  expect Table.parse(text).to_text() == """
    shift U+0041..U+005A to U+0061
    replace U+2026 with "..."
    replace U+2122 with "(tm)"
    replace U+FB03 with "ffi"
    end

    """
}

test "spaces are quoted, and deletions and shifts are still written as those" {
  text = "replace U+2000..U+200A with [U+0020]\nreplace U+3000 with \" \"\n"
    + "replace '≈' with [U+007E U+007E]\nreplace '&' with \" and \"\nreplace U+00AD with \"\"\nend"
  expect Table.parse(text).to_text() == """
    replace U+0026 with " and "
    delete U+00AD
    replace U+2000..U+200A with " "
    replace U+2248 with "~~"
    shift U+3000 to U+0020
    end

    """
}

test "a replacement with an invisible or look-alike character is written wholly in brackets" {
  text = "replace '½' with \"1\u{2044}2\"\nreplace 'a' with [U+001F U+0020]\n"
    + "replace 'b' with [U+007E U+007F]\nend"
  expect Table.parse(text).to_text() == """
    replace U+0061 with [U+001F U+0020]
    replace U+0062 with [U+007E U+007F]
    replace U+00BD with [U+0031 U+2044 U+0032]
    end

    """
}

// Quotes have no escapes, so in quotes this one would be refused when it's read back.
test "a replacement with a double quote is written in brackets" {
  table = Table.new([Rule.replace('x', 'x', `a"#b`)])
  expect table.to_text() == "replace U+0078 with [U+0061 U+0022 U+0023 U+0062]\nend\n"
}

test "a double quote is written in brackets until a later pass replaces it" {
  straighten = "replace U+201C..U+201D with [U+0022]"
  expect Table.parse("{straighten}\nend\n").to_text() == "{straighten}\nend\n"
  expect Table.parse("{straighten}\nthen\nreplace '\"' with \"&quot;\"\nend").to_text() == """
    replace U+0022 with "&quot;"
    replace U+201C..U+201D with "&quot;"
    end

    """
}

test "the table that changes nothing is written as just end" {
  expect Table.identity().to_text() == "end\n"
}

test "equal tables are written identically" (zone: Zone, sketches: List<Sketch>) {
  pass = zone.pass(sketches)
  one_at_a_time = zone.chars().map(char => Rule.replace(char, char, model.run(pass, "{char}")))
  expect Table.new(one_at_a_time).to_text() == Table.new(pass).to_text()
}
