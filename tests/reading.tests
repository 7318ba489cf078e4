// What an accepted text reads as. The texts that aren't accepted are in refusals.tests.

import charmap { Rule, Table }

pub const form_cleanup = """
  # Form cleanup
  shift '！'..'～' to '!'   # wide forms
  then
  delete U+0000..U+001f
  then
  shift 'A'..'Z' to 'a'
  replace 'ß' with "ss"
  end

  """

test "a text reads as its passes" {
  expect Table.parse_passes(form_cleanup) == [
    Table.new([Rule.shift('！', '～', '!')]),
    Table.new([Rule.delete('\0', '\u{1f}')]),
    Table.new([Rule.shift('A', 'Z', 'a'), Rule.replace('ß', 'ß', "ss")]),
  ]
}

test "a text reads as the table that its passes compose to" {
  table = Table.parse(form_cleanup)
  expect table.apply("Ｇroß\t４２") == "gross42"
  expect table.stability() == :stable
  expect table.to_text() == """
    delete U+0000..U+001F
    shift U+0041..U+005A to U+0061
    replace U+00DF with "ss"
    shift U+FF01..U+FF20 to U+0021
    shift U+FF21..U+FF3A to U+0061
    shift U+FF3B..U+FF5E to U+005B
    end

    """
}

test "a text may have a byte order mark, CRLF, tabs, and anything in quotes" {
  text = "\u{feff}replace '#' with \"# '\" #why\r\n\tshift ''' to '\"' \r\ndelete ' '\r\n"
    + "replace '.'..'.' with [ U+002e\tU+01F600 ]\r\nend"
  expect Table.parse_passes(text).size == 1
  expect Table.parse(text).apply("a #'.") == "a# '\".😀"
}

test "a pass may be empty" {
  expect Table.parse_passes("end") == [Table.identity()]
  expect Table.parse_passes("then\nthen\nend\n\n# done\n") == List.filled(3, Table.identity())
  expect Table.parse(each("end", "then\nthen\nend\n\n# done\n")).to_text() == "end\n"
}

// In UTF-8, Å ends as U+0085 does, and … starts as U+2028 does.
test "a line break may be named by its code, and characters with similar bytes are allowed" {
  expect Table.parse("delete U+2028..U+2029 # Å\ndelete '…'\nend").apply("a\u{2028}…b") == "ab"
}

test "a comment needs no space before it, except after a replacement's closing quote" {
  text = """
    replace 'x' with "#a" # the "a"
    delete '"'#why
    replace 'y' with [U+0062]#why
    end#done
    """
  expect Table.parse(text).apply(`x"y`) == "#ab"
}
