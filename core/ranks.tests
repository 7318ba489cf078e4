test "ranks number every character in order, without a gap" {
  var next = 0
  for code in 0..=0x10_ffff {
    char = Char.of(u32(code)) else continue
    expect rank(char) == next and char_at(next) == char
    next += 1
  }

  expect next == char_count
}

test "a text comes back from its ranks" (text: Text) { expect text_of(ranks_of(text)) == text }

expect ranks_of("a\u{d7ff}\u{e000}") == [97, 0xd7ff, 0xd800]
