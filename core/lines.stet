// Reads one line of a text of passes. Each `read_` function takes its part from the front of
// `rest`, or returns none if that part isn't there, and then the whole line is unreadable.

import ./ranges { Range }
import ./rules { Rule }

// A line with just a comment is blank.
pub type Line = blank | rule(Rule) | then | end | unreadable

const blanks = ascii_set(" \t")
const hex_digits = ascii_set("0123456789ABCDEFabcdef")

// The text has no line ending. Its rule may still be backward, or shift too far.
pub fn Line.parse(text: Str) -> Line {
  var rest = text.trim_start_chars(blanks)
  line = read_line(edit rest) else return :unreadable
  rest = rest.trim_start_chars(blanks)
  if rest.is_empty() or rest.starts_with("#") { line } else { :unreadable }
}

fn read_line(edit rest: Str) -> Line? {
  if accept(edit rest, "shift") { return :rule(try read_shift(edit rest)) }
  if accept(edit rest, "replace") { return :rule(try read_replace(edit rest)) }
  if accept(edit rest, "delete") { return :rule(try read_delete(edit rest)) }
  if accept(edit rest, "then") { return :then }
  if accept(edit rest, "end") { return :end }
  :blank
}

fn read_shift(edit rest: Str) -> Rule? {
  range = try read_range(edit rest)
  if not accept_between_blanks(edit rest, "to") { return none }
  Rule { range, change: :shift(try read_char(edit rest)) }
}

fn read_replace(edit rest: Str) -> Rule? {
  range = try read_range(edit rest)
  if not accept_between_blanks(edit rest, "with") { return none }
  Rule { range, change: :replace(try read_text(edit rest)) }
}

fn read_delete(edit rest: Str) -> Rule? {
  Rule { range: try read_range(edit rest), change: :delete }
}

// A range follows a keyword, so this takes the blanks between them too.
fn read_range(edit rest: Str) -> Range? {
  if not accept_blanks(edit rest) { return none }
  first = try read_char(edit rest)
  if not accept(edit rest, "..") { return Range { first, last: first } }
  Range { first, last: try read_char(edit rest) }
}

fn read_char(edit rest: Str) -> Char? {
  if not accept(edit rest, "'") { return read_code(edit rest) }
  char = try rest.next_char()
  if char != '\r' and accept(edit rest, "'") { char } else { none }
}

fn read_code(edit rest: Str) -> Char? {
  if not accept(edit rest, "U+") { return none }
  digits = rest.bytes[..rest.bytes.skip(0, hex_digits)]
  if digits.size < 4 or digits.size > 6 { return none }
  rest = rest.trim_start_chars(hex_digits)
  Char.of(try u32.of(try digits.parse_digits(16)))
}

fn read_text(edit rest: Str) -> Text? {
  if accept(edit rest, "[") { return read_codes(edit rest) }
  if not accept(edit rest, "\"") { return none }
  (quoted, after) = rest.cut('"')
  rest = try after
  if quoted.has('\r') { none } else { quoted }
}

// Reads from just after an opening bracket to just after the closing one.
fn read_codes(edit rest: Str) -> Text? {
  var text = ""
  rest = rest.trim_start_chars(blanks)
  while not accept(edit rest, "]") {
    text.push_char(try read_code(edit rest))
    if not accept_blanks(edit rest) and not rest.starts_with("]") { return none }
  }

  text
}

// Takes `word` from the front of `rest`, and says whether it was there.
fn accept(edit rest: Str, word: Str) -> Bool {
  rest = rest.strip_prefix(word) else return false
  true
}

fn accept_blanks(edit rest: Str) -> Bool {
  size = rest.size
  rest = rest.trim_start_chars(blanks)
  rest.size < size
}

fn accept_between_blanks(edit rest: Str, word: Str) -> Bool {
  accept_blanks(edit rest) and accept(edit rest, word) and accept_blanks(edit rest)
}
