// Reads one line of a text of passes. Each `read_` function takes its part from the front of
// `rest`, or returns none if that part isn't there, and then the whole line is unreadable.

import ./printed {
  in_brackets, printed_code, printed_codes, printed_range, printed_replacement, spells,
}
import ./ranges { Range }
import ./rules { Rule }

// A line with just a comment is blank.
pub type Line = blank | rule(Rule) | then | end | unreadable

const blanks = ascii_set(" \t")
const hex_digits = ascii_set("0123456789ABCDEFabcdef")

// The text has no line ending. Its rule may still be backward, or shift too far.
pub fn Line.parse(text: Str) -> Line {
  claim every rule: Rule {
    if spells(text, rule) { result == :rule(rule) }
  } by {
    printed.spellings_are_printable(text, rule)
  }

  claim if text == "end" { result is :end }
  claim if result is :end { text.trim_start_chars(blanks).starts_with("end") }
  claim if has_stray_break(text) { result is :unreadable }

  // Nothing is passed over but blanks and a comment.
  claim (result is :blank)
    == (not has_stray_break(text)
      and text.bytes.first_where(byte => byte is not ' ' | '\t') is none | some('#'))

  // Some editors show what follows such a break as a new line, so not even a comment may hold one.
  if has_stray_break(text) { return :unreadable }

  var rest = text.trim_start_chars(blanks)
  line = read_line(edit rest) else return :unreadable
  rest = rest.trim_start_chars(blanks)
  if is_finished(rest) { line } else { :unreadable }
}

// Says whether nothing is left of the line, apart from a comment.
fn is_finished(rest: Str) -> Bool { rest.is_empty() or rest.starts_with("#") }

// Looks for the line breaks that the format doesn't allow. An LF isn't one, and a line never holds
// one, since that's where the text was split.
fn has_stray_break(text: Str) -> Bool {
  claim if printed.is_printable(text) { not result }

  text.has('\r')
    or text.contains("\u{b}")
    or text.contains("\u{c}")
    or text.contains("\u{85}")
    or text.contains("\u{2028}")
    or text.contains("\u{2029}")
}

fn read_line(edit rest: Str) -> Line? {
  claim every rule: Rule {
    if spells(old rest, rule) { result == some(:rule(rule)) and rest == "" }
  }

  claim if old rest == "end" { result is some(:end) and rest == "" }
  claim if result is some(:end) { (old rest).starts_with("end") }
  claim if result is some(:blank) { rest == old rest }
  claim (result is some(:blank)) == (old rest == "" or (old rest).starts_with("#"))

  if is_finished(rest) { return :blank }
  if accept(edit rest, "shift") { return :rule(try read_shift(edit rest)) }
  if accept(edit rest, "replace") { return :rule(try read_replace(edit rest)) }
  if accept(edit rest, "delete") { return :rule(try read_delete(edit rest)) }
  if accept(edit rest, "then") { return :then }
  if accept(edit rest, "end") { return :end }
  none
}

fn read_shift(edit rest: Str) -> Rule? {
  claim every rule: Rule {
    if spells("shift" + old rest, rule) { result == rule and rest == "" }
  }

  range = try read_range(edit rest)
  if not accept_between_blanks(edit rest, "to") { return none }
  Rule { range, change: :shift(try read_char(edit rest)) }
}

fn read_replace(edit rest: Str) -> Rule? {
  claim every rule: Rule {
    if spells("replace" + old rest, rule) { result == rule and rest == "" }
  }

  range = try read_range(edit rest)
  if not accept_between_blanks(edit rest, "with") { return none }
  Rule { range, change: :replace(try read_text(edit rest)) }
}

fn read_delete(edit rest: Str) -> Rule? {
  claim every rule: Rule {
    if spells("delete" + old rest, rule) { result == rule and rest == "" }
  }

  Rule { range: try read_range(edit rest), change: :delete }
}

// A range follows a keyword, so this takes the blanks between them too.
fn read_range(edit rest: Str) -> Range? {
  claim every range: Range {
    if comes_next(old rest, " " + printed_range(range), " ") {
      result == range and old rest == " " + printed_range(range) + rest
    }
  }

  if not accept_blanks(edit rest) { return none }
  first = try read_char(edit rest)
  if not accept(edit rest, "..") { return Range { first, last: first } }
  Range { first, last: try read_char(edit rest) }
}

fn read_char(edit rest: Str) -> Char? {
  claim every char: Char {
    if comes_next(old rest, printed_code(Int(char)), " .]") {
      result == char and old rest == printed_code(Int(char)) + rest
    }
  }

  if not accept(edit rest, "'") { return read_code(edit rest) }
  char = try rest.next_char()
  if accept(edit rest, "'") { char } else { none }
}

fn read_code(edit rest: Str) -> Char? {
  claim every code in 0..=0x10_ffff {
    if code is not 0xd800..=0xdfff and comes_next(old rest, printed_code(code), " .]") {
      result is some(char) and Int(char) == code and old rest == printed_code(code) + rest
    }
  }

  if not accept(edit rest, "U+") { return none }
  digits = rest.bytes[..rest.bytes.skip(0, hex_digits)]
  if digits.size < 4 or digits.size > 6 { return none }
  rest = rest.trim_start_chars(hex_digits)
  Char.of(try u32.of(try digits.parse_digits(16)))
}

fn read_text(edit rest: Str) -> Text? {
  claim every text: Text {
    if old rest == printed_replacement(text) or old rest == in_brackets(text) {
      result == text and rest == ""
    }
  }

  if accept(edit rest, "[") { return read_codes(edit rest) }
  if not accept(edit rest, "\"") { return none }
  (quoted, after) = rest.cut('"')
  rest = try after

  // In `"<a href="#top">"`, the rest of the replacement would be lost as a comment.
  if rest.starts_with("#") { none } else { quoted }
}

// Reads from just after an opening bracket to just after the closing one.
fn read_codes(edit rest: Str) -> Text? {
  claim every whole: Text {
    if old rest == printed_codes(utf8_chars(whole)) + "]" { result == whole and rest == "" }
  }

  var text = ""
  rest = rest.trim_start_chars(blanks)
  while not accept(edit rest, "]") {
    invariant every whole: Text {
      if old rest == printed_codes(utf8_chars(whole)) + "]" {
        utf8_chars(text).is_prefix_of(utf8_chars(whole))
          and rest == codes_from(whole, utf8_chars(text).size)
      }
    }

    char = try read_listed_code(edit rest)
    proof utf8_push(text, Int(char))
    text.push_char(char)
  }

  prove every whole: Text {
    if utf8_chars(text) == utf8_chars(whole) { text == whole }
  } by {
    utf8_back(text, whole)
  }

  text
}

// Reads a code in brackets, and the blanks after it, which only the last one may do without.
fn read_listed_code(edit rest: Str) -> Char? {
  claim every whole: Text {
    every done in 0..utf8_chars(whole).size {
      if old rest == codes_from(whole, done) {
        result is some(char)
          and Int(char) == utf8_chars(whole)[done]
          and rest == codes_from(whole, done + 1)
      }
    }
  }

  prove every whole: Text {
    every done in 0..utf8_chars(whole).size {
      utf8_chars(whole)[done] is 0..=0xd7ff | 0xe000..=0x10_ffff
    }
  } by {
    codes_are_characters(whole)
  }

  prove every whole: Text {
    every done in 0..utf8_chars(whole).size {
      if rest == codes_from(whole, done) {
        comes_next(rest, printed_code(utf8_chars(whole)[done]), " .]")
      }
    }
  }

  char = try read_code(edit rest)
  if accept_blanks(edit rest) or rest.starts_with("]") { char } else { none }
}

// Takes `word` from the front of `rest`, and says whether it was there.
fn accept(edit rest: Str, word: Str) -> Bool {
  rest = rest.strip_prefix(word) else return false
  true
}

fn accept_blanks(edit rest: Str) -> Bool {
  size = rest.size
  rest = rest.trim_start_chars(blanks)
  rest.size < size
}

fn accept_between_blanks(edit rest: Str, word: Str) -> Bool {
  accept_blanks(edit rest) and accept(edit rest, word) and accept_blanks(edit rest)
}

// Says whether `rest` starts with `part`, and then ends or goes on with one of the `stops`.
spec fn comes_next(rest: [u8], part: [u8], stops: [u8]) -> Bool {
  rest.starts_with(part) and (rest.size == part.size or stops.has(rest[part.size]))
}

// What's left of a text's printed codes and their closing bracket, after some have been read.
spec fn codes_from(text: [u8], done: Int) -> [u8] {
  require 0 <= done <= utf8_chars(text).size
  claim result.size > 0
    and if done == utf8_chars(text).size { result == "]" } else { result[0] == 'U' }
  claim if done < utf8_chars(text).size {
    result
      == printed_code(utf8_chars(text)[done])
        + if done + 1 == utf8_chars(text).size {
          "]"
        } else {
          " " + printed_codes(utf8_chars(text)[done + 1..]) + "]"
        }
  }

  codes = utf8_chars(text)[done..]
  if codes.size > 0 { proof printed.first_code_is_printed_first(codes) }
  printed_codes(codes) + "]"
}

proof fn codes_are_characters(text: [u8]) {
  claim every code in utf8_chars(text) { code is 0..=0xd7ff | 0xe000..=0x10_ffff }

  if text.size > 0 and utf8_whole(text, 0) { codes_are_characters(text[utf8_width(text[0])..]) }
}
