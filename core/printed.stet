// Says exactly how characters, ranges, rules and tables print. Only the proofs use this.

import ./ranges { Range }
import ./rules { Rule }

pub spec fn printed_code(code: Int) -> [u8] {
  opaque

  claim 6 <= result.size <= 8 and result[0] == 'U' and result[1] == '+'
  claim every at in 2..result.size { result[at] is '0'..='9' | 'A'..='F' }
  claim if 0 <= code <= 0x10_ffff { value_of_digits(result[2..], 16) == code }

  "U+" + last_hex_digits(code, if code < 0x1_0000 { 4 } else if code < 0x10_0000 { 5 } else { 6 })
}

spec fn last_hex_digits(number: Int, count: Int) -> [u8] {
  require count >= 0
  decreases count
  claim result.size == count and every digit in result { digit is '0'..='9' | 'A'..='F' }
  claim if 0 <= number < (16).power(count) { value_of_digits(result, 16) == number }

  if count == 0 { return [] }
  last_hex_digits(number / 16, count - 1) + ["0123456789ABCDEF"[number.floor_mod(16)]]
}

pub spec fn printed_codes(codes: [Int]) -> [u8] { codes.map(printed_code).join(" ") }

pub spec fn printed_range(range: Range) -> [u8] {
  first = printed_code(Int(range.first))
  if range.first == range.last { first } else { first + ".." + printed_code(Int(range.last)) }
}

pub spec fn is_printable(text: [u8]) -> Bool {
  every byte in text { 0x20 <= byte <= 0x7e }
}

pub spec fn in_brackets(text: [u8]) -> [u8] { "[" + printed_codes(utf8_chars(text)) + "]" }

pub spec fn printed_replacement(text: [u8]) -> [u8] {
  if is_printable(text) and not text.has('"') { "\"" + text + "\"" } else { in_brackets(text) }
}

pub spec fn printed_rule(rule: Rule) -> [u8] {
  range = printed_range(rule.range)
  match rule.change {
    :shift(to) => "shift " + range + " to " + printed_code(Int(to))
    :replace(text) => "replace " + range + " with " + printed_replacement(text)
    :delete => "delete " + range
  }
}

// Says whether the line is the rule as it prints, or as earlier versions saved it, which put every
// replacement in brackets.
pub spec fn spells(line: [u8], rule: Rule) -> Bool {
  line == printed_rule(rule)
    or (rule.change is :replace(text)
      and line == "replace " + printed_range(rule.range) + " with " + in_brackets(text))
}

pub spec fn printed_lines(rules: [Rule]) -> [u8] {
  rules.flat_map(rule => printed_rule(rule) + "\n")
}

// A code has one spelling in capitals, with no zeros in front but those that make four digits.
pub proof fn digits_print_code(digits: [u8], code: Int) {
  require every digit in digits { digit is '0'..='9' | 'A'..='F' }
  require value_of_digits(digits, 16) == code and 0 <= code <= 0x10_ffff
  require digits.size == 4 or (4 < digits.size <= 16 and code >= 1 << (4 * (digits.size - 1)))
  claim "U+" + digits == printed_code(code)

  digits_follow_from_value(digits)
}

proof fn digits_follow_from_value(digits: [u8]) {
  require every digit in digits { digit is '0'..='9' | 'A'..='F' }
  claim digits == last_hex_digits(value_of_digits(digits, 16), digits.size)
  claim value_of_digits(digits, 16) < (16).power(digits.size)

  if digits.size > 0 { digits_follow_from_value(digits[..digits.size - 1]) }
}

pub proof fn case_keeps_value(a: [u8], b: [u8]) {
  require a.size == b.size and every at in 0..a.size { digit_of(a[at]) == digit_of(b[at]) }
  claim value_of_digits(a, 16) == value_of_digits(b, 16)

  if a.size > 0 { case_keeps_value(a[..a.size - 1], b[..b.size - 1]) }
}

pub proof fn first_code_is_printed_first(codes: [Int]) {
  require codes.size > 0
  claim printed_codes(codes)
    == printed_code(codes[0]) + if codes.size == 1 { "" } else { " " + printed_codes(codes[1..]) }
  claim printed_codes(codes).size > 0 and printed_codes(codes)[0] == 'U'

  if codes.size > 1 { first_code_is_printed_first(codes[..codes.size - 1]) }
}

pub proof fn rule_is_printable(rule: Rule) { claim is_printable(printed_rule(rule)) }

pub proof fn lines_are_printable(rules: [Rule]) {
  claim every byte in printed_lines(rules) { byte is ' '..='~' | '\n' }

  if rules.last() is some(last) {
    lines_are_printable(rules[..rules.size - 1])
    rule_is_printable(last)
  }
}

pub proof fn spellings_are_printable(line: [u8], rule: Rule) {
  claim if spells(line, rule) { is_printable(line) }
}

// Each character of a replacement takes at least a byte to print.
pub proof fn lines_outweigh_their_rules(rules: [Rule]) {
  claim rules.sum(rule => rule.weight()) <= printed_lines(rules).size

  if rules.last() is some(last) {
    lines_outweigh_their_rules(rules[..rules.size - 1])
    if last.change is :replace(text) {
      codes_take_bytes(utf8_chars(text))
      characters_take_bytes(text)
    }
  }
}

proof fn codes_take_bytes(codes: [Int]) {
  claim codes.size <= printed_codes(codes).size

  if codes.size > 0 { codes_take_bytes(codes[..codes.size - 1]) }
}

proof fn characters_take_bytes(text: [u8]) {
  claim utf8_chars(text).size <= text.size

  if text.size > 0 and utf8_whole(text, 0) { characters_take_bytes(text[utf8_width(text[0])..]) }
}
