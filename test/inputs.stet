// Passes and helpers that several of the scripts use.

import charmap { Rule, Table }

pub fn char(code: Int) -> Char { Char.of(u32(code)) else panic("the code is a character's") }

// The characters with these codes and those between, leaving out the surrogates.
pub fn chars_from(first: Int, last: Int) -> List<Char> {
  var chars = List<Char>()
  for code in first..=last {
    if Char.of(u32(code)) is some(each) { chars.push(each) }
  }

  chars
}

pub fn every_character() -> Text {
  var text = ""
  for each in chars_from(0, 0x10_ffff) { text.push_char(each) }

  text
}

pub fn tables_of(passes: [List<Rule>]) -> List<Table> { passes.map(pass => Table.new(pass)) }

// Writes the passes as they were declared, with their overlaps.
pub fn text_of(passes: [List<Rule>]) -> Text {
  passes.map(pass => pass.map(rule => "{rule}\n").join("")).join("then\n") + "end\n"
}

// Each pass folds the upper half of a range onto its lower half. They compose to 2^count - 1 rules.
pub fn folds(count: Int) -> List<List<Rule>> {
  List.filled_by(count, n => {
    half = 1 << (count - n)
    [Rule.shift(char(0x1_0000 + half), char(0x1_0000 + 2 * half - 1), char(0x1_0000))]
  })
}

// Each pass replaces the next character from U+20000 with the one after it and a dot. They compose
// to replacements of about count^2 / 2 characters in all.
pub fn chain(count: Int) -> List<List<Rule>> {
  List.filled_by(count, n => {
    [Rule.replace(char(0x2_0000 + n), char(0x2_0000 + n), "{char(0x2_0001 + n)}.")]
  })
}

// Two passes, in which `count` rules that can't merge each lead to a text of `count` characters.
pub fn copies(count: Int) -> List<List<Rule>> {
  to_a = scattered(0x2_0000, count).map(each => Rule.shift(each, each, 'a'))
  [to_a, [Rule.replace('a', 'a', "x".repeat(count))]]
}

// Every other character from `first`, so that their rules can't merge.
pub fn scattered(first: Int, count: Int) -> List<Char> {
  List.filled_by(count, n => char(first + 2 * n))
}
