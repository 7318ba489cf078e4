// Passes and helpers that several of the scripts use.

import charmap { Rule, Table }

pub fn char(code: Int) -> Char { Char.of(u32(code)) else panic("the code is a character's") }

pub fn tables_of(passes: [List<Rule>]) -> List<Table> { passes.map(pass => Table.new(pass)) }

// Writes the passes as they were declared, with their overlaps.
pub fn text_of(passes: [List<Rule>]) -> Text {
  passes.map(pass => pass.map(rule => "{rule}\n").join("")).join("then\n") + "end\n"
}

// Each pass folds the upper half of a range onto its lower half. They compose to 2^count - 1 rules.
pub fn folds(count: Int) -> List<List<Rule>> {
  List.filled_by(count, n => {
    half = 1 << (count - n)
    [Rule.shift(char(0x1_0000 + half), char(0x1_0000 + 2 * half - 1), char(0x1_0000))]
  })
}

// Each pass replaces the next character from U+20000 with the one after it and a dot. They compose
// to replacements of about count^2 / 2 characters in all.
pub fn chain(count: Int) -> List<List<Rule>> {
  List.filled_by(count, n => {
    [Rule.replace(char(0x2_0000 + n), char(0x2_0000 + n), "{char(0x2_0001 + n)}.")]
  })
}

// Every other character from `first`, so that their rules can't merge.
pub fn scattered(first: Int, count: Int) -> List<Char> {
  List.filled_by(count, n => char(first + 2 * n))
}
