// A slow reader, written from the format's description. Unlike the package's, it splits each line
// into words first, and then looks at whole words. Of the package's functions it uses only
// `Table.new`, since a pass in a text has to do what it would do in code.

import charmap { Change, Conflict, Range, Rule, Table, TextProblem }

type Statement = nothing | rule(Rule) | keyword(Text)

// Says what a text should read as, or why it should be refused. Each pass is declared in code.
pub fn expected_passes(lines: [Text]) -> List<Table> fails TextProblem {
  var passes: List<List<(Size, Rule)>> = [[]], has_end = false
  for at, line in lines {
    statement = statement_of(line) else fail :unreadable(at + 1)
    if has_end and statement != :nothing { fail :unreadable(at + 1) }
    if statement == :keyword("end") { has_end = true }
    if statement == :keyword("then") { passes.push([]) }
    :rule(rule) = statement else continue
    passes[passes.size - 1].push((at + 1, rule))
    _ = Table.new([rule]) catch problem {
      fail if problem is :backward_range(_) {
        :backward_range(at + 1)
      } else {
        :shift_too_far(at + 1)
      }
    }
  }

  if not has_end { fail :missing_end }
  var tables = List<Table>()
  for pass in passes {
    tables.push(Table.new(pass.map(((_, rule)) => rule)) catch problem {
      :conflict(Conflict { earlier, later, char }) = problem else panic("each rule is valid")
      fail :conflict(Conflict { earlier: pass[earlier].0, later: pass[later].0, char })
    })
  }

  tables
}

// Returns none if the line is unreadable.
fn statement_of(line: Str) -> Statement? {
  if line.char_list().any(char => Int(char) is 0xb..=0xd | 0x85 | 0x2028 | 0x2029) { return none }
  match try words_of(line.char_list()) {
    [] => :nothing
    ["then"] => :keyword("then")
    ["end"] => :keyword("end")
    ["delete", range] => rule_of(range, :delete)
    ["shift", range, "to", to] => rule_of(range, :shift(try char_of(to)))
    ["replace", range, "with", text] => rule_of(range, :replace(try text_of(text)))
    else => none
  }
}

// Blanks and comments don't count inside quotes or brackets. Returns none if a comment touches a
// word that ends in a double quote.
fn words_of(chars: [Char]) -> List<Text>? {
  var words = List<Text>(), word = "", at = 0
  while chars.get(at) is some(char) and char != '#' {
    after = chars[at + 1..]
    size = match char {
      '\'' => min(3, chars.size - at)
      '"' => (after.find('"') else -1) + 2
      '[' => (after.find(']') else -1) + 2
      else => 1
    }

    if char is ' ' | '\t' {
      words.push(replace(edit word, ""))
    } else {
      word.add(joined(chars[at..at + size]))
    }

    at += size
  }

  if at < chars.size and word.ends_with(`"`) { return none }
  (words + [word]).filter(each => each != "")
}

fn joined(chars: [Char]) -> Text { chars.map(char => "{char}").join("") }

fn rule_of(word: Str, change: Change) -> Statement? {
  if char_of(word) is some(only) {
    return :rule(Rule { range: Range { first: only, last: only }, change })
  }

  (first, last) = word.cut_text("..")
  :rule(Rule { range: Range { first: try char_of(first), last: try char_of(try last) }, change })
}

fn char_of(word: Str) -> Char? {
  ['\'', char, '\''] = word.char_list() else return code_of(word)
  if char is '\r' | '\n' { none } else { char }
}

fn code_of(word: Str) -> Char? {
  digits = (try word.strip_prefix("U+")).char_list()
  if digits.size is not 4..=6 { return none }
  var code = 0
  for digit in digits { code = code * 16 + try digit.to_digit(16) }

  if code is 0xd800..=0xdfff or code > 0x10_ffff { none } else { Char.of(u32(code)) }
}

fn text_of(word: Str) -> Text? {
  if word.strip_prefix("[")?.strip_suffix("]") is some(inside) {
    codes = inside.replace("\t", " ").split(' ').filter(code => code != "").map(code => copy code)
    chars = codes.filter_map(code => code_of(code))
    return if chars.size == codes.size { joined(chars) } else { none }
  }

  inside = try word.strip_prefix("\"")?.strip_suffix("\"")
  if inside.char_list().any(char => char is '"' | '\r' | '\n') { none } else { inside }
}
