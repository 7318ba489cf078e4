import charmap { Rule, Table }
import ./model { Sketch, Zone }

test "neighboring ranges that do the same are merged" {
  table =
    Table.new([Rule.shift('N', 'Z', 'n'), Rule.replace('M', 'M', "m"), Rule.shift('A', 'L', 'a')])
  expect table.rules() == [Rule.shift('A', 'Z', 'a')]
}

test "single characters with the same result are merged" {
  table =
    Table.new([Rule.shift('a', 'a', '-'), Rule.shift('b', 'b', '-'), Rule.replace('c', 'e', "-")])
  expect table.rules() == [Rule.replace('a', 'e', "-")]
}

test "ranges are merged across the surrogates" {
  table = Table.new([Rule.delete('a', '\u{d7ff}'), Rule.replace('\u{e000}', '\u{10ffff}', "")])
  expect table.rules() == [Rule.delete('a', '\u{10ffff}')]
}

test "characters that end up unchanged are left out" {
  rot13 = Table.new([Rule.shift('a', 'm', 'n'), Rule.shift('n', 'z', 'a')])
  expect rot13.then(rot13).rules() == []
  expect Table.new([Rule.replace('0', '9', "5")]).rules()
    == [Rule.replace('0', '4', "5"), Rule.replace('6', '9', "5")]
}

test "a range is split where the next pass treats its parts differently" {
  narrow = Table.new([Rule.shift('！', '～', '!')])
  expect narrow.then(Table.new([Rule.delete('0', '9')])).rules() == [
    Rule.delete('0', '9'),
    Rule.shift('！', '\u{ff0f}', '!'),
    Rule.delete('０', '９'),
    Rule.shift('：', '～', ':'),
  ]
}

// Says whether one rule could give these results to neighboring characters.
fn fit_one_rule(results: [Text]) -> Bool {
  if results.all(each => each == results[0]) { return true }
  for i in 1..results.size {
    [before] = results[i - 1].char_list() else return false
    next = model.next_char(before) else return false
    if results[i] != "{next}" { return false }
  }

  true
}

// Tries every way to cut the characters that change into ranges.
fn fewest_rules(chars: [Char], results: [Text]) -> Int {
  var fewest: List<Int> = [0]
  for end in 1..=chars.size {
    var best = fewest[end - 1] + Int(results[end - 1] != "{chars[end - 1]}")
    for start in reverse 0..end {
      if results[start] == "{chars[start]}" { break }
      if fit_one_rule(results[start..end]) { best = min(best, fewest[start] + 1) }
    }

    fewest.push(best)
  }

  fewest[chars.size]
}

test "a table has the fewest rules that could work" (zone: Zone, sketches: [List<Sketch>; 3]) {
  passes = sketches.map(each => zone.pass(each))
  results = zone.chars().map(char => model.run_all(passes, "{char}"))
  rules = Table.compose(passes.map(pass => Table.new(pass))).rules()
  expect rules.size == fewest_rules(zone.chars(), results)
  expect zone.chars().map(char => model.run(rules, "{char}")) == results
}

test "the rules don't depend on how a table was made" (zone: Zone, sketches: [List<Sketch>; 3]) {
  table = Table.compose(sketches.map(each => Table.new(zone.pass(each))))
  listed = zone.chars().map(char => Rule.replace(char, char, table.apply("{char}")))
  expect Table.new(listed).rules() == table.rules()
  expect Table.new(table.rules()).rules() == table.rules()
}
