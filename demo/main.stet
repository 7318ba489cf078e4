// Cleans up a form's input in one pass, and shows why the order of the passes matters.

import charmap { Rule, Table }

fn main() {
  narrow = Table.new([Rule.shift('！', '～', '!'), Rule.replace('\u{3000}', '\u{3000}', " ")])
  digits = Table.new([Rule.shift('٠', '٩', '0'), Rule.shift('०', '९', '0')])
  controls = Table.new([Rule.delete('\0', '\u{1f}'), Rule.delete('\u{7f}', '\u{9f}')])
  lower = Table.new([Rule.shift('A', 'Z', 'a'), Rule.replace('ß', 'ß', "ss")])

  cleanup = Table.compose([narrow, digits, controls, lower])
  Console.print("The four passes as one:")
  for rule in cleanup.rules() { Console.print("  {rule}") }

  Console.print("Cleaned: {cleanup.apply("Ｇroße\u{3000}Straße\u{7} ４٢")}")
  Console.print("Becomes 7: {cleanup.sources_of("7")}")
  Console.print("Lets in a <: {cleanup.sources_containing('<')}")
  report_stability(cleanup)

  reordered = Table.compose([lower, narrow, digits, controls])
  Console.print("Folding case first differs at {cleanup.differences(reordered)}")
  report_stability(reordered)

  _ = Table.new([Rule.shift('A', 'Z', 'a'), Rule.delete('X', '_')]) catch problem {
    Console.print("Refused: {problem}")
  }
}

fn report_stability(table: Table) {
  match table.stability() {
    :stable => Console.print("It's stable.")
    :unstable(char) => {
      once = table.apply("{char}")
      Console.print("It's unstable: {char} becomes {once}, and then {table.apply(once)}.")
    }
  }
}
