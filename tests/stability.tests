import charmap { Rule, Stability, Table }
import ./model { Sketch, Zone }

test "folding case is stable" {
  table = Table.new([Rule.shift('A', 'Z', 'a'), Rule.replace('ß', 'ß', "ss")])
  expect table.stability() == :stable
  expect Table.identity().stability() == :stable
}

test "passes that are each stable can be unstable together" {
  lower = Table.new([Rule.shift('A', 'Z', 'a')])
  narrow = Table.new([Rule.shift('！', '～', '!')])
  expect lower.stability() == :stable and narrow.stability() == :stable
  expect lower.then(narrow).stability() == :unstable('Ａ')
  expect narrow.then(lower).stability() == :stable
}

test "escaping is unstable, since its output is escaped again" {
  expect Table.new([Rule.replace('&', '&', "&amp;")]).stability() == :unstable('&')
}

test "an expansion can be stable though all of its characters change" {
  expect Table.new([Rule.replace('a', 'a', "ab"), Rule.delete('b', 'b')]).stability() == :stable
}

test "a long replacement is checked without expanding it twice" {
  long = "a".repeat(200_000)
  expect Table.new([Rule.replace('a', 'a', long)]).stability() == :unstable('a')
  expect Table.new([Rule.replace('b', 'b', long)]).stability() == :stable
}

test "stability is the model's" (zone: Zone, sketches: [List<Sketch>; 2]) {
  passes = sketches.map(each => zone.pass(each))
  var expected = Stability.stable
  for char in reverse zone.chars() {
    once = model.run_all(passes, "{char}")
    if model.run_all(passes, once) != once { expected = :unstable(char) }
  }

  expect Table.compose(passes.map(pass => Table.new(pass))).stability() == expected
}
