// A slow version of the package that works a character at a time, and sketches to generate passes
// from. It uses the package's data types, and none of its functions.

import charmap { Change, Range, Rule }

// Generated rules stay inside ten neighboring characters, so that they often meet.
pub type Place = Int where 0 <= it < 10
pub type Zone = start | end_of_ascii | surrogate_gap | end
pub type Effect = shift(Place) | delete | one(Place) | two(Place, Place)
pub data Sketch { from: Place, to: Place, effect: Effect }

pub fn next_char(char: Char) -> Char? {
  if char == '\u{d7ff}' { '\u{e000}' } else { Char.of(u32(Int(char) + 1)) }
}

pub fn chars_in(range: Range) -> List<Char> {
  var chars = List<Char>(), next: Char? = range.first
  while next is some(char) and char <= range.last {
    chars.push(char)
    next = next_char(char)
  }

  chars
}

pub fn Zone.chars(self) -> List<Char> {
  chars_in(match self {
    :start => Range { first: '\0', last: '\u{9}' }
    :end_of_ascii => Range { first: '\u{7b}', last: '\u{84}' }
    :surrogate_gap => Range { first: '\u{d7fb}', last: '\u{e004}' }
    :end => Range { first: '\u{10fff6}', last: '\u{10ffff}' }
  })
}

// The zone's characters, and one that no generated rule touches.
pub fn Zone.probes(self) -> List<Char> { (@chars() + ['m']).sorted() }

// Shifts are cut short to stay in the zone.
pub fn Zone.rule(self, sketch: Sketch) -> Rule {
  chars = @chars()
  first = min(sketch.from, sketch.to)
  var last = max(sketch.from, sketch.to)
  if sketch.effect is :shift(to) { last = min(last, first + 9 - to) }
  change: Change = match sketch.effect {
    :shift(to) => :shift(chars[to])
    :delete => :delete
    :one(a) => :replace("{chars[a]}")
    :two(a, b) => :replace("{chars[a]}{chars[b]}")
  }

  Rule { range: Range { first: chars[first], last: chars[last] }, change }
}

// Makes a pass, by leaving out each rule that conflicts with an earlier one.
pub fn Zone.pass(self, sketches: [Sketch]) -> List<Rule> {
  var pass = List<Rule>()
  for sketch in sketches {
    rule = @rule(sketch)
    if not pass.any(earlier => conflict(earlier, rule)) { pass.push(rule) }
  }

  pass
}

// What a rule makes of a character, or none if it doesn't cover it.
pub fn result_of(rule: Rule, char: Char) -> Text? {
  if char < rule.range.first or char > rule.range.last { return none }
  match rule.change {
    :delete => ""
    :replace(text) => text
    :shift(to) => {
      var target = to
      for _ in 1..chars_in(Range { first: rule.range.first, last: char }).size {
        target = next_char(target) else panic("the shift stays among the characters")
      }

      "{target}"
    }
  }
}

pub fn has_conflict(pass: [Rule]) -> Bool { pass.any(a => pass.any(b => conflict(a, b))) }

fn conflict(a: Rule, b: Rule) -> Bool {
  chars_in(a.range).any(char => result_of(b, char) is some(text) and result_of(a, char) != text)
}

pub fn run(pass: [Rule], text: Str) -> Text {
  var output = ""
  for char in text.chars {
    results = pass.filter_map(rule => result_of(rule, char))
    if results.first() is some(first) { output.add(first) } else { output.push_char(char) }
  }

  output
}

pub fn run_all(passes: [List<Rule>], text: Str) -> Text {
  var output: Text = text
  for pass in passes { output = run(pass, output) }
  output
}

// Lists the characters of some ranges, and expects the ranges to be in order and not to touch.
pub fn chars_of(ranges: [Range]) -> List<Char> {
  for i in 1..ranges.size {
    expect next_char(ranges[i - 1].last) is some(gap) and gap < ranges[i].first
  }

  ranges.flat_map(range => chars_in(range))
}
