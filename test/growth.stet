// Checks by the clock that composing many passes doesn't take the square of their number.

import charmap { Rule, Table }

// Making an input this many times as large takes about as many times as long, or a little more.
// Work that grows with its square takes a thousand times as long, so a busy machine has room.
const growth = 32
const allowed_slowdown = 250

fn nth_char(n: Int) -> Char {
  Char.of(u32(0x2_0000 + n)) else panic("there are enough of them")
}

// The best of several tries leaves out the time that other programs took.
fn time_to_compose(count: Int) -> Duration {
  var tables = List<Table>()
  for n in 0..count {
    tables.push(Table.new([Rule.replace(nth_char(n), nth_char(n), "w{n} ")]))
  }

  var best: Duration = 1h
  for _ in 0..3 {
    start = Clock.monotonic()
    if Table.compose(tables).rules().size != count { panic("wrong answer") }
    best = min(best, Clock.monotonic() - start)
  }

  best
}

fn main() {
  small = time_to_compose(250)
  large = time_to_compose(250 * growth)
  if large > small * allowed_slowdown { panic("composing went from {small} to {large}") }
}
