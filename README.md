# charmap
A Stet package that translates, deletes and expands characters by tables of ranges. Several cleanup
passes can be composed into one compact table, which you can apply, compare with another, and check
for stability. The work depends on the number of ranges, and not on how wide they are.

Add it with `stet add PATH/TO/THIS/FOLDER text/charmap`, and then:

```stet
import text/charmap { Rule, Table }

fn main() {
  narrow = Table.new([Rule.shift('！', '～', '!')])
  controls = Table.new([Rule.delete('\0', '\u{1f}')])
  lower = Table.new([Rule.shift('A', 'Z', 'a'), Rule.replace('ß', 'ß', "ss")])

  cleanup = Table.compose([narrow, controls, lower])
  Console.print(cleanup.apply("Ｇroß\t４２"))  // gross42
  Console.print("{cleanup.sources_of("g")}")  // [U+0047, U+0067, U+FF27, U+FF47]
  Console.print("{cleanup.stability()}")  // stable

  // With the passes in another order, wide capitals are narrowed too late to be folded.
  reordered = Table.compose([lower, narrow, controls])
  Console.print("{cleanup.differences(reordered)}")  // [U+FF21..U+FF3A]
  if reordered.stability() is :unstable(char) { Console.print("{char}") }  // Ａ
}
```

demo/main.stet is a longer example.

## Calls
| Call | What it does |
|-|-|
| `Rule.shift(first, last, to)` | Turns `first` into `to`, the next character into the one after `to`, and so on. |
| `Rule.replace(first, last, text)` | Turns each character of the range into the whole text. |
| `Rule.delete(first, last)` | Removes each character of the range. |
| `Table.new(rules)` | Makes one pass. Its rules apply at once, and other characters are left alone. |
| `Table.identity()` | Makes the table that changes nothing. |
| `a.then(b)`, `Table.compose(tables)` | Make one table that does what the tables do in order. |
| `table.apply(text)` | Returns the translated text. |
| `table.rules()` | Returns the fewest rules that cover just the characters that change, in order. |
| `table.sources_of(text)` | Returns the characters that each become exactly that text. For `""`, those that are deleted. |
| `table.sources_containing(char)` | Returns the characters whose result has that character in it. |
| `a.differences(b)` | Returns the characters that the tables give different results. |
| `a == b` | Says whether the tables give the same output for every text. |
| `table.stability()` | Returns `:stable` if applying the table twice equals applying it once, and otherwise `:unstable(char)` with the first character that shows the difference. |

A character is one Unicode scalar value, so a rule can't match a sequence such as a letter and its
combining accent. Ranges include both ends, and step over the surrogates U+D800 to U+DFFF. Sets of
characters come back as the fewest `Range { first, last }` values, in order, and `range.has(char)`
tests one. A Rule has the fields `range` and `change`, which is `:shift(to)`, `:replace(text)` or
`:delete`.

Only `Table.new` can fail. Its `Problem` names rules by their positions, from 0:
- `:conflict(Conflict { earlier, later, char })`: two rules give `char` different results. Ranges may
  overlap where they agree.
- `:backward_range(index)`: a range ends before it starts.
- `:shift_too_far(index)`: a shift runs past U+10FFFF.

## Size and speed
There are no limits but memory. On the machine that it was written on, a typical table is applied to
English at about 600 MB/s, and to mixed scripts at about 280 MB/s. On a table with a separate rule
for all 1,112,064 characters, each call takes under half a second. `Table.compose` takes a tenth of
a second for 32,000 small passes, so use it for a long list, and not `then` in a loop.

Expansions can make composing cost more:
- A table holds each replacement in full, so passes that expand one another's output multiply their
  lengths. That text may be built even if another pass deletes it.
- Passes that multiply lengths are added one at a time, so thousands of them take seconds.
- A replacement is copied for each rule that leads to it. 100,000 rules that lead to one of 100,000
  characters take 3 seconds.

## What's proved
These hold for every table and every text. proved.stet states most of them about the text that
`apply` returns.
- A pass does to each character what its rules say, and leaves the others alone. A text's output is
  its characters' results, joined. The order of the rules changes neither the table nor whether the
  pass is accepted.
- A pass is refused exactly when it has one of the three problems, and the one reported is real.
  It's the first rule that's backward or shifts too far, and a conflict only if there's no such
  rule.
- A composed table gives exactly the same text as its passes run in order.
- A stable table never changes its own output. An unstable table's character is the first whose
  output changes when the table is applied again.
- `differences`, `sources_of` and `sources_containing` return exactly the characters described
  above, in ranges that are in order and don't touch. Tables are equal exactly when they have no
  differences, and then they give the same text.
- A table's `rules()` are accepted as a pass, and make an equal table. They are in order, don't
  overlap, and cover only characters that change. No pass that does so is shorter, and equal tables
  list the same rules. A replacement by nothing is listed as a deletion, and one character that
  becomes one character as a shift.
- Every call on a Table ends, and none panics, as long as memory lasts.
- The loops that walk through the characters, to compose, compare, find sources and check stability,
  go a range at a time. The number of their turns is limited by the size of the table's `rules()`,
  however wide the ranges are. That list can be longer than the pass that was declared. With n
  rules in it, `stability` and `sources_containing` take at most 2n + 2 turns. With n and m,
  `differences` and `==` take at most 6(n + m) + 8, and `then` (2n + 1)(2m + 1). `sources_of` uses
  the same loop as `differences`. Adding a range to a table takes at most three turns.

### Where the proofs stop
- They trust the standard library's own code.
- The limits on turns are the `decreases` lines of those loops. They don't cover the work inside a
  turn, how often `Table.compose` calls `then`, or a loop that's added later.
- Nothing says which conflict is reported when a pass has several.

## What's only tested
- That a whole call costs no more for wide ranges. test/wide_ranges.stet times each kind of call on
  them, and fails if one takes over a fiftieth of the time needed to visit every character.
- That a call doesn't take the square of its input's size, apart from the cases under "Size and
  speed". test/growth.stet times each kind of call as the rules, the passes or a replacement grow.
- How ranges, rules and problems are printed.

The tests also compare the calls with a model that works a character at a time, and run the package
at full size. That run checks its answers and prints its times, so the speeds under "Size and speed"
are measurements, which no test enforces. None of the promises above rests on a check at run time.
