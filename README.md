# charmap
This is a Stet package for cleaning up text one character at a time, for example by narrowing wide
letters, unifying digits or removing control characters.

You describe each step of a cleanup as a *pass*, which is a list of rules that shift, replace or
delete ranges of characters. The package composes your passes into one compact *table* that does the
same as running them in order. You can apply a table to text, compare it with another, ask which
characters lead to a result, and check whether applying it twice changes anything more. The work
depends on the number of ranges, and not on how wide they are.

## Getting started
To see it work, run `stet run demo/main.stet` in this folder. The demo composes four passes, cleans
up a form's input, and shows why the order of the passes matters.

To use it yourself, make a program and add the package to it:

```sh
stet new cleaner tool empty
cd cleaner
stet add PATH/TO/THIS/FOLDER text/charmap
```

Put this in src/main.stet, and run it with `stet run src/main.stet`. The comments at the ends of the
lines show what it prints.

```stet
import text/charmap { Rule, Table }

fn main() {
  narrow = Table.new([Rule.shift('！', '～', '!')])
  controls = Table.new([Rule.delete('\0', '\u{1f}')])
  lower = Table.new([Rule.shift('A', 'Z', 'a'), Rule.replace('ß', 'ß', "ss")])

  cleanup = Table.compose([narrow, controls, lower])
  Console.print(cleanup.apply("Ｇroß\t４２"))  // gross42
  Console.print("{cleanup.sources_of("g")}")  // [U+0047, U+0067, U+FF27, U+FF47]
  Console.print("{cleanup.stability()}")  // stable

  // With the passes in another order, wide capitals are narrowed too late to be folded.
  reordered = Table.compose([lower, narrow, controls])
  Console.print("{cleanup.differences(reordered)}")  // [U+FF21..U+FF3A]
  if reordered.stability() is :unstable(char) { Console.print("{char}") }  // Ａ
}
```

## Calls
| Call | What it does |
|-|-|
| `Rule.shift(first, last, to)` | Turns `first` into `to`, the next character into the one after `to`, and so on. |
| `Rule.replace(first, last, text)` | Turns each character of the range into the whole text. |
| `Rule.delete(first, last)` | Removes each character of the range. |
| `Table.new(rules)` | Makes one pass. Its rules apply at once, and other characters are left alone. |
| `Table.identity()` | Makes the table that changes nothing. |
| `Table.parse_passes(text)` | Reads a text as the list of its passes, each a table. |
| `Table.parse(text)` | Reads a text as the one table that its passes compose to, unless that's too large. |
| `table.to_text()` | Writes the table's `rules()`, one to a line, and then `end`. Every line ends in LF. |
| `a.then(b)`, `Table.compose(tables)` | Make one table that does what the tables do in order. |
| `table.apply(text)` | Returns the translated text. |
| `table.rules()` | Returns the fewest rules that cover just the characters that change, in order. |
| `table.sources_of(text)` | Returns the characters that each become exactly that text. For `""`, those that are deleted. |
| `table.sources_containing(char)` | Returns the characters whose result has that character in it. |
| `a.differences(b)` | Returns the characters that the tables give different results. |
| `a == b` | Says whether the tables give the same output for every text. |
| `table.stability()` | Returns `:stable` if applying the table twice equals applying it once, and otherwise `:unstable(char)` with the first character that shows the difference. |

A character is one Unicode scalar value, so a rule can't match a sequence such as a letter and its
combining accent. Ranges include both ends, and step over the surrogates U+D800 to U+DFFF. A shift's
target steps over them too, so a shift that runs across them may not add a fixed number to each
code. For example, shifting U+0000..U+FFFF to U+10000 turns U+E000 into U+1D800.

Sets of characters come back as the fewest `Range { first, last }` values, in order, and
`range.has(char)` tests one. A Rule has the fields `range` and `change`, which is `:shift(to)`,
`:replace(text)` or `:delete`.

Only `Table.new` and the two calls that read a text can fail. `Table.new`'s `Problem` names rules by
their positions, from 0:
- `:conflict(Conflict { earlier, later, char })`: two rules give `char` different results. Ranges may
  overlap where they agree.
- `:backward_range(index)`: a range ends before it starts.
- `:shift_too_far(index)`: a shift runs past U+10FFFF.

If a pass has several conflicts, any one of them may be named. It needn't be at the lowest
character, and reordering the rules may change it.

## Passes as text
Passes can also be read from a text, and any table can be written as one. Save this as cleanup.txt,
in your program's folder:

```
# Form cleanup
shift '！'..'～' to '!'   # wide forms
then
delete U+0000..U+001f
then
shift 'A'..'Z' to 'a'
replace 'ß' with "ss"
end
```

This src/main.stet reads that file, and saves the composed table as composed.txt:

```stet
import io
import text/charmap { Table }

fn main() {
  cleanup = Table.parse(io.read_text("cleanup.txt"))
  io.save("composed.txt", cleanup.to_text())
}
```

A new program may not use any files, so this one won't build until you allow those two. The first of
these commands does that:

```sh
stet needs src/main.stet --fix
stet run src/main.stet
```

Afterward, composed.txt holds:

```
delete U+0000..U+001F
shift U+0041..U+005A to U+0061
replace U+00DF with "ss"
shift U+FF01..U+FF20 to U+0021
shift U+FF21..U+FF3A to U+0061
shift U+FF3B..U+FF5E to U+005B
end
```

### The format
A line is blank, or one of these, with its keywords in lower case:

| Line | What it does |
|-|-|
| `shift RANGE to CHAR`, `replace RANGE with TEXT`, `delete RANGE` | Adds a rule to the pass. |
| `then` | Begins the next pass. A pass may be empty. |
| `end` | Is required, so that a text that was cut short is noticed. Only blank lines and comments may follow it. |

- CHAR is `U+` and four to six hex digits in either case, or one character between apostrophes, as
  in `'ß'` or `'''`. A surrogate, or a code past U+10FFFF, is no CHAR.
- RANGE is CHAR, or `CHAR..CHAR` without spaces around the dots.
- TEXT is `U+` codes in brackets, as in `[U+0073 U+0073]`, or characters between double quotes, as
  in `"ss"`. Either may be empty.
- Quotes have no escapes, and hold no line break. So `"\n"` is a backslash and an n, and a quoted
  TEXT holds no double quote. Write a replacement that has one in brackets.
- Spaces or tabs separate words, and are also allowed at either end of a line and just inside
  brackets. Outside quotes, `#` begins a comment that runs to the line's end.
- A `#` directly after a TEXT's closing double quote makes the line unreadable. Elsewhere a comment
  needs no space before it. Note that `"a" #b"` is still `a` and a comment.
- Lines end in LF or CRLF, and the last needs neither. A byte order mark at the very start is
  ignored.
- A CR that isn't directly followed by an LF starts no new line. It makes its line unreadable, even
  in a comment or in quotes. So do U+000B, U+000C, U+0085, U+2028 and U+2029, at which some editors
  break a line. Rules may name all of these by their codes.

### How a table is written
A written table holds only printable ASCII (U+0020 to U+007E) and LFs. A replacement that's all
printable ASCII is written in quotes, unless it has a double quote, which quotes can't hold. Any
other is wholly in brackets, so that nothing invisible or look-alike gets past a reviewer. Ranges
and the targets of shifts are always codes. A rule that's printed by itself is spelled the same way,
with `""` for an empty replacement.

### Refused texts
A text is refused with a `TextProblem`, which prints as a sentence. Its lines count from 1,
including blank ones and comments. The first of these that applies is reported:
1. `:unreadable(line)`, `:backward_range(line)` or `:shift_too_far(line)`, for the first line in any
   pass that's wrong by itself. A rule or a keyword after `end` is unreadable.
2. `:missing_end`.
3. `:conflict(Conflict { earlier, later, char })`, in the first pass that has one. Here `earlier`
   and `later` are lines.
4. `:too_large`, which names no line, and which only `Table.parse` gives.

A table's *weight* is the total length of its listed replacements of two or more characters. A
text's *allowance* is 10,000,000 characters, or its own length in bytes if that's more.
- If the composed table weighs more than the allowance, the text is too large. It's refused before
  the memory is spent.
- If the table so far is within the allowance after every pass, the text isn't too large.
- Otherwise you get either the right table or that refusal.

The allowance doesn't limit time. `Table.parse_passes`, `then` and `Table.compose` have no limit.

## Size and speed
These were measured on one shared machine, by test/full_size.stet and test/runaways.stet. Other
inputs of the same size can take longer.

| Call | Input | Time |
|-|-|-|
| `apply` | A table from six cleanup rules, on 100 MB of English | 0.15 to 0.3 s |
| `apply` | The same, on 100 MB of mixed scripts | 0.25 to 0.4 s |
| Any one call | The table that reverses all 1,112,064 characters, with a rule for each | up to 0.4 s |
| `then` | A random shuffle of all the characters, with itself | 1 to 1.6 s |
| `Table.compose` | 32,000 passes that each delete one character | 0.1 s |
| `Table.compose` | 2,000 passes that each turn a into ab and b into cd, and delete c and d | 1 to 3 ms |
| `Table.compose` | Those, after a pass that turns each of U+0080..U+FFFF into its `&#N;` | 0.1 s |
| `Table.compose` | 100,000 rules that lead to one text of 100,000 characters, and merge into one | 5 to 7 s |
| `Table.compose` | 5,000 rules that lead to one text of 5,000 characters, and don't merge | 0.2 s |
| `Table.compose` | 19 passes that each fold U+10000..U+10FFFF in half once more | 0.15 s |
| `Table.compose` | Those 19 folds, 20 times over | 2.5 s |

Use `Table.compose` for a long list. `then` in a loop goes through the whole table so far for each
pass, and takes 14 s for the 2,000 passes after `&#N;`. At worst, `Table.compose` takes a few times
the loop's time and memory.

Writing and `Table.parse_passes` take time in step with the text's length, apart from sorting each
pass's rules. `Table.parse` then composes the passes.

What composing costs depends on the table so far, which can be far larger than its passes:
- Passes can cut a wide range into many. The 19 folds make 524,287 rules.
- A table holds each replacement in full, so passes that expand one another's output multiply their
  lengths. That text may be built even if a later pass deletes it.
- A replacement is copied for each rule that leads to it, and rules that don't merge each keep their
  copy, at 8 bytes a character. The 5,000 rules above take 200 MB.

## What's proved
`stet prove` shows that these statements hold for every table and every text. Most of them are
stated in proved.stet.

### Passes and tables
- A pass does to each character what its rules say, and leaves the others alone. A text's output is
  its characters' results, joined. The order of the rules changes neither the table nor whether the
  pass is accepted.
- A pass is refused exactly when it has a backward range, a shift that goes too far or a conflict.
  The problem reported is real. It's the first rule that's backward or shifts too far, and a
  conflict only if there's no such rule.
- A composed table gives exactly the same text as its passes run in order.
- A stable table never changes its own output. An unstable table's character is the first whose
  output changes when the table is applied again.
- `differences`, `sources_of` and `sources_containing` miss no character and list no wrong one.
  Their ranges are in order and don't touch.
- Tables are equal exactly when they have no differences, and then they give the same text.
- A table's `rules()` make an equal table. They are in order, don't overlap, and are the fewest that
  cover just the characters that change. Equal tables list the same rules. A replacement by nothing
  is listed as a deletion, and one character that becomes one character as a shift.

### Writing
- A written table is its `rules()` as they print, one to a line, and then `end`. It holds nothing
  but printable ASCII and LFs, and equal tables are written identically.
- A replacement is printed in quotes exactly when it's all printable ASCII with no double quote.
  Any other is wholly in codes.
- A written table reads back as one pass that's equal to it, even without its last LF. If it's cut
  any shorter, it's refused.

### Reading
- A text with a CR that isn't directly followed by an LF is never accepted. Nor is one with U+000B,
  U+000C, U+0085, U+2028 or U+2029.
- `Table.parse` gives the same output as the passes from `Table.parse_passes` run in order.
- A table from `Table.parse` is within its text's allowance. A text is refused as too large only if
  it has no other problem, and the table so far is over the allowance after some pass.

Reading has two stages. The first splits the text into numbered lines, and works out what each line
says. That stage is only tested, unless `to_text` wrote the text. The second stage turns those lines
into passes. Provided that the first stage was right, these are proved too:
- Each pass of an accepted text does what its rules would do in code. No rule is skipped.
- `Table.parse_passes` refuses a text exactly when it has a line that's wrong by itself, has no
  `end`, or has a conflict.
- The problem reported is really on the lines that it names, and comes first in the order given
  under "Refused texts".

### Running
- Every call on a Table ends, and none panics, as long as memory lasts.
- Composing two tables, comparing, finding sources and checking stability go a range at a time,
  however wide the ranges are.

That last statement is proved as a limit on each call's steps, where a step is one turn of the
call's main loop. Here n and m are the numbers of rules that the two tables' `rules()` list, which
can be more than were declared.

| Call | Most steps |
|-|-|
| `stability`, `sources_containing` | 2n + 2 |
| `differences`, `==` | 6(n + m) + 8 |
| `sources_of` | The same as `differences`, with m at most 2 |
| `then` | (2n + 1)(2m + 1) |

### Where the proofs stop
- They trust the standard library's own code.
- The limits on steps come from each loop's `decreases` line. They don't cover the work inside a
  step, such as copying a long replacement, or how many pairs of tables `Table.compose` composes.
- Nothing says which conflict is reported when a pass has several.

## What's only tested
- A whole call costs no more for wide ranges, unless passes cut them into many.
  test/wide_ranges.stet times each kind of call on them, and fails if one takes over a fiftieth of
  the time needed to visit every character.
- No call takes the square of its input's size, apart from the cases under "Size and speed".
  test/growth.stet times each kind of call as the rules, the passes or a replacement grow.
- `Table.compose` never costs far more than `then` in a loop. test/against_a_loop.stet compares
  their time and memory on 240 awkward lists, and test/runaways.stet runs some at full size.
- A text is refused as too large before the memory is spent. test/runaways.stet reads such texts
  under a limit of 1 GB.
- The lines of a text are read correctly when it was written by hand, or saved by an earlier version
  with every replacement in brackets. That includes `then`, apostrophes, quotes, other spellings of
  a code, spacing, comments, CRLF, the byte order mark and line numbers. tests/two_readers.tests
  compares this with a second reader, on sample lines with one character added, changed or lost. For
  a single line, two things are proved: it counts as blank only if it's blank or a comment, and a
  rule that an earlier version saved reads as the same rule.
- A `#` directly after a replacement's closing double quote is refused.
- Each problem prints as the right sentence.

The tests also compare the calls with a model that works a character at a time, and run the package
at full size. That run checks its answers and prints its times, so the speeds under "Size and speed"
are measurements, which no test enforces. The allowance is checked on every call of `Table.parse`.
No other promise above rests on a check at run time.

## Working on the package
| Where | What it holds |
|-|-|
| charmap.stet | This is the module that users import, with every call on a Table. |
| batches.stet, composition.stet | These are parts of that module. The first composes a list of tables, and the second defines "is composed of" for the proofs. |
| proved.stet | This states the package's promises as claims. |
| core/ | These private modules do the work, and some have their own tests beside them. |
| tests/ | These test the answers of the public calls, with a file for each subject. model.tests and text_model.tests are the slow versions that they compare with. |
| test/ | These scripts run large inputs, and check time and memory. |
| proofs/found/ | `stet prove` saves proofs here that took a long search. |

`stet test` runs the tests, and `stet test --scripts` also runs the scripts. Before a change lands,
it has to pass `stet prove --thorough` and `stet test --thorough --scripts`. NOTES.md lists the
rules that must always hold.
