# Reviews

## 2027-01-07, at 4bd5ff2
**No bug found.**

### What was tried
All of it ran through a separate caller, which added the package as README.md says.
- README.md's first example and its form cleanup print what it shows.
- 200,000 generated texts, many with a slip or two, were compared with a model written in Python
  from README.md. A third were accepted. They had overlaps, quotes, `#`, CRs and byte order marks,
  near U+0000, the surrogates and U+10FFFF. Refusals and their lines, composed tables, differences,
  sources, stability and reading back all agreed.
- A real cleanup (NFKD of each character, case folding, and removing marks and controls) gave
  Python's answer for every character, both as 3 passes and as 20,675 passes of one rule.
- Reading and composing took under 3 seconds for each of these: that cleanup 300 times over
  (224 MB), a million rules between two other passes, a million empty passes, 200,000 copies of one
  rule, and 32,000 random wide shifts.
- An empty text, two tables in one text, two byte order marks, and two characters between
  apostrophes are refused.

### For the owner to decide
These follow README.md or NOTES.md, so they aren't counted as bugs. But each could hurt a user.
1. **A text of 1 KB can use up all the memory.** Give `Table.parse` 40 passes of
   `replace 'a' with "aa"`, and then one of `delete 'a'`. The answer is the one rule
   `delete U+0061`, but the process was killed at 23 GB. With 36 passes it took 18 s and 20 GB. A
   caller can set no limit and gets no failure to catch, so `Table.parse` isn't safe on a stranger's
   text. `Table.parse_passes` read the 36 at once. Should composing have a limit?
2. **`Table.compose` can be far slower than `then` in a loop,** though README.md recommends it for
   long lists. Take one pass that deletes U+20000..U+31170, and then 64,000 that each replace the
   next character of that range with the one after it and a dot. The answer is one rule. `compose`
   took 12 s and 6.7 GB, and the loop took 13 ms. No real cleanup that was tried came near this.
3. **A comment can still hide what looks like a rule.** A lone CR is refused because some editors
   start a line there, and some do so at U+0085, U+2028, U+2029 or a form feed too. With any of
   those as `<X>`, `# note<X>delete 'a'⏎end` is accepted and deletes nothing. Should they be refused?
4. **Quotes have no escapes, and two mistakes get no warning.** `replace 'x' with "a"#b"` turns x
   into just `a`, and `"\n"` is a backslash and an n. Written tables aren't affected.
5. **A shift across the surrogates doesn't add a fixed number to each code.**
   `shift U+0000..U+FFFF to U+10000` turns U+E000 into U+1D800, where a user may expect U+1E000.

### What's called proved
README.md called it proved that only blank lines and comments are passed over. That's proved of
`Line.parse`, but the claims about a whole text take its lines, and their numbers, from the code's
own `lines_of`. In a scratch copy, `lines_of` was made to skip lines that start with a tab. All 196
claims were still proved, and two tests failed. The committed code is right, and README.md now says
that this part is only tested. The other sentences matched their claims.

## 2027-01-07, at 4e9afdb
**One bug, in what composing costs. No wrong table or text was found.**

### The bug: wide shifts can make composing cost seconds and gigabytes
**Input.** A text whose passes have one rule each. The first keeps only ASCII. The next 19 each fold
the upper half of a range onto its lower half, and those 19 come 200 times. It's contrived, and no
real cleanup that was tried does this. This Python prints it:

```python
folds = [f"shift U+{0x10000 + 2**k:X}..U+{0x10000 + 2 * 2**k - 1:X} to U+10000\n"
         for k in range(19, 0, -1)]
print("then\n".join(["delete U+0080..U+10FFFF\n"] + folds * 200) + "end")
```

**The right answer** is the one rule `delete U+0080..U+10FFFF`, at about the cost of narrow ranges.
NOTES.md's rule 7 says that "a wide range costs no more than a narrow one", and README.md says the
same of a whole call. Its only exceptions are expansions, as in the last review's items 1 and 2, and
this text has no replacement at all.

**What the program did.** `Table.compose` returns that rule, but its cost grows with the width. The
first three rows have the same number of rules and the same answer. Only the ranges' ends differ.

| Passes | Width of the shifts | Time | Memory |
|-|-|-|-|
| 3,801 | cut to 1 character | 2 ms | too brief to measure |
| 3,801 | cut to at most 1,024 | 0.12 s | 50 MB |
| 3,801 (148 KB) | as above | 13 to 17 s | 3.4 GB |
| 31,997 (1.2 MB) | as above | stopped at 18 s | over 8 GB |

`then` in a loop does the last row in 6 ms, though README.md says to prefer `Table.compose`.

### What else was tried
- 20,000 generated texts of up to 33 passes were compared with a Python model. That covered `apply`,
  the exact bytes of `to_text`, stability, differences and sources, around quotes, U+FEFF, the
  surrogates and each change in UTF-8 length. 600 more had a lone CR at different offsets in a
  comment. All agreed in a caller's development, plain and release builds, and when the caller was
  built for Python, JavaScript and WebAssembly.
- Those tables, as the version before quotes wrote them (8fba026), read the same today. That version
  also reads what's written today.
- 64 tasks sharing one table, a table parsed in a `const`, and a copy of a table all work.
- Files in Latin-1 or UTF-16, or with NULs after `end`, are refused. One with a UTF-8 byte order mark
  is read.
- Real decompositions, HTML entities, Unicode names and percent-encoding, as 178,922 passes of one
  rule, compose in under 2 s, in order or shuffled. Only the time was checked.
- `stet release --scripts` passes in a copy of the package, and `stet prove deps` in a caller.

### For the owner to decide
README.md or NOTES.md names each of these, but in the first three README.md's figure is too low.
1. **"Thousands" of passes that multiply lengths can take minutes, and not "seconds".** Start with a
   pass that turns each non-ASCII character into its `&#N;`. Follow it with 2,000 passes that each
   have `replace 'a' with "ab"`, `replace 'b' with "cd"` and `delete 'c'..'d'`. Composing took 234 s.
   Composing the 2,000 first, and adding their two rules as one pass, took 0.3 s.
2. **"100,000 rules that lead to one of 100,000 characters take 3 seconds" only if they merge.** Let
   20,000 rules turn every other character from U+20000 into `a`, and the next pass turn `a` into
   20,000 letters. That text is 520 KB, and was stopped at 6 GB. With 10,000 of each it took 1.7 GB.
3. **With a rule for every character, not every call is "under half a second".** A random
   permutation of all the characters took 1.4 s to compose with itself.
4. **The open question about double quotes comes up in an everyday cleanup.** Straightening curly
   quotes is written as `replace U+201C..U+201D with [U+0022]`. That's safe, but isn't in quotes as
   the ticket asks.
