# Reviews

## 2027-01-07, at 4bd5ff2
**No bug found.**

### What was tried
All of it ran through a separate caller, which added the package as README.md says.
- README.md's first example and its form cleanup print what it shows.
- 200,000 generated texts, many with a slip or two, were compared with a model written in Python
  from README.md. A third were accepted. They had overlaps, quotes, `#`, CRs and byte order marks,
  near U+0000, the surrogates and U+10FFFF. Refusals and their lines, composed tables, differences,
  sources, stability and reading back all agreed.
- A real cleanup (NFKD of each character, case folding, and removing marks and controls) gave
  Python's answer for every character, both as 3 passes and as 20,675 passes of one rule.
- Reading and composing took under 3 seconds for each of these: that cleanup 300 times over
  (224 MB), a million rules between two other passes, a million empty passes, 200,000 copies of one
  rule, and 32,000 random wide shifts.
- An empty text, two tables in one text, two byte order marks, and two characters between
  apostrophes are refused.

### For the owner to decide
These follow README.md or NOTES.md, so they aren't counted as bugs. But each could hurt a user.
1. **A text of 1 KB can use up all the memory.** Give `Table.parse` 40 passes of
   `replace 'a' with "aa"`, and then one of `delete 'a'`. The answer is the one rule
   `delete U+0061`, but the process was killed at 23 GB. With 36 passes it took 18 s and 20 GB. A
   caller can set no limit and gets no failure to catch, so `Table.parse` isn't safe on a stranger's
   text. `Table.parse_passes` read the 36 at once. Should composing have a limit?
2. **`Table.compose` can be far slower than `then` in a loop,** though README.md recommends it for
   long lists. Take one pass that deletes U+20000..U+31170, and then 64,000 that each replace the
   next character of that range with the one after it and a dot. The answer is one rule. `compose`
   took 12 s and 6.7 GB, and the loop took 13 ms. No real cleanup that was tried came near this.
3. **A comment can still hide what looks like a rule.** A lone CR is refused because some editors
   start a line there, and some do so at U+0085, U+2028, U+2029 or a form feed too. With any of
   those as `<X>`, `# note<X>delete 'a'⏎end` is accepted and deletes nothing. Should they be refused?
4. **Quotes have no escapes, and two mistakes get no warning.** `replace 'x' with "a"#b"` turns x
   into just `a`, and `"\n"` is a backslash and an n. Written tables aren't affected.
5. **A shift across the surrogates doesn't add a fixed number to each code.**
   `shift U+0000..U+FFFF to U+10000` turns U+E000 into U+1D800, where a user may expect U+1E000.

### What's called proved
README.md called it proved that only blank lines and comments are passed over. That's proved of
`Line.parse`, but the claims about a whole text take its lines, and their numbers, from the code's
own `lines_of`. In a scratch copy, `lines_of` was made to skip lines that start with a tab. All 196
claims were still proved, and two tests failed. The committed code is right, and README.md now says
that this part is only tested. The other sentences matched their claims.
