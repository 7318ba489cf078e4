# Notes

## Open questions about the spec
None.

## Rules that must always hold
1. A pass does to each character what I declared, and leaves every other character alone.
2. A pass whose ranges conflict is refused, and one that makes sense never is.
3. A composed table gives exactly the same text as its passes run in order.
4. If a table is called stable, applying it again never changes any text. Otherwise I get a
   character that shows the difference.
5. The differences between two tables are exactly the characters that they treat differently, and
   tables are equal only if no text tells them apart.
6. When I ask which characters lead to a result, none is missed and none is wrong.
7. A table has the fewest ranges that cover just the characters it changes, and a wide range costs
   no more than a narrow one, unless passes cut it into many.
8. Any table, however large, reads back as an equal table once written, and equal tables are written
   identically. A written text that was cut short never reads as a different table.
9. An accepted text does exactly what its passes would do if declared in code and run in order. No
   rule is silently skipped.
10. A text that keeps the format's rules is never refused, except as too large (rule 15). Any other
    is refused without a crash, and the lines named are really at fault.
11. Writing, and reading the list of passes, take time in step with the text's length, however wide
    the ranges or long the lines.
12. A written table lists the table's rules in order, and holds nothing but printable ASCII and LFs.
13. A text with a CR that isn't directly followed by an LF is never accepted. Nor is one with
    U+000B, U+000C, U+0085, U+2028 or U+2029.
14. Composing a list, in code or from a text, never costs far more time or memory than adding its
    passes one at a time, first to last.
15. No short text uses up the memory when it's read. One whose table weighs more than its allowance
    is refused as too large, and one that stays within it after every pass never is.
16. A line with a `#` directly after a replacement's closing double quote is never accepted.

## Other rules
- A shift pairs the nth character of its range with the nth character from its target, and the
  character after U+D7FF is U+E000. That differs from adding a number to the code point only if the
  range or its target runs across the surrogates.
- The order of the rules in a pass doesn't change what it does.
- A pass with several problems reports one. The first rule that's backward or shifts too far comes
  before any conflict. Of several conflicts, any real one may be named. It needn't be at the lowest
  character, and reordering the rules may change it.
- A table lists its rules in its own form, which may not be how they were declared. One character
  that becomes one character is listed as a shift, and a replacement by nothing as a deletion.
- A rule that maps characters to themselves still counts: it conflicts with a rule that changes
  one of them.
- A line that's unreadable is reported as that, even if its range is also backward or its shift too
  far. That includes a rule after `end`.
- A quote or a bracket needs a space before it: `with"ss"` is unreadable.
