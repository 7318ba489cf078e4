# Notes

## Open questions about the spec
None.

## Rules that must always hold
1. A pass does to each character what I declared, and leaves every other character alone.
2. A pass whose ranges conflict is refused, and one that makes sense never is.
3. A composed table gives exactly the same text as its passes run in order.
4. If a table is called stable, applying it again never changes any text. Otherwise I get a
   character that shows the difference.
5. The differences between two tables are exactly the characters that they treat differently, and
   tables are equal only if no text tells them apart.
6. When I ask which characters lead to a result, none is missed and none is wrong.
7. A table has the fewest ranges that cover just the characters it changes.
8. A written table lists the table's rules in order, and holds nothing but printable ASCII and LFs.
   However large, it reads back as an equal table, and equal tables are written identically. A
   written text that was cut short never reads as a different table.
9. An accepted text does exactly what its passes would do if declared in code and run in order. No
   rule is silently skipped.
10. A text is refused only if it breaks the format's rules or is too large.
    - One that breaks them is always refused, without a crash, and the lines named are really at
      fault. That includes a CR that isn't directly followed by an LF, any U+000B, U+000C, U+0085,
      U+2028 or U+2029, and a `#` directly after a replacement's closing double quote.
    - One whose table weighs more than its allowance is refused as too large, so no short text uses
      up the memory when it's read. One that stays within it after every pass is never too large.
11. No call costs far more than it needs to.
    - A wide range costs no more than a narrow one, unless passes cut it into many.
    - Writing, and reading the list of passes, take time in step with the text's length, however
      wide the ranges or long the lines.
    - Composing a list, in code or from a text, never costs far more time or memory than adding its
      passes one at a time, first to last.

## Other rules
- A rule that maps characters to themselves still counts: it conflicts with a rule that changes
  one of them.
- A line that's unreadable is reported as that, even if its range is also backward or its shift too
  far. That includes a rule after `end`.
- A quote or a bracket needs a space before it: `with"ss"` is unreadable.
