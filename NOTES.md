# Notes

## Open questions about the spec
- **Is every overlap a conflict?** We take it that it isn't. Two ranges of a pass conflict only if
  they give some character different results. Ranges that overlap and agree have one meaning, and
  are accepted.
- **What does a shift do at U+D800 to U+DFFF?** Those code points aren't characters, so ranges and
  shifts step over them: the character after U+D7FF is U+E000. A shift pairs the nth character of
  its range with the nth character from its target. That differs from adding a number to the code
  point only if the range or its target runs across that gap.
- **Does a character "lead to" a result that is only a part of what it expands to?** Both readings
  are useful, so there is a query for each: the whole result is a given text, or the result
  contains a given character.
- **Which conflict is named when a pass has several?** Any real one. It needn't be at the lowest
  character, and reordering the rules may change it. The alternative is always to name the lowest.

## Rules that must always hold
1. A pass does to each character what I declared, and leaves every other character alone.
2. A pass whose ranges conflict is refused, and one that makes sense never is.
3. A composed table gives exactly the same text as its passes run in order.
4. If a table is called stable, applying it again never changes any text. Otherwise I get a
   character that shows the difference.
5. The differences between two tables are exactly the characters that they treat differently, and
   tables are equal only if no text tells them apart.
6. When I ask which characters lead to a result, none is missed and none is wrong.
7. A table has the fewest ranges that cover just the characters it changes, and a wide range costs
   no more than a narrow one.

## Other rules
- The order of the rules in a pass doesn't change what it does.
- A pass with several problems reports one. The first rule that's backward or shifts too far comes
  before any conflict.
- A table lists its rules in its own form, which may not be how they were declared. One character
  that becomes one character is listed as a shift, and a replacement by nothing as a deletion.
- A rule that maps characters to themselves still counts: it conflicts with a rule that changes
  one of them.
