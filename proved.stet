// The package's promises, stated about the text that `apply` returns. This file is only here for
// its proofs, and users can't import it.

import ./charmap { Table, output_in_order }
import ./core/ranks { spelling, spelling_tells_texts_apart }

pub fn composing_changes_no_output(tables: [Table], text: Str) -> Bool {
  claim result

  var in_order: Text = text
  for done, table in tables {
    invariant spelling(in_order) == output_in_order(tables[..done], spelling(text))

    in_order = table.apply(in_order)
  }

  at_once = Table.compose(tables).apply(text)
  proof spelling_tells_texts_apart(at_once, in_order)
  at_once == in_order
}

pub fn then_runs_one_after_the_other(first: Table, second: Table, text: Str) -> Bool {
  claim result

  at_once = first.then(second).apply(text)
  in_order = second.apply(first.apply(text))
  proof spelling_tells_texts_apart(at_once, in_order)
  at_once == in_order
}
