// What it means for a table to be composed of others, and the lemmas about that.

part of charmap

// What a text becomes when the tables run one after another.
pub spec fn output_in_order(tables: [Table], text: [Int]) -> [Int] {
  last = tables.last() else return text
  last.output(output_in_order(tables[..tables.size - 1], text))
}

// This speaks of single characters, and `composes_texts` carries it over to whole texts.
pub spec fn Table.is_composed_of(self, tables: [Table]) -> Bool {
  every at in 0..char_count { @image(at) == output_in_order(tables, [at]) }
}

proof fn Table.composes_texts(self, tables: [Table], text: [Int]) {
  require @is_composed_of(tables)
  claim @output(text) == output_in_order(tables, text)

  if text.last() is some(last) {
    @composes_texts(tables, text[..text.size - 1])
    outputs_are_joined(tables, text[..text.size - 1], [last])
    other_numbers_are_left_alone(tables, last)
  }
}

// In any list, a table can take the place of the neighbors that it's composed of.
proof fn Table.stands_in_for(self, before: [Table], parts: [Table], after: [Table]) {
  require @is_composed_of(parts)
  claim every whole: Table {
    whole.is_composed_of(before + [self] + after) == whole.is_composed_of(before + parts + after)
  }

  prove every at in 0..char_count {
    output_in_order(before + [self] + after, [at]) == output_in_order(before + parts + after, [at])
  } by {
    // Both lists run in three stages, and their middle stages do the same to any text.
    lists_run_in_order(before + [self], after, [at])
    lists_run_in_order(before + parts, after, [at])
    lists_run_in_order(before, parts, [at])
    @composes_texts(parts, output_in_order(before, [at]))
  }
}

proof fn other_numbers_are_left_alone(tables: [Table], at: Int) {
  claim 0 <= at < char_count or output_in_order(tables, [at]) == [at]

  if tables.size > 0 { other_numbers_are_left_alone(tables[..tables.size - 1], at) }
}

proof fn outputs_are_joined(tables: [Table], a: [Int], b: [Int]) {
  claim output_in_order(tables, a + b) == output_in_order(tables, a) + output_in_order(tables, b)

  if tables.size > 0 { outputs_are_joined(tables[..tables.size - 1], a, b) }
}

proof fn lists_run_in_order(first: [Table], second: [Table], text: [Int]) {
  claim output_in_order(first + second, text)
    == output_in_order(second, output_in_order(first, text))

  if second.size > 0 { lists_run_in_order(first, second[..second.size - 1], text) }
}
