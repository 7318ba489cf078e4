// Composes a list of tables, within limits on the result's weight and on wasted work.

part of charmap

// A lower ratio makes ordinary lists slower, and a higher one wastes more on a batch that fails.
const batch_work_ratio = 3

// Each `then` goes through the whole of the table so far, so one for each table would take the
// square of their number. They're added in batches instead. But a batch can cost far more than its
// tables would in turn, as when they expand a character that's already gone. So it only gets a few
// times the work that adding one table would take, and is halved if it goes over that or the limit.
fn compose_within(tables: [Table], limit: WeightLimit) -> Table fails TooHeavy {
  claim if succeeds {
    result.is_composed_of(tables) and limit.allows(result.weight())
  }

  claim if succeeds {
    every text: Text {
      result.output(spelling(text)) == output_in_order(tables, spelling(text))
    }
  }

  claim if fails { limit is :at_most(most) and outgrow(tables, most) }

  var composed = Table.identity(), done: Size = 0, batch_size: Size = 1
  while done < tables.size {
    decreases (tables.size - done, batch_size)
    invariant done <= tables.size and batch_size >= 1
    invariant composed.is_composed_of(tables[..done]) and limit.allows(composed.weight())

    batch = tables[done..].first_items(batch_size)
    if batch is [only] {
      composed = composed.then_within(only, limit)
      batch_size = 2
    } else {
      granted = Size(min(batch_work_ratio * work_to_copy(composed.mapping), Size.max_items()))
      var to_join = Budget.new(granted), to_add = Budget.new(granted)
      composed = composed.then_batch(batch, limit, edit to_join, edit to_add) catch _ {
        batch_size = batch.size / 2
        continue
      }

      if to_join.left >= granted / 2 { batch_size = 2 * batch.size }
    }

    prove every at in 0..char_count {
      composed.image(at) == output_in_order(tables[..done + batch.size], [at])
    } by {
      parts_run_in_order(tables[..done + batch.size], done, [at])
    }

    done += batch.size
  }

  prove every text: Text {
    composed.output(spelling(text)) == output_in_order(tables, spelling(text))
  } by {
    composed.composes_texts(tables, spelling(text))
  }

  composed
}

// Joins the batch's neighbors, in rounds that each halve it, and adds the one table that's left.
fn Table.then_batch(
  self,
  batch: [Table],
  limit: WeightLimit,
  edit to_join: Budget,
  edit to_add: Budget,
) -> Table fails TooHeavy | OutOfWork {
  proved require batch.size > 0
  claim if succeeds { limit.allows(result.weight()) }
  claim if succeeds {
    every at in 0..char_count { result.image(at) == output_in_order(batch, @image(at)) }
  }

  var groups = joined_in_pairs(batch, limit, edit to_join)
  while groups.size > 1 {
    invariant groups.size > 0 and do_the_same(groups, batch)

    groups = joined_in_pairs(groups, limit, edit to_join)
  }

  prove every at in 0..char_count {
    groups[0].output(@image(at)) == output_in_order(batch, @image(at))
  } by {
    groups[0].composes_texts(batch, @image(at))
  }

  @then_within(groups[0], limit, work => to_add.spend(work))
}

fn joined_in_pairs(tables: [Table], limit: WeightLimit, edit budget: Budget) -> List<Table>
    fails TooHeavy | OutOfWork {
  claim if succeeds {
    result.size == tables.size.ceil_div(2) and do_the_same(result, tables)
  }

  var pairs = List<Table>(), done: Size = 0
  while done < tables.size {
    invariant done == min(2 * pairs.size, tables.size) and pairs.size == done.ceil_div(2)

    // The pairs so far stand for the tables that they were made from.
    invariant do_the_same(pairs, tables[..done])

    end = min(done + 2, tables.size)
    pair = if tables.get(done + 1) is some(next) {
      tables[done].then_within(next, limit, work => budget.spend(work))
    } else {
      // A plain copy of the odd one out wouldn't be paid for.
      Table.identity().then_within(tables[done], limit, work => budget.spend(work))
    }

    prove every at in 0..char_count {
      pair.image(at) == output_in_order(tables[done..end], [at])
    } by {
      unfold output_in_order(tables[done..end], [at]) 3
    }

    proof pair_does_the_same(pairs, pair, tables[..end], done)
    pairs.push(pair)
    done = end
  }

  pairs
}

fn Table.then_within<E>(
  self,
  next: Table,
  limit: WeightLimit,
  spend: fn(Size) fails E = ignore_work,
) -> Table fails TooHeavy | E {
  claim if succeeds {
    is_composition(result.mapping, @mapping, next.mapping) and limit.allows(result.weight())
  }

  claim if fails TooHeavy(_) {
    limit is not :unlimited and every whole: Mapping {
      if is_composition(whole, @mapping, next.mapping) { not limit.allows(whole.weight()) }
    }
  }

  Table.of(composing.compose(@mapping, next.mapping, limit, spend))
}

fn ignore_work(_work: Size) {}

spec fn do_the_same(a: [Table], b: [Table]) -> Bool {
  every at in 0..char_count { output_in_order(a, [at]) == output_in_order(b, [at]) }
}

proof fn pair_does_the_same(pairs: [Table], pair: Table, tables: [Table], done: Int) {
  require 0 <= done <= tables.size and do_the_same(pairs, tables[..done])
  require pair.is_composed_of(tables[done..])
  claim do_the_same(pairs + [pair], tables)

  prove every at in 0..char_count {
    output_in_order(pairs + [pair], [at]) == output_in_order(tables, [at])
  } by {
    pair.composes_texts(tables[done..], output_in_order(pairs, [at]))
  }
}

// What holds for each character holds for a whole text.
proof fn Table.composes_texts(self, tables: [Table], text: [Int]) {
  require @is_composed_of(tables)
  claim @output(text) == output_in_order(tables, text)

  if text.last() is some(last) {
    @composes_texts(tables, text[..text.size - 1])
    outputs_are_joined(tables, text[..text.size - 1], [last])
    other_numbers_are_left_alone(tables, last)
  }
}

proof fn other_numbers_are_left_alone(tables: [Table], at: Int) {
  claim 0 <= at < char_count or output_in_order(tables, [at]) == [at]

  if tables.size > 0 { other_numbers_are_left_alone(tables[..tables.size - 1], at) }
}

proof fn outputs_are_joined(tables: [Table], a: [Int], b: [Int]) {
  claim output_in_order(tables, a + b) == output_in_order(tables, a) + output_in_order(tables, b)

  if tables.size > 0 { outputs_are_joined(tables[..tables.size - 1], a, b) }
}

proof fn parts_run_in_order(tables: [Table], at: Int, text: [Int]) {
  require 0 <= at <= tables.size
  claim output_in_order(tables, text)
    == output_in_order(tables[at..], output_in_order(tables[..at], text))

  if at < tables.size { parts_run_in_order(tables[..tables.size - 1], at, text) }
}
