// Composes a list of tables. Each `then` goes through the whole of the table so far, so one for
// each table would take the square of their number. They're added in batches instead.
//
// But a batch can cost far more than its tables would in turn, as when they expand a character
// that's already gone. So it only gets a few times the work that adding one table would take, and
// is abandoned if it needs more.

part of charmap

// A lower ratio makes ordinary lists slower, and a higher one wastes more on an abandoned batch.
const batch_work_ratio = 3

type Outcome = added_easily | added | abandoned

fn next_batch_size(outcome: Outcome, size: Size) -> Int {
  match outcome {
    :added_easily => 2 * size
    :added => size
    :abandoned => size / 2
  }
}

fn compose_within(tables: [Table], limit: WeightLimit) -> Table fails TooHeavy {
  claim if succeeds {
    result.is_composed_of(tables) and limit.allows(result.weight())
  }

  claim if fails { limit is :at_most(most) and outgrow(tables, most) }

  var composed = Table.identity(), done: Size = 0, batch_size = 1
  while done < tables.size {
    decreases (tables.size - done, batch_size)
    invariant composed.is_composed_of(tables[..done]) and limit.allows(composed.weight())

    batch = tables[done..].first_items(batch_size)
    proof composed.stands_in_for([], tables[..done], batch)
    outcome = composed.add_batch(batch, limit)
    if outcome is not :abandoned { done += batch.size }
    batch_size = next_batch_size(outcome, batch.size)
  }

  composed
}

// Only a batch of one table can fail. A longer one that's too heavy is abandoned, since the weight
// may lie in characters that never reach it.
fn Table.add_batch(edit self, batch: [Table], limit: WeightLimit) -> Outcome fails TooHeavy {
  proved require batch.size > 0
  claim if succeeds {
    if result is :abandoned {
      batch.size > 1 and identical(self, old self)
    } else {
      @is_composed_of([old self] + batch) and limit.allows(@weight())
    }
  }

  claim if fails {
    limit is not :unlimited and every whole: Table {
      if whole.is_composed_of([old self] + batch) { not limit.allows(whole.weight()) }
    }
  }

  // One table needs no budget, since adding them in turn would take the same work.
  if batch is [only] {
    self = @then_within(only, limit)
    return :added_easily
  }

  granted = Size(min(batch_work_ratio * work_to_copy(@mapping), Size.max_items()))
  var to_join = Budget.new(granted), to_add = Budget.new(granted)
  as_one = joined(batch, limit, edit to_join) catch _ { return :abandoned }
  proof as_one.stands_in_for([self], batch, [])
  self = @then_within(as_one, limit, work => to_add.spend(work)) catch _ { return :abandoned }

  // Joining twice as many tables takes about twice the work, so it's worth trying if half is left.
  // What's left of `to_add` is no guide, since adding goes through the whole table so far however
  // short the batch is.
  if to_join.left >= granted / 2 { :added_easily } else { :added }
}

// Joins the batch's neighbors, in rounds that each halve it, until one table is left.
fn joined(batch: [Table], limit: WeightLimit, edit budget: Budget) -> Table
    fails TooHeavy | OutOfWork {
  proved require batch.size > 0
  claim if succeeds { result.is_composed_of(batch) }

  var groups = joined_in_pairs(batch, limit, edit budget)
  while groups.size > 1 {
    invariant every whole: Table { whole.is_composed_of(groups) == whole.is_composed_of(batch) }

    groups = joined_in_pairs(groups, limit, edit budget)
  }

  groups.remove(0)
}

fn joined_in_pairs(tables: [Table], limit: WeightLimit, edit budget: Budget) -> List<Table>
    fails TooHeavy | OutOfWork {
  claim if succeeds { result.size == tables.size.ceil_div(2) }
  claim if succeeds {
    every whole: Table { whole.is_composed_of(result) == whole.is_composed_of(tables) }
  }

  var pairs = List<Table>(), done: Size = 0
  while done < tables.size {
    invariant done == min(2 * pairs.size, tables.size) and pairs.size == done.ceil_div(2)

    // The pairs so far stand for the tables that they were made from.
    invariant every whole: Table {
      whole.is_composed_of(pairs + tables[done..]) == whole.is_composed_of(tables)
    }

    end = min(done + 2, tables.size)
    pair = if tables.get(done + 1) is some(next) {
      tables[done].then_within(next, limit, work => budget.spend(work))
    } else {
      // A plain copy of the odd one out wouldn't be paid for.
      Table.identity().then_within(tables[done], limit, work => budget.spend(work))
    }

    proof pair.stands_in_for(pairs, tables[done..end], tables[end..])
    pairs.push(pair)
    done = end
  }

  pairs
}

// This is `then` with a limit on the weight. A caller that has a budget is charged through `spend`.
fn Table.then_within<E>(
  self,
  next: Table,
  limit: WeightLimit,
  spend: fn(Size) fails E = ignore_work,
) -> Table fails TooHeavy | E {
  claim if succeeds {
    result.is_composed_of([self, next]) and limit.allows(result.weight())
  }

  claim if fails TooHeavy(_) {
    limit is not :unlimited and every whole: Table {
      if whole.is_composed_of([self, next]) { not limit.allows(whole.weight()) }
    }
  }

  Table.of(composing.compose(@mapping, next.mapping, limit, spend))
}

fn ignore_work(_work: Size) {}
