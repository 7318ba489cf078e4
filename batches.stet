// Composes a list of tables, within limits on the result's weight and on wasted work.

part of charmap

// A lower ratio makes ordinary lists slower, and a higher one wastes more on a batch that fails.
const batch_work_ratio = 3

// Each `then` goes through the whole of the table so far, so one for each table would take the
// square of their number. They're added in batches instead. But a batch can cost far more than its
// tables would in turn, as when they expand a character that's already gone. So it only gets a few
// times the work that adding one table would take, and is halved if it goes over that or the limit.
fn compose_within(tables: [Table], limit: WeightLimit) -> Table fails TooHeavy {
  claim if succeeds {
    result.is_composed_of(tables) and limit.allows(result.weight())
  }

  claim if fails { limit is :at_most(most) and outgrow(tables, most) }

  var composed = Table.identity(), done: Size = 0, batch_size: Size = 1
  while done < tables.size {
    decreases (tables.size - done, batch_size)
    invariant done <= tables.size and batch_size >= 1
    invariant composed.is_composed_of(tables[..done]) and limit.allows(composed.weight())

    batch = tables[done..].first_items(batch_size)
    proof composed.stands_in_for([], tables[..done], batch)
    if batch is [only] {
      composed = composed.then_within(only, limit)
      batch_size = 2
    } else {
      granted = Size(min(batch_work_ratio * work_to_copy(composed.mapping), Size.max_items()))
      var to_join = Budget.new(granted), to_add = Budget.new(granted)
      composed = composed.then_batch(batch, limit, edit to_join, edit to_add) catch _ {
        batch_size = batch.size / 2
        continue
      }

      if to_join.left >= granted / 2 { batch_size = 2 * batch.size }
    }

    done += batch.size
  }

  composed
}

// Joins the batch's neighbors, in rounds that each halve it, and adds the one table that's left.
fn Table.then_batch(
  self,
  batch: [Table],
  limit: WeightLimit,
  edit to_join: Budget,
  edit to_add: Budget,
) -> Table fails TooHeavy | OutOfWork {
  proved require batch.size > 0
  claim if succeeds {
    result.is_composed_of([self] + batch) and limit.allows(result.weight())
  }

  var groups = joined_in_pairs(batch, limit, edit to_join)
  while groups.size > 1 {
    invariant groups.size > 0
    invariant every whole: Table { whole.is_composed_of(groups) == whole.is_composed_of(batch) }

    groups = joined_in_pairs(groups, limit, edit to_join)
  }

  proof groups[0].stands_in_for([self], batch, [])
  @then_within(groups[0], limit, work => to_add.spend(work))
}

fn joined_in_pairs(tables: [Table], limit: WeightLimit, edit budget: Budget) -> List<Table>
    fails TooHeavy | OutOfWork {
  claim if succeeds { result.size == tables.size.ceil_div(2) }
  claim if succeeds {
    every whole: Table { whole.is_composed_of(result) == whole.is_composed_of(tables) }
  }

  var pairs = List<Table>(), done: Size = 0
  while done < tables.size {
    invariant done == min(2 * pairs.size, tables.size) and pairs.size == done.ceil_div(2)

    // The pairs so far stand for the tables that they were made from.
    invariant every whole: Table {
      whole.is_composed_of(pairs + tables[done..]) == whole.is_composed_of(tables)
    }

    end = min(done + 2, tables.size)
    pair = if tables.get(done + 1) is some(next) {
      tables[done].then_within(next, limit, work => budget.spend(work))
    } else {
      // A plain copy of the odd one out wouldn't be paid for.
      Table.identity().then_within(tables[done], limit, work => budget.spend(work))
    }

    proof pair.stands_in_for(pairs, tables[done..end], tables[end..])
    pairs.push(pair)
    done = end
  }

  pairs
}

fn Table.then_within<E>(
  self,
  next: Table,
  limit: WeightLimit,
  spend: fn(Size) fails E = ignore_work,
) -> Table fails TooHeavy | E {
  claim if succeeds {
    result.is_composed_of([self, next]) and limit.allows(result.weight())
  }

  claim if fails TooHeavy(_) {
    limit is not :unlimited and every whole: Table {
      if whole.is_composed_of([self, next]) { not limit.allows(whole.weight()) }
    }
  }

  Table.of(composing.compose(@mapping, next.mapping, limit, spend))
}

fn ignore_work(_work: Size) {}
