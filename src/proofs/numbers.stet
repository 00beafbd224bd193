// The search takes each write for the number that it has in the grid. That loses no order, since
// one that gives every read its value also gives every formula its result.
//
// So there are two definitions of a run. The one in serial.stet works formulas out afresh, and the
// names of the one here end in `as_numbers`. They're kept apart, and it's proved below that an
// order which matches by the first also matches by the second.
part of search

// Like is_matching_order, with no formula worked out afresh.
spec fn matches_as_numbers(outcome: Outcome, order: [Transaction]) -> Bool {
  serial.has_each_commit_once(outcome.example, order)
    and (every at in 0..order.size { has_same_reads_as_numbers(outcome, order[..at], order[at]) })
    and every item, value in outcome.final_values {
      value == value_after_as_numbers(outcome, order, item)
    }
}

// Whether the transaction, run alone after those in `earlier`, reads what it read in the grid.
spec fn has_same_reads_as_numbers(
  outcome: Outcome,
  earlier: [Transaction],
  transaction: Transaction,
) -> Bool {
  every row in 0..outcome.example.steps.size {
    has_same_read_as_numbers(outcome, earlier, transaction, row)
  }
}

spec fn has_same_read_as_numbers(
  outcome: Outcome,
  earlier: [Transaction],
  transaction: Transaction,
  row: Int,
) -> Bool {
  steps = outcome.example.steps
  if steps.get(row) is some(step)
      and step.transaction == transaction
      and step.action is :read(item) {
    found = value_after_as_numbers(outcome, earlier, item)
    outcome.values.get(row)
      == value_left_as_numbers(steps[..row], outcome.values, transaction, item, found)
  } else {
    true
  }
}

// The item's value once these transactions have run from start to end, one after another.
spec fn value_after_as_numbers(outcome: Outcome, order: [Transaction], item: Item) -> Int {
  last = order.last() else return outcome.example.initial_values.get(item) else 0
  found = value_after_as_numbers(outcome, order[..order.size - 1], item)
  value_left_as_numbers(outcome.example.steps, outcome.values, last, item, found)
}

// The value of the transaction's last write of the item in `steps`, or else the one that it found.
spec fn value_left_as_numbers(
  steps: [Step],
  values: [Int],
  transaction: Transaction,
  item: Item,
  found: Int,
) -> Int {
  last_write(steps, values, transaction, item) else found
}

spec fn last_write(steps: [Step], values: [Int], transaction: Transaction, item: Item) -> Int? {
  last = try steps.last()
  if last.transaction == transaction and last.action is :write(written, _) and written == item {
    values.get(steps.size - 1)
  } else {
    last_write(steps[..steps.size - 1], values, transaction, item)
  }
}

proof fn formulas_give_the_same_numbers(outcome: Outcome, order: [Transaction]) {
  require is_matching_order(outcome, order)
  claim matches_as_numbers(outcome, order)

  prove every at in 0..order.size {
    every row in 0..outcome.example.steps.size {
      has_same_read_as_numbers(outcome, order[..at], order[at], row)
    }
  } by {
    // The two runs agree up to this transaction, and then up to this row.
    same_after(outcome, order, at)
    same_at(outcome, order[..at], order[at], row)
    prove serial.has_same_read(outcome, order[..at], order[at], row)
  }

  same_after(outcome, order, order.size)
}

// Whether the run afresh leaves the values that the grid's numbers do.
spec fn is_same_after(outcome: Outcome, earlier: [Transaction]) -> Bool {
  serial.values_after(outcome, earlier) is some(values) and every item: Item {
    if outcome.example.names(item) {
      values.get(item) == value_after_as_numbers(outcome, earlier, item)
    }
  }
}

proof fn same_after(outcome: Outcome, order: [Transaction], at: Int) {
  require is_matching_order(outcome, order), 0 <= at <= order.size
  claim is_same_after(outcome, order[..at])
  decreases at

  if at > 0 {
    same_after(outcome, order, at - 1)
    same_at(outcome, order[..at - 1], order[at - 1], outcome.example.steps.size)
  }
}

// The same holds at each row of the next transaction, which also knows what it did in the grid.
proof fn same_at(outcome: Outcome, earlier: [Transaction], transaction: Transaction, row: Int) {
  require is_same_after(outcome, earlier), 0 <= row <= outcome.example.steps.size
  require every above in 0..row { serial.has_same_read(outcome, earlier, transaction, above) }
  claim is_same_at(outcome, earlier, transaction, row)
  decreases row

  if row == 0 { return }
  same_at(outcome, earlier, transaction, row - 1)
  steps = outcome.example.steps
  if steps[row - 1].transaction == transaction
      and steps[row - 1].action is :write(_, written)
      and serial.values_at(outcome, earlier, transaction, row - 1) is some(values) {
    known = last_known(steps[..row - 1], outcome.values[..row - 1], transaction)
    formula.ignores_other_items(written, known, values)
  }
}

spec fn is_same_at(
  outcome: Outcome,
  earlier: [Transaction],
  transaction: Transaction,
  row: Int,
) -> Bool {
  steps = outcome.example.steps
  0 <= row <= steps.size
    and serial.values_at(outcome, earlier, transaction, row) is some(values)
    and (every item: Item {
      found = value_after_as_numbers(outcome, earlier, item)
      if outcome.example.names(item) {
        values.get(item)
          == value_left_as_numbers(steps[..row], outcome.values, transaction, item, found)
      }
    })
    and every item: Item {
      known = last_known(steps[..row], outcome.values[..row], transaction)
      if known.has(item) { values.get(item) == known.get(item) }
    }
}
