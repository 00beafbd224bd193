// The search takes each write for the number that it has in the grid. That loses no order, since
// one that gives every read its value also gives every formula its result.
part of search

// Like is_matching_order, with no formula worked out afresh.
spec fn matches_as_numbers(outcome: Outcome, order: [Transaction]) -> Bool {
  serial.has_each_commit_once(outcome.example, order)
    and (every at in 0..order.size { has_same_reads(outcome, order[..at], order[at]) })
    and every item, value in outcome.final_values { value == value_after(outcome, order, item) }
}

// Whether the transaction, run alone after those in `earlier`, reads what it read in the grid.
spec fn has_same_reads(outcome: Outcome, earlier: [Transaction], transaction: Transaction) -> Bool {
  every row in 0..outcome.example.steps.size { has_same_read(outcome, earlier, transaction, row) }
}

spec fn has_same_read(
  outcome: Outcome,
  earlier: [Transaction],
  transaction: Transaction,
  row: Int,
) -> Bool {
  steps = outcome.example.steps
  if steps.get(row) is some(step)
      and step.transaction == transaction
      and step.action is :read(item) {
    found = value_after(outcome, earlier, item)
    outcome.reads.get(row)?.value
      == value_left(steps[..row], outcome.values, transaction, item, found)
  } else {
    true
  }
}

// The item's value once these transactions have run from start to end, one after another.
spec fn value_after(outcome: Outcome, order: [Transaction], item: Item) -> Int {
  last = order.last() else return outcome.example.initial_values.get(item) else 0
  found = value_after(outcome, order[..order.size - 1], item)
  value_left(outcome.example.steps, outcome.values, last, item, found)
}

// The value of the transaction's last write of the item in `steps`, or else the one that it found.
spec fn value_left(
  steps: [Step],
  values: [Int],
  transaction: Transaction,
  item: Item,
  found: Int,
) -> Int {
  last_write(steps, values, transaction, item) else found
}

spec fn last_write(steps: [Step], values: [Int], transaction: Transaction, item: Item) -> Int? {
  last = try steps.last()
  if last.transaction == transaction and last.action is :write(written, _) and written == item {
    values.get(steps.size - 1)
  } else {
    last_write(steps[..steps.size - 1], values, transaction, item)
  }
}

proof fn formulas_give_the_same_numbers(outcome: Outcome, order: [Transaction]) {
  require is_matching_order(outcome, order)
  claim matches_as_numbers(outcome, order)
}
