// What it means to run transactions one at a time, and the check that an order matches.
import ./example { Example, Item, Step, Transaction }
import ./outcome { Outcome }

// Whether `order` has each committed transaction once, and running them one at a time in that
// order gives each of their reads the same value, and leaves the same final values.
pub spec fn is_matching_order(outcome: Outcome, order: [Transaction]) -> Bool {
  has_each_commit_once(outcome.example, order)
    and (every at in 0..order.size { has_same_reads(outcome, order[..at], order[at]) })
    and every item, value in outcome.final_values { value == value_after(outcome, order, item) }
}

spec fn has_each_commit_once(example: Example, order: [Transaction]) -> Bool {
  every transaction: Transaction {
    order.count_of(transaction) == if example.commits(transaction) { 1 } else { 0 }
  }
}

// Whether the transaction, run alone after those in `earlier`, reads what it read in the grid.
spec fn has_same_reads(outcome: Outcome, earlier: [Transaction], transaction: Transaction) -> Bool {
  every row in 0..outcome.example.steps.size { has_same_read(outcome, earlier, transaction, row) }
}

pub spec fn has_same_read(
  outcome: Outcome,
  earlier: [Transaction],
  transaction: Transaction,
  row: Int,
) -> Bool {
  steps = outcome.example.steps
  if steps.get(row) is some(step)
      and step.transaction == transaction
      and step.action is :read(item) {
    found = value_after(outcome, earlier, item)
    outcome.reads.get(row)?.value
      == value_left(steps[..row], outcome.values, transaction, item, found)
  } else {
    true
  }
}

// The item's value once these transactions have run from start to end, one after another.
pub spec fn value_after(outcome: Outcome, order: [Transaction], item: Item) -> Int {
  last = order.last() else return outcome.example.initial_values.get(item) else 0
  found = value_after(outcome, order[..order.size - 1], item)
  value_left(outcome.example.steps, outcome.values, last, item, found)
}

// The value of the transaction's last write of the item in `steps`, or else the one that it found.
pub spec fn value_left(
  steps: [Step],
  values: [Int],
  transaction: Transaction,
  item: Item,
  found: Int,
) -> Int {
  last_write(steps, values, transaction, item) else found
}

pub spec fn last_write(steps: [Step], values: [Int], transaction: Transaction, item: Item) -> Int? {
  last = try steps.last()
  if last.transaction == transaction and last.action is :write(written, _) and written == item {
    values.get(steps.size - 1)
  } else {
    last_write(steps[..steps.size - 1], values, transaction, item)
  }
}

// Replays the order, to see whether it matches.
pub fn reproduces(outcome: Outcome, order: [Transaction]) -> Bool {
  claim result == is_matching_order(outcome, order)

  example = outcome.example
  if not orders_the_commits(example, order) { return false }

  var values = Map.of(example.items(), item => (item, example.initial_value(item)))
  for at, transaction in order {
    invariant every item: Item { values.has(item) == example.names(item) }
    invariant every item, value in values { value == value_after(outcome, order[..at], item) }
    invariant every done in 0..at { has_same_reads(outcome, order[..done], order[done]) }

    for row, step in example.steps {
      invariant every item: Item { values.has(item) == example.names(item) }
      invariant every item, value in values {
        found = value_after(outcome, order[..at], item)
        value == value_left(example.steps[..row], outcome.values, transaction, item, found)
      }

      invariant every above in 0..row { has_same_read(outcome, order[..at], transaction, above) }

      if step.transaction != transaction { continue }
      match step.action {
        :read(item) => if values[item] != outcome.reads[row].value { return false }
        :write(item, _) => values[item] = outcome.values[row]
        :commit | :abort => {}
      }
    }
  }

  outcome.final_values.all((item, value) => values[item] == value)
}

fn orders_the_commits(example: Example, order: [Transaction]) -> Bool {
  claim result == has_each_commit_once(example, order)

  order.sorted() == example.committed().sorted()
}
