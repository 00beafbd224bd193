// What it means to run transactions one at a time, and how such a run compares with the grid.
part proofs/serial

import ./example { Example, Item, Row, Step, Transaction }
import ./formula { has_same_entries, ignores_order }
import ./outcome { Outcome }

// A read in a run that doesn't see what it saw in the grid.
pub data WrongRead { row: Row, value: Int }

pub type Comparison = wrong_read(WrongRead) | wrong_final_values | matches

// How a run ends: at the row of a write that leaves 64 bits, or with these final values.
pub type Ending = overflow(Row) | finished(Map<Item, Int>, Comparison)

// Whether `order` has each committed transaction once, and running them one at a time in that
// order, with their formulas worked out afresh, gives each of their reads the same value, and
// leaves the same final values.
pub spec fn is_matching_order(outcome: Outcome, order: [Transaction]) -> Bool {
  has_each_commit_once(outcome.example, order) and has_same_values(outcome, order)
}

pub spec fn has_each_commit_once(example: Example, order: [Transaction]) -> Bool {
  every transaction: Transaction {
    order.count_of(transaction) == if example.commits(transaction) { 1 } else { 0 }
  }
}

spec fn has_same_values(outcome: Outcome, order: [Transaction]) -> Bool {
  values_after(outcome, order) is some(values)
    and has_same_reads(outcome, order, outcome.example.steps.size)
    and every item, value in outcome.final_values { values.get(item) == value }
}

// Whether the run gives each read above row `end` the value that it has in the grid.
spec fn has_same_reads(outcome: Outcome, order: [Transaction], end: Int) -> Bool {
  every at in 0..order.size {
    every row in 0..end { has_same_read(outcome, order[..at], order[at], row) }
  }
}

pub spec fn has_same_read(
  outcome: Outcome,
  earlier: [Transaction],
  transaction: Transaction,
  row: Int,
) -> Bool {
  if read_in_run(outcome, earlier, transaction, row) is some(value) {
    outcome.values.get(row) == value
  } else {
    true
  }
}

// What the transaction reads in this row, if it reads there, when it runs after those in `earlier`.
spec fn read_in_run(
  outcome: Outcome,
  earlier: [Transaction],
  transaction: Transaction,
  row: Int,
) -> Int? {
  step = try outcome.example.steps.get(row)
  :read(item) = step.action else return none
  if step.transaction != transaction { return none }
  (try values_at(outcome, earlier, transaction, row)).get(item)
}

// The values once those in `earlier` have run, and then the transaction's steps above this row.
pub spec fn values_at(
  outcome: Outcome,
  earlier: [Transaction],
  transaction: Transaction,
  row: Int,
) -> SpecMap<Item, Int>? {
  steps = outcome.example.steps
  if not 0 <= row <= steps.size { return none }
  values_left(steps[..row], transaction, try values_after(outcome, earlier))
}

// The values once these transactions have run from start to end, one after another, or none if a
// write overflows.
pub spec fn values_after(outcome: Outcome, order: [Transaction]) -> SpecMap<Item, Int>? {
  last = order.last() else return SpecMap.of(outcome.initial_values)
  values_left(outcome.example.steps, last, try values_after(outcome, order[..order.size - 1]))
}

// What the transaction's writes in `steps` make of the values that it found. It runs alone, so an
// item that it has read or written still has that value when a formula names it.
pub spec fn values_left(
  steps: [Step],
  transaction: Transaction,
  found: SpecMap<Item, Int>,
) -> SpecMap<Item, Int>? {
  last = steps.last() else return found
  values = try values_left(steps[..steps.size - 1], transaction, found)
  if last.transaction == transaction and last.action is :write(item, formula) {
    values.with_entry(item, try formula.comes_to(values))
  } else {
    values
  }
}

// Whether the run really ends that way.
pub spec fn is_ending(outcome: Outcome, order: [Transaction], ending: Ending) -> Bool {
  steps = outcome.example.steps
  match ending {
    :overflow(row) => values_after(outcome, order) is none and any at in 0..order.size {
      values_at(outcome, order[..at], order[at], row) is not none
        and row < steps.size
        and values_at(outcome, order[..at], order[at], row + 1) is none
    }
    :finished(values, comparison) => values_after(outcome, order) is some(left)
      and has_same_entries(values, left)
      and match comparison {
        :wrong_read(read) =>
          is_wrong_read(outcome, order, read) and has_same_reads(outcome, order, read.row)
        :wrong_final_values =>
          has_same_reads(outcome, order, steps.size) and not has_same_values(outcome, order)
        :matches => has_same_values(outcome, order)
      }
  }
}

spec fn is_wrong_read(outcome: Outcome, order: [Transaction], read: WrongRead) -> Bool {
  outcome.values.get(read.row) != read.value and any at in 0..order.size {
    read_in_run(outcome, order[..at], order[at], read.row) == read.value
  }
}

// Runs the transactions one at a time, with their formulas worked out afresh.
pub fn replay(outcome: Outcome, order: [Transaction]) -> Ending {
  claim is_ending(outcome, order, result)
  claim (result is :finished(_, :matches)) == has_same_values(outcome, order)

  var values = copy outcome.initial_values, topmost: WrongRead? = none
  for at, transaction in order {
    invariant values_after(outcome, order[..at]) is some(found) and has_same_entries(values, found)
    invariant is_topmost(outcome, order, at, 0, topmost)

    for row, step in outcome.example.steps {
      invariant values_at(outcome, order[..at], transaction, row) is some(left)
        and has_same_entries(values, left)
      invariant is_topmost(outcome, order, at, row, topmost)

      if step.transaction != transaction { continue }
      match step.action {
        :read(item) => if values[item] != outcome.values[row]
            and (topmost is not some(other) or row < other.row) {
          topmost = WrongRead { row, value: values[item] }
        }
        :write(item, formula) => {
          proof ignores_order(
            formula,
            values,
            values_at(outcome, order[..at], transaction, row) else SpecMap<Item, Int>(),
          )
          values[item] = formula.work_out(values) else {
            proof overflow_ends_the_run(outcome, order, at, row + 1)
            return :overflow(row)
          }
        }
        :commit | :abort => {}
      }
    }
  }

  if topmost is some(read) { return :finished(values, :wrong_read(read)) }
  is_same = outcome.final_values.all((item, value) => values[item] == value)
  :finished(values, if is_same { :matches } else { :wrong_final_values })
}

pub fn reproduces(outcome: Outcome, order: [Transaction]) -> Bool {
  claim result == is_matching_order(outcome, order)

  orders_the_commits(outcome.example, order) and replay(outcome, order) is :finished(_, :matches)
}

fn orders_the_commits(example: Example, order: [Transaction]) -> Bool {
  claim result == has_each_commit_once(example, order)

  order.sorted() == example.committed().sorted()
}
