// Why a replay ends as it says.
part of serial

// Whether `topmost` is the topmost wrong read, if any, of a run that has got to this row of the
// transaction at this place in the order.
spec fn is_topmost(
  outcome: Outcome,
  order: [Transaction],
  at: Int,
  row: Int,
  topmost: WrongRead?,
) -> Bool {
  end = if topmost is some(read) { read.row } else { outcome.example.steps.size }
  0 <= at <= order.size
    and (if topmost is some(read) { is_wrong_read(outcome, order, read) } else { true })
    and (every done in 0..at {
      every above in 0..end { has_same_read(outcome, order[..done], order[done], above) }
    })
    and every above in 0..min(row, end) {
      at < order.size and has_same_read(outcome, order[..at], order[at], above)
    }
}

proof fn overflow_ends_the_run(outcome: Outcome, order: [Transaction], at: Int, row: Int) {
  require 0 <= at < order.size, 0 <= row <= outcome.example.steps.size
  require values_at(outcome, order[..at], order[at], row) is none
  claim values_after(outcome, order) is none

  if values_after(outcome, order[..at]) is some(found) {
    later_rows_fail(outcome.example.steps, order[at], found, row)
  }
}

proof fn later_rows_fail(
  steps: [Step],
  transaction: Transaction,
  found: SpecMap<Item, Int>,
  row: Int,
) {
  require 0 <= row <= steps.size, values_left(steps[..row], transaction, found) is none
  claim values_left(steps, transaction, found) is none
  decreases steps.size - row

  if row < steps.size { later_rows_fail(steps, transaction, found, row + 1) }
}
