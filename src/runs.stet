// The one-at-a-time runs that are listed, to show what should have happened.
import ./example { Item, Transaction }
import ./outcome { Outcome }
import ./serial { Ending, has_each_commit_once, is_ending, is_matching_order }

// With more committed transactions than this, only the order of commits is run.
pub const max_reordered = 4

pub data Run { order: List<Transaction>, ending: Ending }

// Whether it's an order of the committed transactions that ends as it says, and is said to match
// exactly when it does.
pub spec fn is_true_run(outcome: Outcome, run: Run) -> Bool {
  has_each_commit_once(outcome.example, run.order)
    and is_ending(outcome, run.order, run.ending)
    and (run.ending is :finished(_, :matches)) == is_matching_order(outcome, run.order)
}

// The runs are sorted by their transactions' numbers. There are none if nothing has committed.
pub fn list(outcome: Outcome) -> List<Run> {
  claim every run in result { is_true_run(outcome, run) }

  committed = outcome.example.committed()
  if committed.is_empty() { return [] }
  orders = if committed.size > max_reordered { [committed] } else { orders_of(committed.sorted()) }
  orders.map(order => Run { order, ending: serial.replay(outcome, order) })
}

fn orders_of(transactions: [Transaction]) -> List<List<Transaction>> {
  claim every order in result { is_permutation(order, transactions) }

  if transactions.is_empty() { return [[]] }
  var orders = List<List<Transaction>>()
  for at, first in transactions {
    var others = copy transactions
    _ = others.remove(at)
    for rest in orders_of(others) { orders.push([first] + rest) }
  }

  orders
}

// The value that every order ends the item with, if `runs` has every order and they agree. A run
// that overflows has no final values, so it agrees with none.
pub fn agreed_value(runs: [Run], item: Item) -> Int? {
  first = try runs.first()
  if first.order.size > max_reordered { return none }
  value = try first.final_value(item)
  if runs.all(run => run.final_value(item) == value) { value } else { none }
}

fn Run.final_value(self, item: Item) -> Int? {
  :finished(values, _) = @ending else return none
  values.get(item)
}
