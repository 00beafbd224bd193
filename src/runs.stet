// The one-at-a-time runs that are listed, to show what should have happened.
import ./example { Item, Transaction }
import ./outcome { Outcome }
import ./serial { Ending, has_each_commit_once, is_ending, is_matching_order }

// With more committed transactions than this, only the order of commits is run.
pub const max_reordered = 4

pub data Run { order: List<Transaction>, ending: Ending }

// Whether it's an order of the committed transactions that ends as it says, and is said to match
// exactly when it does.
pub spec fn is_true_run(outcome: Outcome, run: Run) -> Bool {
  has_each_commit_once(outcome.example, run.order)
    and is_ending(outcome, run.order, run.ending)
    and (run.ending is :finished(_, :matches)) == is_matching_order(outcome, run.order)
}

// Whether one to four transactions have committed, and every order of them is there, or else
// there's just the order of commits, if any.
pub spec fn has_the_orders(outcome: Outcome, runs: [Run]) -> Bool {
  commits = commit_order(outcome)
  if commits.size == 0 { return runs.size == 0 }
  if commits.size > 4 { return runs.size == 1 and runs[0].order == commits }
  (every run in runs { run.order.size == commits.size }) and every order: List<Transaction> {
    if is_permutation(order, commits) {
      any run in runs { run.order == order }
    }
  }
}

pub spec fn commit_order(outcome: Outcome) -> [Transaction] {
  outcome.example.steps.filter(step => step.action is :commit).map(step => step.transaction)
}

// The runs are sorted by their transactions' numbers. There are none if nothing has committed.
pub fn list(outcome: Outcome) -> List<Run> {
  claim every run in result { is_true_run(outcome, run) }
  claim has_the_orders(outcome, result)

  committed = outcome.example.committed()
  if committed.is_empty() { return [] }
  orders = if committed.size > max_reordered { [committed] } else { orders_of(committed.sorted()) }
  orders.map(order => Run { order, ending: serial.replay(outcome, order) })
}

fn orders_of(transactions: [Transaction]) -> List<List<Transaction>> {
  claim every order in result { is_permutation(order, transactions) }
  claim every order: List<Transaction> {
    if is_permutation(order, transactions) { result.has(order) }
  }

  if transactions.is_empty() { return [[]] }
  var orders = List<List<Transaction>>()
  for at, first in transactions {
    invariant every order: List<Transaction> {
      if is_permutation(order, transactions) and transactions[..at].has(order[0]) {
        orders.has(order)
      }
    }

    var others = copy transactions
    _ = others.remove(at)
    rests = orders_of(others)
    longer: List<List<Transaction>> = rests.map(rest => [first] + rest)
    prove every order: List<Transaction> {
      if is_permutation(order, transactions) and order[0] == first { longer.has(order) }
    } by {
      prove rests.has(order[1..])
    }

    orders.append(longer)
  }

  orders
}

// The value that every order ends the item with, if `runs` has every order and they agree. A run
// that overflows has no final values, so it agrees with none.
pub fn agreed_value(runs: [Run], item: Item) -> Int? {
  claim every value: Int {
    (result == value)
      == (runs.size > 0 and runs[0].order.size <= 4 and every run in runs {
        run.ending is :finished(values, _) and values.get(item) == value
      })
  }

  first = try runs.first()
  if first.order.size > max_reordered { return none }
  value = try first.final_value(item)
  if runs.all(run => run.final_value(item) == value) { value } else { none }
}

fn Run.final_value(self, item: Item) -> Int? {
  :finished(values, _) = @ending else return none
  values.get(item)
}
