// Decides whether the interleaving matches a one-at-a-time order.
import graph { Graph }
import ./dependency { Link }
import ./example { Example, Item, Row, Transaction }
import ./outcome { Outcome }
import ./runs { Run }
import ./search { Ignored }
import ./serial

// How many searches may go into choosing the offending cycle. They share the work of one.
const max_trials = 200

pub type Order = List<Transaction>
pub type Cycle = List<Link>

pub type Verdict =
  | serializable(Order)
  // The values come out the same, though the order goes against some of the links.
  | serializable_despite(Order, Cycle)
  | not_serializable(Cycle)
  // No order follows the links, and there were too many other orders to try.
  | undecided(Cycle)

// All that the screen and the export show.
pub type Analysis {
  pub readonly outcome: Outcome,
  pub readonly links: List<Link>,
  pub readonly verdict: Verdict,
  pub readonly runs: List<Run>,
}
  claim every run in @runs { runs.is_true_run(@outcome, run) }
  claim runs.has_the_orders(@outcome, @runs)
  claim every link in @links { dependency.is_actual(@outcome, link) }
  claim every link: Link {
    if dependency.is_actual(@outcome, link) { @links.has(link) }
  }
  claim if @verdict is :serializable(order) | :serializable_despite(order, _) {
    serial.is_matching_order(@outcome, order)
  }

  claim if @verdict is :not_serializable(_) {
    every order: Order { not serial.is_matching_order(@outcome, order) }
  }

  claim if @verdict is :serializable_despite(_, cycle)
      | :not_serializable(cycle)
      | :undecided(cycle) {
        is_closed(cycle) and every link in cycle { dependency.is_actual(@outcome, link) }
      }

// The harm: a value is never said to be the one-at-a-time one if some order would end with another.
pub proof fn agreed_value_is_certain(analysis: Analysis, item: Item, order: Order) {
  require is_permutation(order, runs.commit_order(analysis.outcome))
  claim if runs.agreed_value(analysis.runs, item) is some(value) {
    serial.values_after(analysis.outcome, order) is some(values) and values.get(item) == value
  }
}

// Whether each link leads to the transaction that the next one leaves, and the last to the first.
spec fn is_closed(cycle: [Link]) -> Bool {
  cycle.size > 0
    and cycle[cycle.size - 1].to.transaction == cycle[0].from.transaction
    and every at in 1..cycle.size { cycle[at - 1].to.transaction == cycle[at].from.transaction }
}

pub fn Verdict.order(self) -> Order? {
  match self {
    :serializable(order) | :serializable_despite(order, _) => order
    :not_serializable(_) | :undecided(_) => none
  }
}

pub fn Verdict.cycle(self) -> Cycle? {
  match self {
    :serializable(_) => none
    :serializable_despite(_, cycle) | :not_serializable(cycle) | :undecided(cycle) => cycle
  }
}

pub fn analyze(example: Example) -> Analysis {
  claim if succeeds { identical(result.outcome.example, example) }

  outcome = outcome.run(example)
  links = dependency.find_links(outcome)
  verdict = decide(outcome, links)
  if verdict.order() is some(order) and not serial.reproduces(outcome, order) {
    panic("the serial order doesn't reproduce the interleaving")
  }

  Analysis { runs: runs.list(outcome), outcome, links, verdict }
}

fn decide(outcome: Outcome, links: [Link]) -> Verdict {
  claim if result is :not_serializable(_) {
    every order: Order { not serial.is_matching_order(outcome, order) }
  }

  claim if result.cycle() is some(cycle) {
    is_closed(cycle) and every link in cycle { links.has(link) }
  }

  precedes = graph_of(outcome.example, links)
  committed = outcome.example.committed()
  if order_by_links(precedes, committed) is some(order) { return :serializable(order) }

  // Groups with no link between them are judged apart. That keeps each search small, and the cycle
  // that's blamed then comes from a group that really has no order.
  groups = precedes.connected_components()
  var order = Order(), harmless: Cycle? = none, undecided: Cycle? = none
  for _, group in committed.group_by(transaction => groups.labels[transaction]) {
    if order_by_links(precedes, group) is some(part) {
      order.extend(part)
      continue
    }

    cycle = links_around(links, shortest_loop(precedes, group))
    match search.find_order(outcome, group) {
      :found(part) => {
        order.extend(part)
        harmless = harmless else cycle
      }
      :impossible => return :not_serializable(cycle_to_blame(outcome, group, links))
      :gave_up => undecided = undecided else cycle
    }
  }

  if undecided is some(cycle) { return :undecided(cycle) }
  :serializable_despite(order, harmless else panic("some group has a cycle"))
}

fn graph_of(example: Example, links: [Link]) -> Graph {
  edges: List<(Int, Int)> = links.map(link => (link.from.transaction, link.to.transaction))
  Graph.from_edges(example.transaction_count(), edges) else {
    panic("a link names a transaction that has no step")
  }
}

// A group with no order may have harmless cycles too. So this ignores more and more of the group,
// as long as what's left still has no order, until a shortest cycle has nothing to spare.
fn cycle_to_blame(outcome: Outcome, group: [Transaction], links: [Link]) -> Cycle {
  claim is_closed(result) and every link in result { links.has(link) }

  // Just setting a search up takes a pass over the grid for each transaction.
  var trials_left = min(max_trials, search.work_limit / group.size / outcome.example.steps.size)
  var ignored = Ignored {}
  loop {
    left = links.filter(link => not is_ignored(link, ignored))
    cycle = links_around(left, shortest_loop(graph_of(outcome.example, left), group))
    before = copy ignored
    for extra in things_to_ignore(outcome.example, cycle) {
      trial = before.plus(extra)
      if trial == before { continue }
      if trials_left == 0 { return cycle }
      trials_left -= 1
      if search.find_order(outcome, group, trial, search.work_limit / max_trials) is :impossible {
        ignored = trial
        break
      }
    }

    if ignored == before { return cycle }
  }
}

fn is_ignored(link: Link, ignored: Ignored) -> Bool {
  ignored.items.has(link.item) or (link.read_row() is some(row) and ignored.reads.has(row))
}

// The cycle's own items and reads come last, so that one which offends by itself isn't given up for
// a longer one.
fn things_to_ignore(example: Example, cycle: [Link]) -> List<Ignored> {
  items = Set.of(cycle.map(link => link.item))
  reads = Set.of(cycle.filter_map(link => link.read_row()))
  members = Set.of(cycle.map(link => link.from.transaction))
  rows: Set<Row> = Set.of(List.filled_by(example.steps.size, row => row))
  others = Set.of(example.items()).difference(items)
  outside: List<Ignored> = [
    Ignored { items: others, reads: rows.difference(reads) },
    Ignored {
      items: others,
      reads: rows.filter(row => not members.has(example.steps[row].transaction)),
    },
    Ignored { final_values: true },
  ]

  each_item = items.map(item => Ignored { items: Set.of([item]) })
  each_read = reads.map(row => Ignored { reads: Set.of([row]) })
  outside + each_item + each_read
}

// Returns an order that follows every link, or none if there's a cycle. Where the links leave a
// choice, it keeps to the order of `group`.
fn order_by_links(precedes: Graph, group: [Transaction]) -> Order? {
  var waits_for = List.filled(precedes.node_count, 0)
  for transaction in group {
    for later in precedes.successors(transaction) { waits_for[later] += 1 }
  }

  var left = copy group, order = Order()
  while not left.is_empty() {
    next = left.remove(try left.find_where(transaction => waits_for[transaction] == 0))
    for later in precedes.successors(next) { waits_for[later] -= 1 }
    order.push(next)
  }

  order
}

// Returns the transactions of a shortest cycle in the group, beginning with the leftmost.
fn shortest_loop(precedes: Graph, group: [Transaction]) -> List<Int> {
  loops = group.sorted().filter_map(start => precedes.shortest_path(start, node => node == start))
  shortest = loops.min_by(path => path.size) else panic("a group with no order has a cycle")
  copy shortest[..shortest.size - 1]
}

fn links_around(links: [Link], transactions: [Int]) -> Cycle {
  require not transactions.is_empty()
  claim is_closed(result) and every link in result { links.has(link) }

  List.filled_by(transactions.size, at => {
    next = if at + 1 < transactions.size { at + 1 } else { 0 }
    links.first_where(link => {
      link.from.transaction == transactions[at] and link.to.transaction == transactions[next]
    }) else panic("each edge of the graph comes from a link")
  })
}
