// Looks for a serial order by values alone. A cycle of dependencies doesn't rule one out, since a
// write may be overwritten unread, or repeat a value. The problem is NP-complete, so a search of
// many transactions may give up.
part proofs/numbers, proofs/search

import ./example { Example, Item, Row, Step, Transaction }
import ./formula
import ./outcome { Outcome, last_known }
import ./serial { is_matching_order }

// A search of this many transactions, or fewer, never gives up.
const always_decided = 8

// Each position that's visited costs as much as the problem's size. This much takes a fraction of
// a second, which matters because the search runs after every edit.
pub const work_limit = 40_000_000

pub type Finding = found(List<Transaction>) | impossible | gave_up

// What an order needn't match: these items, any read in these rows, and maybe all final values.
pub data Ignored { items: Set<Item> = Set(), reads: Set<Row> = Set(), final_values: Bool = false }

pub fn Ignored.plus(self, other: Ignored) -> Ignored {
  Ignored {
    items: @items.union(other.items),
    reads: @reads.union(other.reads),
    final_values: @final_values or other.final_values,
  }
}

// An item's number, and a value.
type Fact = (Size, Int)

// What a transaction has to find when it starts, and what it leaves.
data Footprint { transaction: Transaction, needs: List<Fact>, leaves: List<Fact> }

// An item's number is its place in `items`, and in each list of values.
data Problem {
  items: List<Item>,
  footprints: List<Footprint>,
  initial_values: List<Int>,
  final_values: List<Int>?,  // none if they're ignored
}

// The state after some of the transactions have run.
data Position { has_run: List<Bool>, values: List<Int> }

data Search { dead_ends: Set<Position> = Set(), order: List<Transaction> = [], visits_left: Int? }
data OutOfWork {}

// Orders a group of committed transactions that has no dependency to or from any other.
pub fn find_order(
  outcome: Outcome,
  group: [Transaction],
  ignored: Ignored = Ignored {},
  max_work: Size = work_limit,
) -> Finding {
  claim if group.size <= 8 { result is not :gave_up }
  claim if result is :impossible {
    every order: List<Transaction> { not is_matching_order(outcome, order) }
  }

  problem = Problem.new(outcome, group, ignored)
  if not problem.stands_apart(outcome.example) { panic("the group isn't apart from the others") }
  start = Position { has_run: List.filled(group.size, false), values: problem.initial_values }
  prove every order: List<Transaction> {
    if is_matching_order(outcome, order) { can_finish(problem, start.has_run, start.values) }
  } by {
    formulas_give_the_same_numbers(outcome, order)
    order_solves_problem(outcome, problem, order, 0, start.has_run, start.values)
  }

  if problem.footprints.find_where(footprint => footprint.reads_two_values()) is some(index) {
    proof two_values_are_fatal(problem, start.has_run, start.values, index)
    return :impossible
  }

  var search = Search {
    visits_left: if group.size <= always_decided { none } else { max_work / problem.size() },
  }

  is_found = search.finish_from(problem, start) catch OutOfWork(_) { return :gave_up }
  if is_found { :found(search.order) } else { :impossible }
}

fn Problem.new(outcome: Outcome, group: [Transaction], ignored: Ignored) -> Problem {
  claim result.footprints.size == group.size and describes(result, outcome)

  numbers = number_items(outcome.example, group, ignored)
  items = numbers.keys()
  Problem {
    items,
    footprints: group.map(transaction => Footprint.new(outcome, numbers, transaction, ignored)),
    initial_values: items.map(item => outcome.example.initial_value(item)),
    final_values: if ignored.final_values {
      none
    } else {
      items.map(item => outcome.final_values[item])
    },
  }
}

// Numbers the items that the group reads or writes, unless they're ignored.
fn number_items(example: Example, group: [Transaction], ignored: Ignored) -> Map<Item, Size> {
  claim is_numbering(result)

  members = Set.of(group)
  var numbers = Map<Item, Size>()
  for step in example.steps {
    if members.has(step.transaction)
        and step.action.item() is some(item)
        and not ignored.items.has(item)
        and not numbers.has(item) {
      numbers[item] = numbers.size
    }
  }

  numbers
}

fn Footprint.new(
  outcome: Outcome,
  numbers: Map<Item, Size>,
  transaction: Transaction,
  ignored: Ignored,
) -> Footprint {
  proved require is_numbering(numbers)
  claim result.transaction == transaction and is_footprint(outcome, numbers.keys(), result)

  spec items = numbers.keys()
  steps = outcome.example.steps
  var needs = List<Fact>(), written = Map<Size, Int>()
  for row, step in steps {
    invariant every fact in needs { is_first_read(outcome, items, transaction, fact) }
    invariant every number, item in items {
      written.get(number) == last_write(steps[..row], outcome.values, transaction, item)
    }

    if step.transaction != transaction { continue }
    item = step.action.item() else continue
    number = numbers.get(item) else continue  // The item is ignored.
    if step.action is :write(_, _) {
      written[number] = outcome.values[row]
    } else if not written.has(number) and not ignored.reads.has(row) {
      needs.push((number, outcome.values[row]))
    }
  }

  Footprint { transaction, needs, leaves: written.map((number, value) => (number, value)) }
}

// Whether the group has only committed transactions, each once, and no other committed one writes
// its items. That follows from having no links to the others, and the proof relies on it.
fn Problem.stands_apart(self, example: Example) -> Bool {
  claim if result { is_apart(self, example) }

  members = Set.of(@footprints.map(footprint => footprint.transaction))
  committed = Set.of(example.committed())
  items = Set.of(@items)
  members.size == @footprints.size and committed.has_all(members) and example.steps.all(step => {
    is_outsider = committed.has(step.transaction) and not members.has(step.transaction)
    not (is_outsider and step.action is :write(item, _) and items.has(item))
  })
}

// A transaction that runs alone can't see an item change under it.
fn Footprint.reads_two_values(self) -> Bool {
  claim if result { has_conflict(@needs) }

  last_needed = Map.of_pairs(@needs)
  @needs.any(((item, value)) => last_needed[item] != value)
}

fn Problem.size(self) -> Int {
  @footprints.sum(footprint => 1 + footprint.needs.size + footprint.leaves.size)
}

// Extends `order` to a whole one, or leaves it alone and returns false.
fn Search.finish_from(edit self, problem: Problem, position: Position) -> Bool {
  proved require position.has_run.size == problem.footprints.size
  proved require are_dead_ends(problem, @dead_ends)
  claim if old @visits_left is none { succeeds and @visits_left is none }
  claim if succeeds {
    result == can_finish(problem, position.has_run, position.values)
  }

  claim are_dead_ends(problem, @dead_ends)

  if position.has_run.all(has_run => has_run) {
    return problem.final_values is not some(wanted) or position.values == wanted
  }

  if edit @visits_left is some(visits) {
    if visits == 0 { fail OutOfWork {} }
    visits -= 1
  }

  if @dead_ends.has(position) or problem.has_lost_a_value(position) { return false }
  choices = problem.choices(position)
  for at, index in choices {
    invariant every tried in choices[..at] {
      not can_go_next(problem, position.has_run, position.values, tried)
    }

    next = position.after_running(problem, index)
    @order.push(problem.footprints[index].transaction)
    if @finish_from(problem, next) { return true }
    _ = @order.pop()
  }

  @dead_ends.add(position)
  false
}

fn Position.after_running(self, problem: Problem, index: Size) -> Position {
  require index < @has_run.size, index < problem.footprints.size
  claim result.has_run == @has_run.with_item_at(index, true)
  claim result.values == after(problem.footprints[index].leaves, @values)

  var next = copy self
  next.has_run[index] = true
  for (item, value) in problem.footprints[index].leaves { next.values[item] = value }
  next
}

// The transactions that are worth running next.
fn Problem.choices(self, position: Position) -> List<Size> {
  proved require position.has_run.size == @footprints.size
  claim every index in result { is_ready(self, position.has_run, position.values, index) }
  claim if can_finish(self, position.has_run, position.values) and position.has_run.has(false) {
    any index in result { can_go_next(self, position.has_run, position.values, index) }
  }

  var ready = List<Size>()
  for index, footprint in @footprints {
    invariant every done in 0..index {
      if is_ready(self, position.has_run, position.values, done) { ready.has(done) }
    }

    if position.has_run[index] or not footprint.needs.all(fact => position.holds(fact)) { continue }

    // One that only reads changes nothing for the others, so there's no point in putting it off.
    if footprint.leaves.is_empty() {
      proof reader_can_go_first(self, position.has_run, position.values, index)
      return [index]
    }

    ready.push(index)
  }

  ready
}

// Whether a later read or the end needs a value that's gone, and that nobody will write again.
fn Problem.has_lost_a_value(self, position: Position) -> Bool {
  proved require position.has_run.size == @footprints.size
  claim if result { not can_finish(self, position.has_run, position.values) }

  var needed = List<Fact>(), coming = Set<Fact>()
  if @final_values is some(values) {
    for item, value in values { needed.push((item, value)) }
  }

  for index, footprint in @footprints {
    invariant every fact in needed { is_needed(self, position.has_run, fact) }
    invariant every done in 0..index {
      position.has_run[done] or every fact in @footprints[done].leaves { coming.has(fact) }
    }

    if position.has_run[index] { continue }
    needed.extend(footprint.needs)
    coming.extend(footprint.leaves)
  }

  prove every fact in needed {
    if position.values.get(fact.0) != fact.1 and not coming.has(fact) {
      not can_finish(self, position.has_run, position.values)
    }
  } by {
    lost_value_is_fatal(self, position.has_run, position.values, fact)
  }

  needed.any(fact => not position.holds(fact) and not coming.has(fact))
}

fn Position.holds(self, fact: Fact) -> Bool { @values[fact.0] == fact.1 }
