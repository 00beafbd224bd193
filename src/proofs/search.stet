// Why the search only says `impossible` if no order matches. Its shortcuts lose no answer to the
// Problem, and any matching order of the grid gives the Problem an answer.
part of search

// What it means for a Problem to have an answer.

// Whether the transactions that haven't run have any order that ends with the final values.
spec fn can_finish(problem: Problem, has_run: [Bool], values: [Int]) -> Bool {
  decreases has_run.count(done => not done)

  if not has_run.has(false) { return is_right_end(problem, values) }
  any index in 0..has_run.size {
    is_ready(problem, has_run, values, index)
      and can_finish(
        problem,
        has_run.with_item_at(index, true),
        after(problem.footprints[index].leaves, values),
      )
  }
}

spec fn is_right_end(problem: Problem, values: [Int]) -> Bool {
  if problem.final_values is some(wanted) { values == wanted } else { true }
}

spec fn can_go_next(problem: Problem, has_run: [Bool], values: [Int], index: Int) -> Bool {
  is_ready(problem, has_run, values, index)
    and can_finish(
      problem,
      has_run.with_item_at(index, true),
      after(problem.footprints[index].leaves, values),
    )
}

spec fn is_ready(problem: Problem, has_run: [Bool], values: [Int], index: Int) -> Bool {
  0 <= index < has_run.size
    and index < problem.footprints.size
    and not has_run[index]
    and every fact in problem.footprints[index].needs { values.get(fact.0) == fact.1 }
}

// The values once these facts have been written.
spec fn after(leaves: [Fact], values: [Int]) -> [Int] {
  claim result.size == values.size
  claim every item, value in result {
    value == values[item] or any fact in leaves { fact.0 == item and fact.1 == value }
  }

  last = leaves.last() else return values
  before = after(leaves[..leaves.size - 1], values)
  if last.0 < before.size { before.with_item_at(last.0, last.1) } else { before }
}

spec fn are_dead_ends(problem: Problem, positions: Set<Position>) -> Bool {
  every position in positions { not can_finish(problem, position.has_run, position.values) }
}

// The shortcuts.

// If a value that's needed is gone, and nobody who's left writes it, there's no way to finish.
proof fn lost_value_is_fatal(problem: Problem, has_run: [Bool], values: [Int], fact: Fact) {
  require has_run.size == problem.footprints.size
  require is_lost(problem, has_run, values, fact)
  claim not can_finish(problem, has_run, values)
  decreases has_run.count(done => not done)

  prove every index in 0..has_run.size {
    if is_ready(problem, has_run, values, index) {
      not can_finish(
        problem,
        has_run.with_item_at(index, true),
        after(problem.footprints[index].leaves, values),
      )
    }
  } by {
    lost_value_is_fatal(
      problem,
      has_run.with_item_at(index, true),
      after(problem.footprints[index].leaves, values),
      fact,
    )
  }
}

spec fn is_lost(problem: Problem, has_run: [Bool], values: [Int], fact: Fact) -> Bool {
  is_needed(problem, has_run, fact)
    and values.get(fact.0) != fact.1
    and every index, footprint in problem.footprints {
      if has_run.get(index) == false { not footprint.leaves.has(fact) }
    }
}

spec fn is_needed(problem: Problem, has_run: [Bool], fact: Fact) -> Bool {
  (problem.final_values is some(wanted) and wanted.get(fact.0) == fact.1)
    or any index, footprint in problem.footprints {
      has_run.get(index) == false and footprint.needs.has(fact)
    }
}

// If there's a way to finish, there's one that begins with any ready transaction that only reads.
proof fn reader_can_go_first(problem: Problem, has_run: [Bool], values: [Int], reader: Int) {
  require 0 <= reader < has_run.size == problem.footprints.size
  require not has_run[reader] and problem.footprints[reader].leaves.is_empty()
  claim if can_finish(problem, has_run, values) {
    can_finish(problem, has_run.with_item_at(reader, true), values)
  }

  decreases has_run.count(done => not done)

  prove every index in 0..has_run.size {
    if index != reader
        and is_ready(problem, has_run, values, index)
        and can_finish(
          problem,
          has_run.with_item_at(index, true),
          after(problem.footprints[index].leaves, values),
        ) {
      can_finish(problem, has_run.with_item_at(reader, true), values)
    }
  } by {
    reader_can_go_first(
      problem,
      has_run.with_item_at(index, true),
      after(problem.footprints[index].leaves, values),
      reader,
    )

    // The reader changes no value, so the other is still ready if they swap places.
    prove is_ready(problem, has_run.with_item_at(reader, true), values, index)
  }
}

spec fn has_conflict(needs: [Fact]) -> Bool {
  any first in needs {
    any second in needs { first.0 == second.0 and first.1 != second.1 }
  }
}

// A transaction that needs two values of one item is never ready.
proof fn two_values_are_fatal(problem: Problem, has_run: [Bool], values: [Int], reader: Int) {
  require 0 <= reader < has_run.size == problem.footprints.size
  require not has_run[reader] and has_conflict(problem.footprints[reader].needs)
  claim not can_finish(problem, has_run, values)
  decreases has_run.count(done => not done)

  prove every index in 0..has_run.size {
    if is_ready(problem, has_run, values, index) {
      not can_go_next(problem, has_run, values, index)
    }
  } by {
    two_values_are_fatal(
      problem,
      has_run.with_item_at(index, true),
      after(problem.footprints[index].leaves, values),
      reader,
    )
  }
}

// How a Problem stands for a part of the grid.

spec fn is_numbering(numbers: Map<Item, Size>) -> Bool {
  every at, entry in numbers.entry_list() { entry.value == at }
}

spec fn describes(problem: Problem, outcome: Outcome) -> Bool {
  problem.initial_values.size == problem.items.size
    and (every number, item in problem.items {
      problem.initial_values[number] == value_after_as_numbers(outcome, [], item)
    })
    and (if problem.final_values is some(wanted) {
      wanted.size == problem.items.size
        and every number, item in problem.items { outcome.final_values.get(item) == wanted[number] }
    } else {
      true
    })
    and every footprint in problem.footprints { is_footprint(outcome, problem.items, footprint) }
}

spec fn is_footprint(outcome: Outcome, items: [Item], footprint: Footprint) -> Bool {
  (every fact in footprint.needs { is_first_read(outcome, items, footprint.transaction, fact) })
    and every number, item in items {
      leaves_only(
        footprint.leaves,
        number,
        last_write(outcome.example.steps, outcome.values, footprint.transaction, item),
      )
    }
}

// Whether `leaves` gives this item just that value, or doesn't name it if there's none.
spec fn leaves_only(leaves: [Fact], number: Int, value: Int?) -> Bool {
  (value is none or any fact in leaves { fact.0 == number })
    and every fact in leaves { fact.0 != number or value == fact.1 }
}

// Whether the transaction reads this value before it has written the item.
spec fn is_first_read(
  outcome: Outcome,
  items: [Item],
  transaction: Transaction,
  fact: Fact,
) -> Bool {
  steps = outcome.example.steps
  fact.0 < items.size and any row, step in steps {
    step.transaction == transaction
      and step.action is :read(item)
      and item == items[fact.0]
      and outcome.values.get(row) == fact.1
      and last_write(steps[..row], outcome.values, transaction, item) is none
  }
}

spec fn is_apart(problem: Problem, example: Example) -> Bool {
  problem.footprints.all_distinct(footprint => footprint.transaction)
    and (every footprint in problem.footprints { example.commits(footprint.transaction) })
    and every step in example.steps {
      if step.action is :write(item, _)
          and problem.items.has(item)
          and example.commits(step.transaction) {
        any footprint in problem.footprints { footprint.transaction == step.transaction }
      }
    }
}

// Whether this is the group's position once the transactions in `done` have run.
spec fn is_position_after(
  outcome: Outcome,
  problem: Problem,
  done: [Transaction],
  has_run: [Bool],
  values: [Int],
) -> Bool {
  has_run.size == problem.footprints.size
    and values.size == problem.items.size
    and (every index, footprint in problem.footprints {
      has_run[index] == done.has(footprint.transaction)
    })
    and every number, item in problem.items {
      values[number] == value_after_as_numbers(outcome, done, item)
    }
}

// A matching order of the whole grid, with the other groups left out, finishes this group.
proof fn order_solves_problem(
  outcome: Outcome,
  problem: Problem,
  order: [Transaction],
  at: Int,
  has_run: [Bool],
  values: [Int],
) {
  require describes(problem, outcome), is_apart(problem, outcome.example)
  require matches_as_numbers(outcome, order), 0 <= at <= order.size
  require is_position_after(outcome, problem, order[..at], has_run, values)
  claim can_finish(problem, has_run, values)
  decreases order.size - at

  if at == order.size {
    // Every member has run, and has left the final values.
    prove not has_run.has(false) and is_right_end(problem, values)
  } else if problem.footprints.find_where(footprint => footprint.transaction == order[at])
      is some(index) {
    member_runs(outcome, problem, order, at, has_run, values, index)
    order_solves_problem(
      outcome,
      problem,
      order,
      at + 1,
      has_run.with_item_at(index, true),
      after(problem.footprints[index].leaves, values),
    )
  } else {
    outsider_runs(outcome, problem, order, at, has_run, values)
    order_solves_problem(outcome, problem, order, at + 1, has_run, values)
  }
}

// A member of the group finds what it needs at its turn, and its footprint does what its steps do.
proof fn member_runs(
  outcome: Outcome,
  problem: Problem,
  order: [Transaction],
  at: Int,
  has_run: [Bool],
  values: [Int],
  index: Int,
) {
  require describes(problem, outcome), is_apart(problem, outcome.example)
  require matches_as_numbers(outcome, order), 0 <= at < order.size
  require is_position_after(outcome, problem, order[..at], has_run, values)
  require 0 <= index < problem.footprints.size, problem.footprints[index].transaction == order[at]
  claim is_ready(problem, has_run, values, index)
  claim is_position_after(
    outcome,
    problem,
    order[..at + 1],
    has_run.with_item_at(index, true),
    after(problem.footprints[index].leaves, values),
  )

  prove order.count_of(order[at]) == 1

  prove every number, item in problem.items {
    after(problem.footprints[index].leaves, values)[number]
      == value_after_as_numbers(outcome, order[..at + 1], item)
  } by {
    after_one_item(
      problem.footprints[index].leaves,
      values,
      number,
      last_write(outcome.example.steps, outcome.values, order[at], item),
    )
  }
}

proof fn after_one_item(leaves: [Fact], values: [Int], number: Int, value: Int?) {
  require 0 <= number < values.size, leaves_only(leaves, number, value)
  claim after(leaves, values)[number] == (value else values[number])
}

// Any other transaction leaves the group's items alone.
proof fn outsider_runs(
  outcome: Outcome,
  problem: Problem,
  order: [Transaction],
  at: Int,
  has_run: [Bool],
  values: [Int],
) {
  require is_apart(problem, outcome.example)
  require matches_as_numbers(outcome, order), 0 <= at < order.size
  require is_position_after(outcome, problem, order[..at], has_run, values)
  require every footprint in problem.footprints { footprint.transaction != order[at] }
  claim is_position_after(outcome, problem, order[..at + 1], has_run, values)

  prove every item in problem.items {
    last_write(outcome.example.steps, outcome.values, order[at], item) is none
  } by {
    last_write_is_a_step(outcome.example.steps, outcome.values, order[at], item)
  }
}

proof fn last_write_is_a_step(steps: [Step], values: [Int], transaction: Transaction, item: Item) {
  claim last_write(steps, values, transaction, item) is none or any step in steps {
    step.transaction == transaction and step.action is :write(written, _) and written == item
  }
}
