// Why the search's shortcuts lose no order.
part of search

// If a value that's needed is gone, and nobody who's left writes it, there's no way to finish.
proof fn lost_value_is_fatal(problem: Problem, has_run: [Bool], values: [Int], fact: Fact) {
  require has_run.size == problem.footprints.size
  require is_lost(problem, has_run, values, fact)
  claim not can_finish(problem, has_run, values)
  decreases has_run.count(done => not done)

  prove every index in 0..has_run.size {
    if is_ready(problem, has_run, values, index) {
      not can_finish(
        problem,
        has_run.with_item_at(index, true),
        after(problem.footprints[index].leaves, values),
      )
    }
  } by {
    lost_value_is_fatal(
      problem,
      has_run.with_item_at(index, true),
      after(problem.footprints[index].leaves, values),
      fact,
    )
  }
}

spec fn is_lost(problem: Problem, has_run: [Bool], values: [Int], fact: Fact) -> Bool {
  is_needed(problem, has_run, fact)
    and values.get(fact.0) != fact.1
    and every index, footprint in problem.footprints {
      if has_run.get(index) == false { not footprint.leaves.has(fact) }
    }
}

spec fn is_needed(problem: Problem, has_run: [Bool], fact: Fact) -> Bool {
  problem.final_values.get(fact.0) == fact.1 or any index, footprint in problem.footprints {
    has_run.get(index) == false and footprint.needs.has(fact)
  }
}

// If there's a way to finish, there's one that begins with any ready transaction that only reads.
proof fn reader_can_go_first(problem: Problem, has_run: [Bool], values: [Int], reader: Int) {
  require 0 <= reader < has_run.size == problem.footprints.size
  require not has_run[reader] and problem.footprints[reader].leaves.is_empty()
  claim if can_finish(problem, has_run, values) {
    can_finish(problem, has_run.with_item_at(reader, true), values)
  }

  decreases has_run.count(done => not done)

  prove every index in 0..has_run.size {
    if index != reader
        and is_ready(problem, has_run, values, index)
        and can_finish(
          problem,
          has_run.with_item_at(index, true),
          after(problem.footprints[index].leaves, values),
        ) {
      can_finish(problem, has_run.with_item_at(reader, true), values)
    }
  } by {
    reader_can_go_first(
      problem,
      has_run.with_item_at(index, true),
      after(problem.footprints[index].leaves, values),
      reader,
    )
    prove has_run.with_item_at(index, true).with_item_at(reader, true)
      == has_run.with_item_at(reader, true).with_item_at(index, true)
    prove is_ready(problem, has_run.with_item_at(reader, true), values, index)
  }
}
