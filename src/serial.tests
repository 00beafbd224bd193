import ./model
import ./notation
import ./random_examples { formula_example, random_example }
import ./samples { example_of }

test "the check accepts just the orders that the model does" (seed: u64) {
  example = each(random_example(seed), formula_example(seed))
  matching = model.matching_orders(example)
  for order in model.permutations(example.committed()) {
    expect reproduces(outcome.run(example), order) == matching.has(order)
  }
}

test "the check refuses an order that drops, repeats or adds a transaction" {
  outcome = outcome.run(example_of("1 commit; 2 commit; 3 abort"))
  expect reproduces(outcome, [1, 0])
  expect not reproduces(outcome, [0]) and not reproduces(outcome, [0, 0])
  expect not reproduces(outcome, [0, 1, 2])
}

test "the check refuses an order with a wrong read, or with a wrong final value" {
  reads = outcome.run(example_of("1 write x=1; 1 commit; 2 read x; 2 commit"))
  expect reproduces(reads, [0, 1]) and not reproduces(reads, [1, 0])
  writes = outcome.run(example_of("1 write x=1; 2 write x=2; 2 commit; 1 commit"))
  expect reproduces(writes, [1, 0]) and not reproduces(writes, [0, 1])
}

test "a run works its formulas out afresh, and reports the topmost read that differs" {
  outcome =
    outcome.run(example_of("1 read x; 2 read x; 3 read x; {add_one(3)}; {add_one(2)}; 1 commit"))
  expect replay(outcome, [2, 1, 0])
    == :finished(notation.parse_values("x=2"), :wrong_read(WrongRead { row: 0, value: 2 }))
}

fn add_one(number: Int) -> Text { "{number} write x=x+1; {number} commit" }

test "a run stops at the first of its writes to overflow, which needn't be the topmost" {
  script = "1 read x; 2 read x; 1 write y=x+1; 2 write y=x+1; 3 write x={Int.max_value()}"
  outcome = outcome.run(example_of("{script}; 1 commit; 2 commit; 3 commit"))
  expect replay(outcome, [2, 1, 0]) == :overflow(3) and replay(outcome, [2, 0, 1]) == :overflow(2)
  expect reproduces(outcome, [0, 1, 2]) and not reproduces(outcome, [1, 2, 0])
}
