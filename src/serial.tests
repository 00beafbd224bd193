import ./model
import ./samples { example_of }

test "the check accepts just the orders that the model does" (seed: u64) {
  example = model.random_example(seed)
  matching = model.matching_orders(example)
  for order in model.permutations(example.committed()) {
    expect reproduces(outcome.run(example), order) == matching.has(order)
  }
}

test "the check refuses an order that drops, repeats or adds a transaction" {
  outcome = outcome.run(example_of("1 commit; 2 commit; 3 abort"))
  expect reproduces(outcome, [1, 0])
  expect not reproduces(outcome, [0]) and not reproduces(outcome, [0, 0])
  expect not reproduces(outcome, [0, 1, 2])
}

test "the check refuses an order with a wrong read, or with a wrong final value" {
  reads = outcome.run(example_of("1 write x=1; 1 commit; 2 read x; 2 commit"))
  expect reproduces(reads, [0, 1]) and not reproduces(reads, [1, 0])
  writes = outcome.run(example_of("1 write x=1; 2 write x=2; 2 commit; 1 commit"))
  expect reproduces(writes, [1, 0]) and not reproduces(writes, [0, 1])
}
