import ./samples { example_of, lost_update, steps_of }

test "a step below its transaction's end is refused, and changes nothing" {
  var example = example_of(lost_update)
  script = "1 read x; 2 {each("commit", "abort")}; 2 {each("read x", "commit", "abort")}"
  expect example.set_steps(steps_of(script)) fails StepAfterEnd { row: 2, transaction: 1 }
  expect example == example_of(lost_update)
}

test "each column has a status, unless it's empty" {
  example = example_of("5 read x; 4 abort; 3 commit; 1 write x=1; 1 commit")
  expect example.transaction_count() == 5
  expect example.status(0) == :committed and example.status(1) is none
  expect example.status(3) == :aborted and example.status(4) == :open
  expect example.committed() == [2, 0]
  expect example.start_row(0) == 3 and example.commit_row(0) == 4 and example.commit_row(3) is none
}

test "an item starts at 0 unless it's given a value" {
  example = example_of("1 read y; 1 write a=1", initial: "z=3, y=2")
  expect example.items() == ["a", "y", "z"]
  expect example.initial_value("a") == 0 and example.initial_value("y") == 2
}
