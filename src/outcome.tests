import ./example { Isolation }
import ./model
import ./notation
import ./random_examples { random_example, wild_example }
import ./samples { example_of }

// What each read saw, by its row.
fn reads_of(outcome: Outcome) -> Map<Row, Int> {
  var reads = Map<Row, Int>()
  for row, step in outcome.example.steps {
    if step.action is :read(_) { reads[row] = outcome.values[row] }
  }

  reads
}

fn values_read(script: Str, isolation: Isolation) -> List<Int> {
  reads_of(run(example_of(script, isolation, initial: "x=10"))).values()
}

test "a transaction sees its own latest write, even after another has committed one" {
  script = "1 write x=1; 1 read x; 1 write x=2; 2 write x=3; 2 commit; 1 read x; 1 abort"
  expect values_read(script, each(Isolation.all)) == [1, 2]
}

test "nobody sees a write that's open or aborted" {
  expect values_read("1 write x=1; 2 read x; 1 abort; 2 read x; 3 read x", each(Isolation.all))
    == [10, 10, 10]
}

test "a commit is seen at once, or only by the snapshots that start after it" {
  script = "1 read y; 2 write x=1; 2 write x=2; 1 read x; 2 commit; 1 read x; 3 read x"
  expect values_read(script, :latest_committed) == [0, 10, 2, 2]
  expect values_read(script, :snapshot) == [0, 10, 10, 2]
}

test "the last commit wins, whoever wrote last" {
  script = "1 write x=1; 2 write x=2; 2 commit; 1 commit; 3 read x; 3 write x=3; 3 write y=3"
  outcome = run(example_of(script, each(Isolation.all)))
  expect outcome.values[4] == 1 and outcome.sources[4] == 0
  expect notation.values_text(outcome.final_values) == "x = 1, y = 0"
}

test "reads and final values agree with a plain database" (seed: u64) {
  example = random_example(seed)
  expected = model.run_interleaved(example)
  outcome = run(example)
  expect reads_of(outcome) == expected.reads
  expect outcome.sources.all((row, _) => expected.reads.has(row))
  expect expected.values.all((item, value) => (outcome.final_values.get(item) else 0) == value)
}

test "formulas give what they do in a plain database, or fail at the same write" {
  var kinds = Map<Text, Int>()
  for seed in 0..3000 {
    example = wild_example(u64(seed))
    expected = model.run_interleaved(example) catch model.NoValue(bad) {
      _ = run(example) catch write {
        expect write.row == bad.row and write.transaction == example.steps[bad.row].transaction
        kinds.increment(if write.unknown_name is none { "overflow" } else { "name" })
        continue
      }

      panic("a write with no value was accepted")
    }

    outcome = run(example)
    expect expected.reads.all((row, value) => outcome.values[row] == value)
    expect expected.written.all((row, value) => outcome.values[row] == value)
    expect expected.values.all((item, value) => (outcome.final_values.get(item) else 0) == value)
    kinds.increment("accepted")
  }

  expect kinds.size == 3 and kinds.all((_, count) => count >= 100)
}
