import ./analysis
import ./example { Example }
import ./model
import ./random_examples { formula_example }
import ./samples { example_of }
import ./wording

fn lines_of(example: Example) -> List<Text> {
  analysis = analysis.analyze(example)
  analysis.runs.map(run => wording.run_text(analysis.outcome, run))
}

test "each order of a lost deposit has the right balance, and a read that differs" {
  expect lines_of(example_of(samples.lost_deposit, initial: "balance=100")) == [
    "T1, T2: balance = 130; row 2 would read 110, not 100",
    "T2, T1: balance = 130; row 1 would read 120, not 100",
  ]
}

test "a line has every item's final value" {
  expect lines_of(example_of(samples.stale_read)) == [
    "T1, T2: x = 5, y = 1, z = 1; row 5 would read 0, not 5",
    "T2, T1: x = 5, y = 6, z = 11; row 1 would read 5, not 0",
  ]

  expect lines_of(example_of("1 commit; 2 write a=1; 2 abort", initial: "b=2"))
    == ["T1: a = 0, b = 2; matches"]
  expect lines_of(example_of("1 commit")) == ["T1: matches"]
}

test "a run that overflows has only the write's row" {
  expect lines_of(example_of(samples.near_overflow, initial: samples.just_below_half)) == [
    "T1, T2: x = 9223372036854775807; row 2 would read 9223372036854775806, not 4611686018427387903",
    "T2, T1: row 3 would overflow",
  ]
}

test "an order with the same reads matches, unless the final values differ" {
  expect lines_of(example_of("1 write x=1; 2 write x=2; 1 commit; 2 commit"))
    == ["T1, T2: x = 2; matches", "T2, T1: x = 1; the final values differ"]
}

test "orders are sorted by number, and not by commit or by spelling" {
  expect lines_of(example_of("10 commit; 2 commit")) == ["T2, T10: matches", "T10, T2: matches"]
}

test "the lines are those of the model" {
  set_time_limit(120s)
  kinds = ["would read", "values differ", "matches", "would overflow"]
  var counts = Map<Text, Int>()
  for seed in 0..3000 {
    example = formula_example(u64(seed))
    lines = lines_of(example)
    expect lines == model.one_at_a_time(example)
    for kind in kinds {
      if lines.any(line => line.contains(kind)) { counts.increment(kind) }
    }
  }

  expect counts.size == kinds.size and counts.all((_, count) => count >= 10)
}

test "the Final line is that of the model" {
  set_time_limit(120s)
  var with_both = 0
  for seed in 0..3000 {
    example = formula_example(u64(seed))
    line = wording.final_values_text(analysis.analyze(example))
    expect line == model.final_line(example)
    if line.contains("one at a time") { with_both += 1 }
  }

  expect with_both >= 10
}
