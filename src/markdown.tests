import ./example { Example }
import ./model
import ./random_examples { random_example }
import ./samples { example_of, lost_update }

fn export_of(example: Example) -> Text { write(analysis.analyze(example)) }

test "an export with an offending cycle" {
  example = example_of("{lost_update}; 3 read x; 3 commit", :snapshot, initial: "x=10")
  expect export_of(example) == """
    # Transaction interleaving

    - Reads see: a snapshot from the transaction's start
    - Initial values: x = 10
    - Final values: x = 2

    | Row | T1          | T2          | T3         |
    | --- | ----------- | ----------- | ---------- |
    | 1   | read x → 10 |             |            |
    | 2   |             | read x → 10 |            |
    | 3   | write x = 1 |             |            |
    | 4   |             | write x = 2 |            |
    | 5   | commit      |             |            |
    | 6   |             | commit      |            |
    | 7   |             |             | read x → 2 |
    | 8   |             |             | commit     |

    ## Verdict

    **Not serializable: no one-at-a-time order matches.** The offending cycle is T1 → T2 → T1:

    - T1 -ww→ T2: row 3 writes x = 1, and row 4 replaces it with 2
    - T2 -rw→ T1: row 2 reads x = 10, and row 3 replaces it with 1

    ## Dependencies

    - T2 -rw→ T1: row 2 reads x = 10, and row 3 replaces it with 1
    - T1 -ww→ T2: row 3 writes x = 1, and row 4 replaces it with 2
    - T2 -wr→ T3: row 4 writes x = 2, and row 7 reads it

    ```mermaid
    flowchart LR
      T2 ==>|rw x| T1
      T1 ==>|ww x| T2
      T2 -->|wr x| T3
    ```

    """
}

test "an export with a serial order, which leaves out what didn't commit" {
  text = export_of(example_of("2 read x; 1 write x=1; 1 commit; 2 commit; 3 abort; 4 read x"))
  expect text.contains("**Serializable, in the order T2, T1.**")
  expect text.contains("| T3 (aborted) | T4 (open)  |")
}

test "only an example with a formula exports the one-at-a-time list" {
  expect export_of(example_of(samples.lost_deposit, initial: "balance=100")).contains(
    "\n\n## One at a time\n\n- T1, T2: balance = 130; row 2 would read 110, not 100\n"
      + "- T2, T1: balance = 130; row 1 would read 120, not 100\n\n"
  )

  plain = example_of("1 write x=1; 2 write x={each("2", "-2")}; 1 commit; 2 commit")
  expect not export_of(plain).contains("One at a time")
}

test "the exported list says so if nothing has committed, or more than four have" {
  expect export_of(example_of("1 write x=1+1; 1 abort"))
    .ends_with("## One at a time\n\nNothing has committed yet.\n")
  expect export_of(example_of(samples.five_counters("commit"))).contains(
    "order of commits is listed.\n\n- T5, T4, T3, T2, T1: x = 5; row 1 would read 4, not 0\n\n"
  )
}

test "an export shows the reads and final values of a plain database" (seed: u64) {
  example = random_example(seed)
  expected = model.run_interleaved(example)
  lines = export_of(example).lines().map(line => "{line}")
  for row, value in expected.reads {
    line = lines.first_where(line => line.starts_with("| {row + 1} ")) else panic("no such row")
    cells = line.split('|').list()[1..].map(cell => "{cell.trim()}")
    expect cells[example.steps[row].transaction + 1].ends_with(" → {value}")
  }

  [listed] =
    lines.filter_map(line => line.strip_prefix("- Final values:")) else panic("it needs one")
  final_values = notation.parse_values(listed)
  expect expected.values.all((item, value) => (final_values.get(item) else 0) == value)
}
