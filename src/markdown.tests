import ./samples { example_of, lost_update }

test "an export with an offending cycle" {
  example = example_of("{lost_update}; 3 read x; 3 commit", :snapshot, initial: "x=10")
  expect write(analysis.analyze(example)) == """
    # Transaction interleaving

    - Reads see: a snapshot from the transaction's start
    - Initial values: x = 10
    - Final values: x = 2

    | Row | T1          | T2          | T3         |
    | --- | ----------- | ----------- | ---------- |
    | 1   | read x → 10 |             |            |
    | 2   |             | read x → 10 |            |
    | 3   | write x = 1 |             |            |
    | 4   |             | write x = 2 |            |
    | 5   | commit      |             |            |
    | 6   |             | commit      |            |
    | 7   |             |             | read x → 2 |
    | 8   |             |             | commit     |

    ## Verdict

    **Not serializable: no one-at-a-time order matches.** The offending cycle is T1 → T2 → T1:

    - T1 -ww→ T2: row 3 writes x = 1, and row 4 replaces it with 2
    - T2 -rw→ T1: row 2 reads x = 10, and row 3 replaces it with 1

    ## Dependencies

    - T2 -rw→ T1: row 2 reads x = 10, and row 3 replaces it with 1
    - T1 -ww→ T2: row 3 writes x = 1, and row 4 replaces it with 2
    - T2 -wr→ T3: row 4 writes x = 2, and row 7 reads it

    ```mermaid
    flowchart LR
      T2 ==>|rw x| T1
      T1 ==>|ww x| T2
      T2 -->|wr x| T3
    ```

    """
}

test "an export with a serial order, which leaves out what didn't commit" {
  text = write(
    analysis.analyze(example_of("2 read x; 1 write x=1; 1 commit; 2 commit; 3 abort; 4 read x"))
  )
  expect text.contains("**Serializable, in the order T2, T1.**")
  expect text.contains("| T3 (aborted) | T4 (open)  |")
}
