import ./model
import ./samples { example_of, lost_update }

test "an export with an offending cycle" {
  example = example_of("{lost_update}; 3 read x; 3 commit", :snapshot, initial: "x=10")
  expect write(analysis.analyze(example)) == """
    # Transaction interleaving

    - Reads see: a snapshot from the transaction's start
    - Initial values: x = 10
    - Final values: x = 2

    | Row | T1          | T2          | T3         |
    | --- | ----------- | ----------- | ---------- |
    | 1   | read x → 10 |             |            |
    | 2   |             | read x → 10 |            |
    | 3   | write x = 1 |             |            |
    | 4   |             | write x = 2 |            |
    | 5   | commit      |             |            |
    | 6   |             | commit      |            |
    | 7   |             |             | read x → 2 |
    | 8   |             |             | commit     |

    ## Verdict

    **Not serializable: no one-at-a-time order matches.** The offending cycle is T1 → T2 → T1:

    - T1 -ww→ T2: row 3 writes x = 1, and row 4 replaces it with 2
    - T2 -rw→ T1: row 2 reads x = 10, and row 3 replaces it with 1

    ## Dependencies

    - T2 -rw→ T1: row 2 reads x = 10, and row 3 replaces it with 1
    - T1 -ww→ T2: row 3 writes x = 1, and row 4 replaces it with 2
    - T2 -wr→ T3: row 4 writes x = 2, and row 7 reads it

    ```mermaid
    flowchart LR
      T2 ==>|rw x| T1
      T1 ==>|ww x| T2
      T2 -->|wr x| T3
    ```

    """
}

test "an export with a serial order, which leaves out what didn't commit" {
  text = write(
    analysis.analyze(example_of("2 read x; 1 write x=1; 1 commit; 2 commit; 3 abort; 4 read x"))
  )
  expect text.contains("**Serializable, in the order T2, T1.**")
  expect text.contains("| T3 (aborted) | T4 (open)  |")
}

fn export_of(example: Example) -> Text { write(analysis.analyze(example)) }

test "an export reads back as the same example" (seed: u64) {
  example = model.random_example(seed)
  expect parse(export_of(example)) == example
}

test "so do empty columns, extreme values and names that are keywords" {
  extreme = "3 write commit={Int.min_value()}; 3 read Row; 3 commit"
  example = example_of(each("", extreme), initial: each("", "unused={Int.max_value()}"))
  expect parse(export_of(example)) == example
}

test "an export shows the reads and final values of a plain database" (seed: u64) {
  example = model.random_example(seed)
  expected = model.run_interleaved(example)
  lines = export_of(example).lines().map(line => "{line}")
  for row, value in expected.reads {
    line = lines.first_where(line => line.starts_with("| {row + 1} ")) else panic("no such row")
    expect cells_of(line)[example.steps[row].transaction + 1].ends_with(" → {value}")
  }

  final_values =
    notation.parse_values(find_setting(lines.map(line => line[..]), "- Final values:").1)
  expect expected.values.all((item, value) => (final_values.get(item) else 0) == value)
}

test "notes, line endings and wrong values in a file don't change the example" {
  example = example_of(lost_update)
  edited = "Some notes.\n\n" + export_of(example).replace("→ 0", "→ 99").replace("\n", "\r\n")
  expect parse(edited) == example
}

test "a mistake in a file is reported with its line" {
  (right, wrong, line_number) = each(
    ("latest committed", "dirty", 3),
    ("values: x = 0", "values: x", 4),
    ("| --- | ----------- | ----------- |\n", "", 7),
    ("| 2   |             |", "| 2 | read y |", 10),
    ("write x = 1 |", "|", 11),
    ("write x = 2 |", "erase x |", 12),
    ("write x = 1 |", "abort |", 13),
  )

  text = export_of(example_of(lost_update)).replace(right, wrong)
  _ = parse(text) catch e {
    expect e.line_number == line_number
    return
  }

  panic("it was accepted")
}

test "damage to a file never causes a panic" (at: u16, size: u8, text: Text) {
  chars = export_of(example_of(lost_update)).char_list()
  var damaged = ""
  for index, char in chars {
    if index == at % chars.size { damaged.add(text) }
    if not 0 <= index - at % chars.size < size { damaged.push_char(char) }
  }

  _ = export_of(parse(damaged) catch Unreadable(_) { return })
}

const shipped = embed "../examples/"

test "each file in examples/ is just what exporting it would write" {
  expect shipped.size > 0
  for (_, bytes) in shipped {
    text = bytes.utf8() else panic("it isn't text")
    expect export_of(parse(text)) == text
  }
}
