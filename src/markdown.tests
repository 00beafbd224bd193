import random
import ./example { Action }
import ./model
import ./random_examples { formula_example, random_example }
import ./samples { example_of, lost_update, shipped_names, shipped_text }

test "an export with an offending cycle" {
  example = example_of("{lost_update}; 3 read x; 3 commit", :snapshot, initial: "x=10")
  expect write(analysis.analyze(example)) == """
    # Transaction interleaving

    - Reads see: a snapshot from the transaction's start
    - Initial values: x = 10
    - Final values: x = 2

    | Row | T1          | T2          | T3         |
    | --- | ----------- | ----------- | ---------- |
    | 1   | read x → 10 |             |            |
    | 2   |             | read x → 10 |            |
    | 3   | write x = 1 |             |            |
    | 4   |             | write x = 2 |            |
    | 5   | commit      |             |            |
    | 6   |             | commit      |            |
    | 7   |             |             | read x → 2 |
    | 8   |             |             | commit     |

    ## Verdict

    **Not serializable: no one-at-a-time order matches.** The offending cycle is T1 → T2 → T1:

    - T1 -ww→ T2: row 3 writes x = 1, and row 4 replaces it with 2
    - T2 -rw→ T1: row 2 reads x = 10, and row 3 replaces it with 1

    ## Dependencies

    - T2 -rw→ T1: row 2 reads x = 10, and row 3 replaces it with 1
    - T1 -ww→ T2: row 3 writes x = 1, and row 4 replaces it with 2
    - T2 -wr→ T3: row 4 writes x = 2, and row 7 reads it

    ```mermaid
    flowchart LR
      T2 ==>|rw x| T1
      T1 ==>|ww x| T2
      T2 -->|wr x| T3
    ```

    """
}

test "an export with a serial order, which leaves out what didn't commit" {
  text = write(
    analysis.analyze(example_of("2 read x; 1 write x=1; 1 commit; 2 commit; 3 abort; 4 read x"))
  )
  expect text.contains("**Serializable, in the order T2, T1.**")
  expect text.contains("| T3 (aborted) | T4 (open)  |")
}

fn export_of(example: Example) -> Text { write(analysis.analyze(example)) }

test "only an example with a formula exports the one-at-a-time list" {
  expect export_of(example_of(samples.lost_deposit, initial: "balance=100")).contains(
    "\n\n## One at a time\n\n- T1, T2: balance = 130; row 2 would read 110, not 100\n"
      + "- T2, T1: balance = 130; row 1 would read 120, not 100\n\n"
  )

  plain = example_of("1 write x=1; 2 write x={each("2", "-2")}; 1 commit; 2 commit")
  expect not export_of(plain).contains("One at a time")
}

test "the exported list says so if nothing has committed, or more than four have" {
  expect export_of(example_of("1 write x=1+1; 1 abort"))
    .ends_with("## One at a time\n\nNothing has committed yet.\n")
  expect export_of(example_of(samples.five_counters("commit"))).contains(
    "order of commits is listed.\n\n- T5, T4, T3, T2, T1: x = 5; row 1 would read 4, not 0\n\n"
  )
}

fn example_in(text: Str) -> Example { parse(text).outcome.example }

test "an export reads back as the same example" (seed: u64) {
  example = each(random_example(seed), formula_example(seed))
  expect example_in(export_of(example)) == example
}

test "so do empty columns, extreme values and names that are keywords" {
  extreme = "3 write commit={Int.min_value()}; 3 read Row; 3 commit"
  example = example_of(each("", extreme), initial: each("", "unused={Int.max_value()}"))
  expect example_in(export_of(example)) == example
}

test "an export shows the reads and final values of a plain database" (seed: u64) {
  example = random_example(seed)
  expected = model.run_interleaved(example)
  lines = export_of(example).lines().map(line => "{line}")
  for row, value in expected.reads {
    line = lines.first_where(line => line.starts_with("| {row + 1} ")) else panic("no such row")
    expect cells_of(line)[example.steps[row].transaction + 1].ends_with(" → {value}")
  }

  final_values =
    notation.parse_values(find_setting(lines.map(line => line[..]), "- Final values:").1)
  expect expected.values.all((item, value) => (final_values.get(item) else 0) == value)
}

test "notes, line endings and wrong values in a file don't change the example" {
  example = example_of(lost_update)
  edited = "Some notes.\n\n" + export_of(example).replace("→ 0", "→ 99").replace("\n", "\r\n")
  expect example_in(edited) == example
}

test "a mistake in a file is reported with its line" {
  (right, wrong, line_number) = each(
    ("latest committed", "dirty", 3),
    ("values: x = 0", "values: x", 4),
    ("| --- | ----------- | ----------- |\n", "", 7),
    ("| 2   |             |", "| 2 | read y |", 10),
    ("write x = 1 |", "|", 11),
    ("write x = 2 |", "erase x |", 12),
    ("write x = 1 |", "abort |", 13),
    ("| T1 ", "| T99999999999999999999 ", 7),
    ("| T2 ", "| T0 (open) ", 7),
    ("→ 0", "→ -", 9),
    ("→ 0", "→ 1.5", 9),
    ("→ 0", "→ 0 → 0", 9),
    ("| commit ", "| commit → ", 13),
    ("| 1   |", "\n| 1 |", 10),
    ("| 6   |", "\n6 |", 15),
    ("| 6   |", "\ncommit |", 15),
    ("| 6   |", "| read y, commit |", 14),
    ("## Verdict", "  | Notes |", 16),
  )

  text = export_of(example_of(lost_update)).replace(right, wrong)
  _ = example_in(text) catch e {
    expect e.line_number == line_number
    return
  }

  panic("it was accepted")
}

test "damage to a file never causes a panic" (at: u16, size: u8, text: Text) {
  chars = export_of(example_of(lost_update)).char_list()
  var damaged = ""
  for index, char in chars {
    if index == at % chars.size { damaged.add(text) }
    if not 0 <= index - at % chars.size < size { damaged.push_char(char) }
  }

  _ = export_of(example_in(damaged) catch Unreadable(_) { return })
}

// A grid as a person reads it. Column 0 has the rows' numbers, and the others keep the transaction
// that their title names, wherever they're moved.
data HandCell { text: Text, actions: List<Action> }
data HandRow { above: Text = "", edge: Text = "|", cells: List<HandCell> }
data HandTable { titles: List<Text>, owners: List<Int>, rows: List<HandRow>, below: Text = "" }

fn HandTable.of(example: Example) -> HandTable {
  owners = List.filled_by(example.transaction_count() + 1, column => column - 1)
  titles: List<Text> = owners.map(owner => if owner < 0 { "Row" } else { "T{owner + 1}" })
  var hand = HandTable { titles, owners, rows: [] }
  for row, step in example.steps {
    var cells = List.filled(owners.size, HandCell { text: "", actions: [] })
    cells[0].text = "{row + 1}"
    cells[step.transaction + 1].add(step.action, "")
    hand.rows.push(HandRow { cells })
  }

  hand
}

fn HandCell.add(edit self, action: Action, separator: Str) {
  if @actions.is_empty() { @text.clear() } else { @text.add(separator) }
  @text.add(notation.action_text(action) + if action is :read(_) { " → 0" } else { "" })
  @actions.push(action)
}

fn HandTable.file(self) -> Text {
  var text = "- Reads see: the latest committed values\n- Initial values:\n\n"
  text.add("| {@titles.join(" | ")} |\n|-|\n")
  for row in @rows {
    text.add("{row.above}{row.edge} {row.cells.map(cell => cell.text).join(" | ")} |\n")
  }

  text + @below
}

// Every step that's written anywhere in the grid, with the transaction that it's written under.
fn HandTable.steps(self) -> List<(Int, Action)> {
  var steps = List<(Int, Action)>()
  for row in @rows {
    for column, cell in row.cells {
      for action in cell.actions { steps.push((@owners[column], action)) }
    }
  }

  steps
}

fn steps_in(example: Example) -> List<(Int, Action)> {
  example.steps.map(step => (Int(step.transaction), step.action))
}

fn pick(edit rng: random.Rng, choices: [Str]) -> Text { choices[rng.below(choices.size)] }

// Changes only what README.md says is ignored.
fn HandTable.edit_harmlessly(edit self, edit rng: random.Rng) {
  for edit row in @rows {
    row.edge = pick(edit rng, ["|", "  |", "\t|", ""])
    row.cells[0].text = "{rng.below(20)}"
    for edit cell in row.cells {
      value = pick(edit rng, ["→", "→-7", "→ +3", "→  007", "→ 99999999999999999999"])
      cell.text = cell.text.replace("→ 0", value)
    }
  }

  for column in 1..@titles.size {
    @titles[column] = pick(edit rng, [
      "",
      "T",
      "Teller 9",
      "a → b",
      "T0{column}",
      "T{column} (aborted)",
      "T{column}: Ann",
    ])
  }

  heading = pick(edit rng, [
    "## Notes\n",
    "Some notes.\n\n",
    "Mode | read committed\n",
    "Step | Note\n",
    "1 | 2\n",
  ])
  @below = "\n{heading}| Row | T2 |\n|-|-|\n| 1 | commit first |\n"
}

test "a grid that's edited only where that's allowed opens with the same steps" (seed: u64) {
  var rng = random.new(seed), hand = HandTable.of(random_example(seed))
  hand.edit_harmlessly(edit rng)
  expect steps_in(example_in(hand.file())) == hand.steps()
}

type Slip = blank_lines | another_step | joined_rows | swapped_columns | removed_column

fn HandTable.make(edit self, slip: Slip, edit rng: random.Rng) {
  if @rows.is_empty() or @titles.size < 2 { return }
  row = rng.below(@rows.size)
  (column, other) = (1 + rng.below(@titles.size - 1), 1 + rng.below(@titles.size - 1))
  separator = pick(edit rng, [" ", ", ", "; ", "<br>", " → "])
  match slip {
    :blank_lines => {
      @rows[row].above = pick(edit rng, ["\n", "\n\n\n", " \t\n", "\r\n", "\u{a0}\n"])
      @rows[row].edge = pick(edit rng, ["|", "  |", "\u{a0}|", ""])
    }
    :another_step => {
      actions: List<Action> = [:read("x"), model.plain_write("y", 5), :commit, :abort]
      @rows[row].cells[rng.below(@titles.size)].add(actions[rng.below(4)], separator)
    }
    :joined_rows => if row > 0 {
      for at, cell in @rows.remove(row).cells {
        for action in cell.actions { @rows[row - 1].cells[at].add(action, separator) }
      }
    }
    :swapped_columns => {
      @titles.swap(column, other)
      @owners.swap(column, other)
      for edit line in @rows { line.cells.swap(column, other) }
    }
    :removed_column => {
      _ = (@titles.remove(column), @owners.remove(column))
      @rows.retain(line => line.cells[column].actions.is_empty())
      for edit line in @rows { _ = line.cells.remove(column) }
    }
  }
}

test "a grid opens with every step that it holds, under its own title, or is refused" {
  slip = each(Slip.all)
  for seed in 0..300 {
    var rng = random.new(u64(seed)), hand = HandTable.of(random_example(u64(seed)))
    hand.make(slip, edit rng)
    if seed % 3 == 0 { hand.make(Slip.all[rng.below(Slip.all.size)], edit rng) }
    opened = example_in(hand.file()) catch Unreadable(problem) {
      expect problem.line_number is not none
      continue
    }

    expect steps_in(opened) == hand.steps()
  }
}

// A line of a file that a person has added to, and what it is to them.
type Meaning = titles | row(Int, Action) | other
data HandLine { text: Text, meaning: Meaning = :other }

fn plain_lines(text: Str) -> List<HandLine> {
  text.split('\n').map(line => HandLine { text: line })
}

fn file_of(lines: [HandLine]) -> Text { lines.map(line => line.text).join("\n") }

// A step as a row, in any of the ways that Markdown and README.md allow.
fn hand_row(step: Step, edit rng: random.Rng) -> HandLine {
  start = pick(edit rng, ["| 8 |", "|12|", "    | 007 |", "\t| -1 |", "3 |", "| |", "||"])
  has_result = step.action is :read(_) or step.action.has_formula()
  result = if has_result { pick(edit rng, ["", " →", " → 5", "→-7"]) } else { "" }
  end = pick(edit rng, ["", "|", " | |  "])
  cells = "{" |".repeat(step.transaction)} {notation.action_text(step.action)}{result}"
  HandLine { text: start + cells + end, meaning: :row(step.transaction, step.action) }
}

fn hand_grid(steps: [Step], edit rng: random.Rng) -> List<HandLine> {
  var lines: List<HandLine> = [HandLine { text: "| Row | T1 |", meaning: :titles }]
  lines.append(plain_lines("|-|-|"))
  for step in steps { lines.push(hand_row(step, edit rng)) }
  lines
}

const notes = [
  "Bob commits too.",
  "commit",
  "| commit |",
  "| 5 | write skew begins here |",
  "| 8 | commit → too late |",
  "| | read x, then abort |",
  "| Level | read committed |",
  "1 | 2",
]

// A note, a row or a whole draft, below some text or in a comment or a code block.
fn hand_block(edit rng: random.Rng) -> List<HandLine> {
  steps = copy random_example(u64(rng.below(1000))).steps.first_items(rng.below(3))
  content = match rng.below(4) {
    0 => hand_grid(steps, edit rng)
    1 => steps.map(step => hand_row(step, edit rng))
    else => plain_lines(notes[rng.below(notes.size)])
  }

  frames = [("<!--", "-->"), ("```", "```"), ("## Notes", ""), ("Before:\n", "")]
  (opening, closing) = frames[rng.below(frames.size)]
  plain_lines("\n{opening}") + content + plain_lines("\n{closing}\n")
}

test "a file opens with every step that's written as a row, or names the topmost that's left out" {
  seed = u64(each(0..500))
  var rng = random.new(seed), example = formula_example(seed)
  var lines = plain_lines(export_of(example).cut_text("\n| Row").0)
  lines.append(hand_grid(example.steps, edit rng))

  // From the bottom up, so that no block lands in another. Titles and their dashes stay together.
  for at in reverse 0..=lines.size {
    if rng.below(10) == 0 and lines.get(at - 1)?.meaning is not some(:titles) {
      lines = lines[..at] + hand_block(edit rng) + lines[at..]
    }
  }

  // The grid is the first table titled Row, and ends at a blank line.
  first = lines.find_where(line => line.meaning is :titles) else panic("it has no grid")
  size = lines[first..].find_where(line => line.text.is_empty()) else (lines.size - first)
  var written = List<(Int, Action)>(), left_out = List<Int>()
  for at, line in lines {
    :row(transaction, action) = line.meaning else continue
    written.push((transaction, action))
    if not first <= at < first + size { left_out.push(at + 1) }
  }

  opened = example_in(file_of(lines)) catch Unreadable(problem) {
    expect not left_out.is_empty() and problem.line_number == left_out[0]
    expect problem.reason.contains("lines {first + 1} to {first + size}")
    return
  }

  expect steps_in(opened) == written
}

test "a file opens with the only mode and initial values that it gives, or names the second" {
  seed = u64(each(0..200))
  var rng = random.new(seed), example = random_example(seed)
  var lines = plain_lines(export_of(example))

  // The line is another example's, or else the same again. It goes beside any blank line.
  label = each("- Reads see:", "- Initial values:")
  other = export_of(random_example(seed + u64(rng.below(2))))
  setting = other.lines().first_where(line => line.starts_with(label)) else panic("it has none")
  added = pick(edit rng, [
    setting,
    "<!--\n{setting}\n\n-->",
    "```\n{setting}\n\n```",
    "{label} what?",
    "Try {setting}",
    "> {setting}",
  ])

  gaps = List.filled_by(lines.size, at => at).filter(at => lines[at].text.is_empty())
  gap = gaps[rng.below(gaps.size)]
  lines = lines[..gap] + plain_lines("\n{added}") + lines[gap..]
  given = List
    .filled_by(lines.size, at => at + 1)
    .filter(number => { lines[number - 1].text.starts_with(label) })

  opened = example_in(file_of(lines)) catch Unreadable(problem) {
    expect given.size == 2 and problem.line_number == given[1]
    expect problem.reason.starts_with("Line {given[0]} ")
    return
  }

  expect given.size == 1 and opened == example
}

test "a file opens with all its initial values, however they're wrapped, or is refused at them" {
  var rng = random.new(u64(each(0..300))), example = example_of(lost_update)
  values = Map.of_pairs(List.filled_by(1 + rng.below(5), at => (Item("k{at}"), rng.below(19) - 9)))
  example.set_initial_values(values)

  // Any space may become a line's end, and now and then a comma or another word goes missing.
  var words = notation.values_text(values).replace(",", " ,").split(' ').list()
  is_damaged = rng.below(4) == 0
  if is_damaged { _ = words.remove(rng.below(words.size)) }
  var setting = "- Initial values:"
  for word in words {
    setting.add(pick(edit rng, [" ", " ", " ", "\n", "\n  ", " \r\n\t"]) + word)
  }

  grid = export_of(example).cut_text("\n\n| Row").1 else panic("it has no grid")
  ending = pick(edit rng, ["", "\nx = 5\n", " \t\nx = 5\n", "- Try x = 5\nx = 6\n", "#Grid\n"])
  text = "- Reads see: the latest committed values\n{setting}\n{ending}| Row{grid}"
  opened = example_in(text) catch Unreadable(problem) {
    expect is_damaged and problem.line_number == 2
    return
  }

  expect not is_damaged and opened == example
}

test "each file in examples/ is just what exporting it would write" {
  expect not shipped_names().is_empty()
  for name in shipped_names() {
    expect export_of(example_in(shipped_text(name))) == shipped_text(name)
  }
}
