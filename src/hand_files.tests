// Builds a file as a person might write it, a line at a time, and keeps the steps that they meant.
import random
import ./example { Action, Example, Step }
import ./model { plain_write }
import ./notation
import ./random_examples { random_example }

// A cell keeps the transaction that its column's title names, wherever the column is moved. That's
// -1 in the column of the rows' numbers. Its text includes the spaces around it.
data HandCell { transaction: Int, text: Text, actions: List<Action> = [] }

// Its cells come between `start` and `end`, split by |. A line of other text has only a `start`.
pub type HandLine {
  start: Text,
  cells: List<HandCell> = [],
  end: Text = "",
  pub readonly is_titles: Bool = false,
}

pub type HandGrid { titles: HandLine, dashes: Text, rows: List<HandLine> }

pub fn pick(edit rng: random.Rng, choices: [Str]) -> Text { choices[rng.below(choices.size)] }

// Lines.

pub fn plain_lines(text: Str) -> List<HandLine> {
  text.split('\n').map(line => HandLine { start: line })
}

pub fn HandLine.text(self) -> Text { @start + @cells.map(cell => cell.text).join("|") + @end }

pub fn file_of(lines: [HandLine]) -> Text { lines.map(line => line.text()).join("\n") }

// Every step that's written in the line, with the transaction that it's written under.
pub fn HandLine.steps(self) -> List<(Int, Action)> {
  @cells.flat_map(cell => cell.actions.map(action => (cell.transaction, action)))
}

pub fn steps_written(lines: [HandLine]) -> List<(Int, Action)> {
  lines.flat_map(line => line.steps())
}

// A line with a first cell, and then an empty one for each of `count` transactions.
fn empty_row(first: Str, count: Size) -> HandLine {
  var cells = List.filled_by(count + 1, at => HandCell { transaction: at - 1, text: "  " })
  cells[0].text = " {first} "
  HandLine { start: "|", cells, end: "|" }
}

fn titles_line(count: Size) -> HandLine {
  var line = empty_row("Row", count)
  for column in 1..=count { line.cells[column].text = " T{column} " }
  HandLine { ..line, is_titles: true }
}

fn HandCell.add(edit self, action: Action, separator: Str) {
  before = if @actions.is_empty() { " " } else { @text.trim_end() + separator }
  result = if action is :read(_) { " → 0" } else { "" }
  @text = "{before}{notation.action_text(action)}{result} "
  @actions.push(action)
}

// How a row may begin: what comes before its first cell, and that cell.
const row_starts = [
  ("|", " 8 "),
  ("|", "12"),
  ("    |", " 007 "),
  ("\t|", " -1 "),
  ("", "3 "),
  ("|", " "),
  ("|", ""),
]

// A step as a row, in any of the ways that Markdown and README.md allow.
fn untidy_row(step: Step, edit rng: random.Rng) -> HandLine {
  (start, number) = row_starts[rng.below(row_starts.size)]
  has_result = step.action is :read(_) or step.action.has_formula()
  result = if has_result { pick(edit rng, ["", " →", " → 5", "→-7"]) } else { "" }
  var cells =
    List.filled_by(step.transaction + 1, at => HandCell { transaction: at - 1, text: " " })
  cells[0].text = number
  cells.push(HandCell {
    transaction: step.transaction,
    text: " {notation.action_text(step.action)}{result}",
    actions: [step.action],
  })

  HandLine { start, cells, end: pick(edit rng, ["", "|", " | |  "]) }
}

// Grids.

// Each row has its number, and a cell for every transaction. Only such a grid can be edited.
pub fn HandGrid.tidy(example: Example) -> HandGrid {
  count = example.transaction_count()
  var grid = HandGrid { titles: titles_line(count), dashes: "|-|", rows: [] }
  for row, step in example.steps {
    grid.rows.push(empty_row("{row + 1}", count))
    grid.rows[row].cells[step.transaction + 1].add(step.action, "")
  }

  grid
}

// Only T1 has a title, and each row is written in a way of its own.
pub fn HandGrid.untidy(steps: [Step], edit rng: random.Rng) -> HandGrid {
  HandGrid {
    titles: titles_line(1),
    dashes: "|-|-|",
    rows: steps.map(step => untidy_row(step, edit rng)),
  }
}

pub fn HandGrid.lines(self) -> List<HandLine> { [@titles] + plain_lines(@dashes) + @rows }

// The grid below the usual settings, and above this text.
pub fn HandGrid.file(self, below: Str = "") -> Text {
  settings = plain_lines("- Reads see: the latest committed values\n- Initial values:\n")
  file_of(settings + @lines() + plain_lines(below))
}

// Changes only what README.md says is ignored.
pub fn HandGrid.edit_harmlessly(edit self, edit rng: random.Rng) {
  for edit row in @rows {
    row.start = pick(edit rng, ["|", "  |", "\t|", ""])
    row.cells[0].text = " {rng.below(20)} "
    for edit cell in row.cells {
      value = pick(edit rng, ["→", "→-7", "→ +3", "→  007", "→ 99999999999999999999"])
      cell.text = cell.text.replace("→ 0", value)
    }
  }

  for column in 1..@titles.cells.size {
    title = pick(edit rng, [
      "",
      "T",
      "Teller 9",
      "a → b",
      "T0{column}",
      "T{column} (aborted)",
      "T{column}: Ann",
    ])

    @titles.cells[column].text = " {title} "
  }
}

pub type Slip = blank_lines | another_step | joined_rows | swapped_columns | removed_column

pub fn HandGrid.make(edit self, slip: Slip, edit rng: random.Rng) {
  column_count = @titles.cells.size
  if @rows.is_empty() or column_count < 2 { return }
  row = rng.below(@rows.size)
  (column, other) = (1 + rng.below(column_count - 1), 1 + rng.below(column_count - 1))
  separator = pick(edit rng, [" ", ", ", "; ", "<br>", " → "])
  match slip {
    :blank_lines => {
      blank = pick(edit rng, ["\n", "\n\n\n", " \t\n", "\r\n", "\u{a0}\n"])
      @rows[row].start = blank + pick(edit rng, ["|", "  |", "\u{a0}|", ""])
    }
    :another_step => {
      actions: List<Action> = [:read("x"), plain_write("y", 5), :commit, :abort]
      @rows[row].cells[rng.below(column_count)].add(actions[rng.below(4)], separator)
    }
    :joined_rows => if row > 0 {
      for at, cell in @rows.remove(row).cells {
        for action in cell.actions { @rows[row - 1].cells[at].add(action, separator) }
      }
    }
    :swapped_columns => {
      @titles.cells.swap(column, other)
      for edit line in @rows { line.cells.swap(column, other) }
    }
    :removed_column => {
      _ = @titles.cells.remove(column)
      @rows.retain(line => line.cells[column].actions.is_empty())
      for edit line in @rows { _ = line.cells.remove(column) }
    }
  }
}

// What a person adds around the grid.

// A table that mentions a step, below some text that keeps it apart from the grid.
pub fn table_of_notes(edit rng: random.Rng) -> Text {
  heading = pick(edit rng, [
    "## Notes\n",
    "Some notes.\n\n",
    "Mode | read committed\n",
    "Step | Note\n",
    "1 | 2\n",
  ])

  "\n{heading}| Row | T2 |\n|-|-|\n| 1 | commit first |\n"
}

const notes = [
  "Bob commits too.",
  "commit",
  "| commit |",
  "| 5 | write skew begins here |",
  "| 8 | commit → too late |",
  "| | read x, then abort |",
  "| Level | read committed |",
  "1 | 2",
]

// A note, a row or a whole draft, below some text or in a comment or a code block.
pub fn random_block(edit rng: random.Rng) -> List<HandLine> {
  steps = copy random_example(u64(rng.below(1000))).steps.first_items(rng.below(3))
  content = match rng.below(4) {
    0 => HandGrid.untidy(steps, edit rng).lines()
    1 => HandGrid.untidy(steps, edit rng).rows
    else => plain_lines(notes[rng.below(notes.size)])
  }

  frames = [("<!--", "-->"), ("```", "```"), ("## Notes", ""), ("Before:\n", "")]
  (opening, closing) = frames[rng.below(frames.size)]
  plain_lines("\n{opening}") + content + plain_lines("\n{closing}\n")
}
