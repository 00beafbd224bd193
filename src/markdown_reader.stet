// Reads an example from an export, which may have been edited by hand. Lines are counted from 0
// here, until a message names one.
import ./analysis { Analysis }
import ./example { Action, Example, Isolation, Item, Row, Step }
import ./markdown { initial_label, isolation_label }
import ./notation { begins_with_action, transaction_name }
import ./numerals { is_whole_number, leading_digits }
import ./wording

const rule_chars = ascii_set("|-: \t")

pub data Unreadable { line_number: Int?, reason: Text }

// Reads the settings and the grid. All else, including the values that were read and the formulas'
// results, is worked out again, so a file that was edited by hand can't show a wrong answer. One
// that would open with a step missing, or under another's title, is refused.
//
// Only the first mistake that's found is named, so a user can notice the order of these steps.
pub fn parse(text: Str) -> Analysis {
  lines = text.lines()
  var example = Example.new()
  example.isolation = parse_isolation(find_setting(lines, isolation_label))
  initial = find_setting(lines, initial_label)
  grid = find_grid(lines)
  example.set_initial_values(parse_initial_values(lines, initial, grid))
  check_dashes(lines, grid)
  check_titles(lines, grid)
  steps = parse_rows(lines, grid)
  example.set_steps(steps) catch e {
    fail mistake(grid.line_of(e.row), wording.step_after_end(e.transaction))
  }

  check_notes(lines, grid)
  analysis.analyze(example) catch write {
    fail mistake(grid.line_of(write.row), "This write {wording.write_problem(write)}")
  }
}

fn mistake(at: Size, reason: Str) -> Unreadable { Unreadable { line_number: at + 1, reason } }

// The settings.

// A setting's line, and the text that follows its label there.
data SettingLine { at: Size, text: Text }

// There has to be just one line that begins with `label`.
fn find_setting(lines: [Str], label: Str) -> SettingLine {
  at = lines.find_where(line => line.starts_with(label))
    else fail Unreadable { line_number: none, reason: "It has no line that begins \"{label}\"." }

  if find_from(lines, at + 1, line => line.starts_with(label)) is some(second) {
    fail mistake(
      second,
      "Line {at + 1} begins \"{label}\" too. A file holds one example, so reword or remove one of them.",
    )
  }

  SettingLine { at, text: lines[at].trim_prefix(label).trim() }
}

fn find_from(lines: [Str], start: Size, is_wanted: fn(Str) -> Bool) -> Size? {
  start + try lines[start..].find_where(is_wanted)
}

fn parse_isolation(setting: SettingLine) -> Isolation {
  Isolation.all.first_where(isolation => isolation.title == setting.text) else {
    choices = Isolation.all.map(isolation => isolation.title).join(" or ")
    fail mistake(setting.at, "Reads see {choices}.")
  }
}

// They may go on below their first line, as a list's item does in Markdown.
fn parse_initial_values(lines: [Str], setting: SettingLine, grid: GridPlace) -> Map<Item, Int> {
  var text = copy setting.text, end = setting.at + 1
  while end != grid.titles_at and lines.get(end) is some(line) and not ends_item(line) {
    text.add(" {line}")
    end += 1
  }

  notation.parse_values(text) catch e {
    if end == setting.at + 1 { fail mistake(setting.at, e.message) }
    fail mistake(
      setting.at,
      "{e.message} The initial values go on to line {end}, so put commas between them, and a blank line above any note.",
    )
  }
}

fn ends_item(line: Str) -> Bool {
  line.is_blank() or line.starts_with("- ") or line.starts_with("#")
}

// The grid.

// The grid has a line of titles, a line of dashes, and then its rows.
data GridPlace { titles_at: Size, row_count: Size }

fn GridPlace.dashes_at(self) -> Size { @titles_at + 1 }
fn GridPlace.line_of(self, row: Row) -> Size { @dashes_at() + 1 + row }
fn GridPlace.end(self) -> Size { @line_of(@row_count) }

// It's the first table titled Row, and it ends at a blank line.
fn find_grid(lines: [Str]) -> GridPlace {
  titles_at = lines.find_where(line => cells_of(line).first == "Row")
    else fail Unreadable { line_number: none, reason: "It has no table that begins with Row." }

  var grid = GridPlace { titles_at, row_count: 0 }
  while lines.get(grid.end()) is some(line) and not line.is_blank() { grid.row_count += 1 }
  grid
}

fn check_dashes(lines: [Str], grid: GridPlace) {
  if not (lines.get(grid.dashes_at()) is some(rule)
      and rule.contains("-")
      and rule.trim_chars(rule_chars).is_empty()) {
    fail mistake(grid.titles_at, "A line of dashes has to follow the table's titles.")
  }
}

// Columns count by position, so a title mustn't name another transaction.
fn check_titles(lines: [Str], grid: GridPlace) {
  for transaction, title in cells_of(lines[grid.titles_at]).columns {
    number = leading_digits(title.strip_prefix("T") else continue)
    if not number.is_empty() and number.to_int() != transaction + 1 {
      name = transaction_name(transaction)
      fail mistake(
        grid.titles_at,
        "The column titled T{number} is {name}. Title it {name}, or move it.",
      )
    }
  }
}

fn parse_rows(lines: [Str], grid: GridPlace) -> List<Step> {
  var steps = List<Step>()
  for at in grid.line_of(0)..grid.end() { steps.push(parse_row(lines[at], at)) }
  steps
}

// Refuses a line outside the grid that's meant as a row, since its step would be lost.
//
// A line that's surely a row is named first, the topmost of them. The line after the grid's blank
// lines may only be the titles of a table, and if that has a step further down, the heading that's
// advised for the titles wouldn't mend the file.
fn check_notes(lines: [Str], grid: GridPlace) {
  after_gap = find_from(lines, grid.end(), line => not line.is_blank())
  if find_row_outside(lines, grid) is some(at) {
    fail stray_row(grid, at, is_after_gap: at == after_gap)
  }

  if after_gap is some(at) and may_be_row(lines[at]) {
    fail stray_row(grid, at, is_after_gap: true)
  }
}

fn find_row_outside(lines: [Str], grid: GridPlace) -> Size? {
  lines[..grid.titles_at].find_where(is_surely_row) else find_from(lines, grid.end(), is_surely_row)
}

fn stray_row(grid: GridPlace, at: Size, is_after_gap: Bool) -> Unreadable {
  advice = if is_after_gap {
    "Remove the blank lines above this row or, if it begins a table of notes, put a heading there."
  } else {
    "This looks like a row, but it's outside the grid. Join it to the grid, or reword or remove it."
  }

  mistake(at, "{advice} The grid was found on lines {grid.titles_at + 1} to {grid.end()}.")
}

// Rows. A row has its number in its first cell, and a step in another. The farther a line is from
// the grid, the likelier it is to be a note, so the more it takes to count as a row:
// - In the grid every line is one, and `parse_row` says what's wrong with it.
// - After the blank lines that end the grid, it's enough to look like one: `may_be_row`.
// - Anywhere else it needs a whole step, since a note may mention one: `is_surely_row`.

// A line of a table: its first cell, and then one for each transaction.
data Cells { first: Str, columns: List<Str> }

// A cell's step, and what follows its →, if it has one.
data WrittenStep { action: Action, result: Str? }

fn cells_of(line: Str) -> Cells {
  (first, rest) = line.trim().trim_prefix("|").trim_suffix("|").cut('|')
  columns = if rest is some(cells) { cells.split('|').map(cell => cell.trim()) } else { [] }
  Cells { first: first.trim(), columns }
}

fn Cells.is_numbered(self) -> Bool { is_whole_number(@first, may_have_plus: true) }

fn parse_cell(cell: Str) -> WrittenStep {
  (text, result) = cell.cut_text("→")
  WrittenStep { action: notation.parse_action(text), result }
}

// Whether anything but a number follows the →. The number is never used, so it may have any size.
fn WrittenStep.has_extra_text(self) -> Bool {
  @result is some(text)
    and not text.is_blank()
    and not is_whole_number(text.trim(), may_have_plus: true)
}

fn parse_row(line: Str, at: Size) -> Step {
  cells = cells_of(line)
  if begins_with_action(cells.first) {
    fail mistake(at, "A row begins with its number, and not with a step.")
  }

  if cells.columns.count(cell => not cell.is_empty()) != 1 {
    fail mistake(at, "A row holds exactly one step.")
  }

  transaction =
    cells.columns.find_where(cell => not cell.is_empty()) else panic("one cell is filled")
  step = parse_cell(cells.columns[transaction]) catch e { fail mistake(at, e.message) }
  if step.result is not none and step.action is not :read(_) and not step.action.has_formula() {
    fail mistake(at, "Only a read or a formula has a →. Remove it, and what follows it.")
  }

  if step.has_extra_text() {
    fail mistake(at, "Only a whole number may follow →. Give each step a row of its own.")
  }

  Step { transaction, action: step.action }
}

// Markdown lets a row leave out its first |. Then it's told from a note by what its cells hold.
fn may_be_row(line: Str) -> Bool {
  (before, some(_)) = line.cut('|') else return false
  if before.is_blank() { return true }
  cells = cells_of(line)
  (cells.is_numbered() or begins_with_action(cells.first)) and cells.columns.any(begins_with_action)
}

fn is_surely_row(line: Str) -> Bool {
  cells = cells_of(line)
  (cells.first.is_blank() or cells.is_numbered()) and cells.columns.any(is_whole_step)
}

fn is_whole_step(cell: Str) -> Bool {
  step = parse_cell(cell) catch _ { return false }
  not step.has_extra_text()
}
