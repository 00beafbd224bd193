// Reads an example from an export, which may have been edited by hand.
import ./analysis { Analysis }
import ./example { Example, Isolation, Item, Step }
import ./markdown { initial_label, isolation_label }
import ./notation { begins_with_action, transaction_name }
import ./numerals { is_whole_number, leading_digits }
import ./wording

const rule_chars = ascii_set("|-: \t")

pub data Unreadable { line_number: Int?, reason: Text }

// Reads the settings and the grid of an export. All else in it, including the values that were
// read and the formulas' results, is worked out again, so a file that was edited by hand can't show
// a wrong answer. One that would open with a step missing, or under another's title, is refused.
pub fn parse(text: Str) -> Analysis {
  lines = text.lines()
  var example = Example.new()
  (isolation_at, title) = find_setting(lines, isolation_label)
  example.isolation = Isolation.all.first_where(isolation => isolation.title == title) else {
    choices = Isolation.all.map(isolation => isolation.title).join(" or ")
    fail mistake(isolation_at, "Reads see {choices}.")
  }

  (initial_at, first_values) = find_setting(lines, initial_label)
  header_at = lines.find_where(line => cells_of(line).first() == "Row")
    else fail Unreadable { line_number: none, reason: "It has no table that begins with Row." }

  example.set_initial_values(parse_initial_values(lines, initial_at, first_values, header_at))
  if not (lines.get(header_at + 1) is some(rule)
      and rule.contains("-")
      and rule.trim_chars(rule_chars).is_empty()) {
    fail mistake(header_at, "A line of dashes has to follow the table's titles.")
  }

  check_titles(lines[header_at], header_at)
  var steps = List<Step>()
  for at in header_at + 2..lines.size {
    if lines[at].is_blank() { break }
    steps.push(parse_step(lines[at], at))
  }

  example.set_steps(steps) catch refusal {
    fail mistake(header_at + 2 + refusal.row, wording.refusal(refusal.transaction))
  }

  check_notes(lines, header_at, header_at + 2 + steps.size)
  analysis.analyze(example) catch write {
    fail mistake(header_at + 2 + write.row, "This write {wording.write_problem(write)}")
  }
}

// Returns the index of the only line that begins with `label`, and the rest of that line.
fn find_setting(lines: [Str], label: Str) -> (Size, Text) {
  at = lines.find_where(line => line.starts_with(label))
    else fail Unreadable { line_number: none, reason: "It has no line that begins \"{label}\"." }

  if lines[at + 1..].find_where(line => line.starts_with(label)) is some(gap) {
    fail mistake(
      at + 1 + gap,
      "Line {at + 1} begins \"{label}\" too. A file holds one example, so reword or remove one of them.",
    )
  }

  (at, lines[at].trim_prefix(label).trim())
}

// They begin with `first`, on the line `start`, and may go on below it, as a list's item does in
// Markdown.
fn parse_initial_values(lines: [Str], start: Size, first: Str, header_at: Size) -> Map<Item, Int> {
  var text = "{first}", end = start + 1
  while end != header_at and lines.get(end) is some(line) and not ends_item(line) {
    text.add(" {line}")
    end += 1
  }

  notation.parse_values(text) catch e {
    if end == start + 1 { fail mistake(start, e.message) }
    fail mistake(
      start,
      "{e.message} The initial values go on to line {end}, so put commas between them, and a blank line above any note.",
    )
  }
}

fn ends_item(line: Str) -> Bool {
  line.is_blank() or line.starts_with("- ") or line.starts_with("#")
}

fn cells_of(line: Str) -> List<Str> {
  line.trim().trim_prefix("|").trim_suffix("|").split('|').map(cell => cell.trim())
}

// Columns count by position, so a title mustn't name another transaction.
fn check_titles(line: Str, at: Size) {
  for transaction, title in cells_of(line)[1..] {
    rest = title.strip_prefix("T") else continue
    number = leading_digits(rest)
    if not number.is_empty() and number.to_int() != transaction + 1 {
      name = transaction_name(transaction)
      fail mistake(at, "The column titled T{number} is {name}. Title it {name}, or move it.")
    }
  }
}

// The grid is the lines from `start` to `end`. Any other that's meant as a row would be lost.
fn check_notes(lines: [Str], start: Size, end: Size) {
  next = lines[end..].find_where(line => not line.is_blank()).map(gap => end + gap)
  above = lines[..start].find_where(is_row_with_step)
  below = lines[end..].find_where(is_row_with_step).map(gap => end + gap)
  split = if next is some(at) and could_continue_grid(lines[at]) { next } else { none }
  stray = above else below else split else return
  advice = if stray == next {
    "Remove the blank lines above this row or, if it begins a table of notes, put a heading there."
  } else {
    "This looks like a row, but it's outside the grid. Join it to the grid, or reword or remove it."
  }

  fail mistake(stray, "{advice} The grid was found on lines {start + 1} to {end}.")
}

// Whether it's a row wherever it stands. A note may mention a step, so only a whole one counts.
fn is_row_with_step(line: Str) -> Bool {
  cells = cells_of(line)
  (cells[0].is_blank() or is_whole_number(cells[0], may_have_plus: true))
    and cells[1..].any(is_whole_step)
}

fn is_whole_step(cell: Str) -> Bool {
  (text, result) = cell.cut_text("→")
  _ = notation.parse_action(text) catch _ { return false }
  may_follow_arrow(result else "")
}

fn may_follow_arrow(text: Str) -> Bool {
  text.is_blank() or is_whole_number(text.trim(), may_have_plus: true)
}

// Markdown lets a row leave out its first |. Then it's told from a note by what its cells hold.
fn could_continue_grid(line: Str) -> Bool {
  (before, some(_)) = line.cut('|') else return false
  if before.is_blank() { return true }
  cells = cells_of(line)
  (is_whole_number(cells[0], may_have_plus: true) or begins_with_action(cells[0]))
    and cells[1..].any(begins_with_action)
}

fn parse_step(line: Str, at: Size) -> Step {
  cells = cells_of(line)
  if begins_with_action(cells[0]) {
    fail mistake(at, "A row begins with its number, and not with a step.")
  }

  if cells[1..].count(cell => not cell.is_empty()) != 1 {
    fail mistake(at, "A row holds exactly one step.")
  }

  transaction = cells[1..].find_where(cell => not cell.is_empty()) else panic("one cell is filled")
  (text, seen) = cells[transaction + 1].cut_text("→")
  action = notation.parse_action(text) catch e { fail mistake(at, e.message) }
  if seen is some(value) {
    if action is not :read(_) and not action.has_formula() {
      fail mistake(at, "Only a read or a formula has a →. Remove it, and what follows it.")
    }

    if not may_follow_arrow(value) {
      fail mistake(at, "Only a whole number may follow →. Give each step a row of its own.")
    }
  }

  Step { transaction, action }
}

fn mistake(at: Size, reason: Str) -> Unreadable { Unreadable { line_number: at + 1, reason } }
