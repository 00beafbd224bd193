// The export: the grid, its verdict and its dependencies, as Markdown, which can be read back.
import ./analysis { Analysis }
import ./dependency { Link }
import ./example { Example, Isolation, Step }
import ./notation { transaction_name }
import ./outcome { Outcome }
import ./wording

const isolation_label = "- Reads see:"
const initial_label = "- Initial values:"
const rule_chars = ascii_set("|-: \t")

pub fn write(analysis: Analysis) -> Text {
  outcome = analysis.outcome
  settings = [
    "{isolation_label} {outcome.example.isolation.title}",
    "{initial_label} {wording.initial_values_text(outcome.example)}",
    "- Final values: {notation.values_text(outcome.final_values)}",
  ]

  var blocks: List<Text> = [
    "# Transaction interleaving",
    settings.map(line => "{line.trim_end()}").join("\n"),
    grid(outcome),
    "## Verdict",
    "**{wording.headline(analysis.verdict)}** {wording.explanation(analysis.verdict)}",
  ]

  if analysis.verdict.cycle() is some(cycle) { blocks.push(link_list(outcome, cycle)) }
  if not analysis.links.is_empty() {
    blocks.append(["## Dependencies", link_list(outcome, analysis.links), diagram(analysis)])
  }

  blocks.join("\n\n") + "\n"
}

// The columns are padded, so that it reads well as plain text too.
fn grid(outcome: Outcome) -> Text {
  example = outcome.example
  var titles: List<Text> = ["Row"]
  for column in 0..example.transaction_count() {
    titles.push(wording.column_title(column, example.status(column)))
  }

  var widths = titles.map(title => title.size)
  widths[0] = max(widths[0], "{example.steps.size}".size)
  for row, step in example.steps {
    edit width = widths[step.transaction + 1]
    width = max(width, wording.cell_text(outcome, row).char_count())
  }

  var lines: List<Text> = [table_line(titles, widths)]
  lines.push(table_line(widths.map(width => "-".repeat(width)), widths))
  for row, step in example.steps {
    var cells = List.filled(widths.size, Text())
    cells[0] = "{row + 1}"
    cells[step.transaction + 1] = wording.cell_text(outcome, row)
    lines.push(table_line(cells, widths))
  }

  lines.join("\n")
}

fn table_line(cells: [Text], widths: [Int]) -> Text {
  var line = "|"
  for at, cell in cells { line.add(" {cell.pad_end(widths[at])} |") }
  line
}

fn link_list(outcome: Outcome, links: [Link]) -> Text {
  links.map(link => "- {wording.link_text(outcome, link)}").join("\n")
}

// A Mermaid graph of the transactions, in which the cycle's arrows are thick.
fn diagram(analysis: Analysis) -> Text {
  cycle = Set.of(analysis.verdict.cycle() else [])
  var text = "```mermaid\nflowchart LR\n"
  for link in analysis.links {
    arrow = if cycle.has(link) { "==>" } else { "-->" }
    from = transaction_name(link.from.transaction)
    to = transaction_name(link.to.transaction)
    text.add("  {from} {arrow}|{link.kind.label} {link.item}| {to}\n")
  }

  text + "```"
}

pub data Unreadable { line_number: Int?, reason: Text }

// Reads the settings and the grid of an export. All else in it, including the values that were
// read, is worked out again, so a file that was edited by hand can't show a wrong answer.
pub fn parse(text: Str) -> Example {
  lines = text.lines()
  var example = Example.new()
  (isolation_at, title) = find_setting(lines, isolation_label)
  example.isolation = Isolation.all.first_where(isolation => isolation.title == title) else {
    choices = Isolation.all.map(isolation => isolation.title).join(" or ")
    fail mistake(isolation_at, "Reads see {choices}.")
  }

  (initial_at, values) = find_setting(lines, initial_label)
  example.set_initial_values(notation.parse_values(values) catch e {
    fail mistake(initial_at, e.message)
  })

  header_at = lines.find_where(line => cells_of(line).first() == "Row")
    else fail Unreadable { line_number: none, reason: "It has no table that begins with Row." }

  if not (lines.get(header_at + 1) is some(rule)
      and rule.contains("-")
      and rule.trim_chars(rule_chars).is_empty()) {
    fail mistake(header_at, "A line of dashes has to follow the table's titles.")
  }

  var steps = List<Step>()
  for at in header_at + 2..lines.size {
    if lines[at].is_blank() { break }
    steps.push(parse_step(lines[at], at))
  }

  example.set_steps(steps) catch refusal {
    fail mistake(header_at + 2 + refusal.row, wording.refusal(refusal.transaction))
  }

  example
}

// Returns the index of the line that begins with `label`, and the rest of that line.
fn find_setting(lines: [Str], label: Str) -> (Size, Text) {
  at = lines.find_where(line => line.starts_with(label))
    else fail Unreadable { line_number: none, reason: "It has no line that begins \"{label}\"." }

  (at, lines[at].trim_prefix(label).trim())
}

fn cells_of(line: Str) -> List<Str> {
  line.trim().trim_prefix("|").trim_suffix("|").split('|').map(cell => cell.trim())
}

fn parse_step(line: Str, at: Size) -> Step {
  cells = cells_of(line)
  if cells[1..].count(cell => not cell.is_empty()) != 1 {
    fail mistake(at, "A row holds exactly one step.")
  }

  transaction = cells[1..].find_where(cell => not cell.is_empty()) else panic("one cell is filled")
  (action, _) = cells[transaction + 1].cut_text("→")
  Step {
    transaction,
    action: notation.parse_action(action) catch e { fail mistake(at, e.message) },
  }
}

fn mistake(at: Size, reason: Str) -> Unreadable { Unreadable { line_number: at + 1, reason } }
