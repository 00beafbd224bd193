// Writes the export: the grid and what's worked out from it. markdown_reader.stet reads it back.
import ./analysis { Analysis }
import ./dependency { Link }
import ./notation { transaction_name }
import ./outcome { Outcome }
import ./wording

pub const isolation_label = "- Reads see:"
pub const initial_label = "- Initial values:"

pub fn write(analysis: Analysis) -> Text {
  outcome = analysis.outcome
  settings = [
    "{isolation_label} {outcome.example.isolation.title}",
    "{initial_label} {notation.values_text(outcome.initial_values)}",
    "- Final values: {notation.values_text(outcome.final_values)}",
  ]

  var blocks: List<Text> = [
    "# Transaction interleaving",
    settings.map(line => "{line.trim_end()}").join("\n"),
    grid(outcome),
    "## Verdict",
    "**{wording.headline(analysis.verdict)}** {wording.explanation(analysis.verdict)}",
  ]

  if analysis.verdict.cycle() is some(cycle) { blocks.push(link_list(outcome, cycle)) }
  if outcome.example.steps.any(step => step.action.has_formula()) {
    blocks.push("## One at a time")
    if wording.runs_note(analysis) is some(note) { blocks.push(note) }
    if not analysis.runs.is_empty() { blocks.push(run_list(analysis)) }
  }

  if not analysis.links.is_empty() {
    blocks.append(["## Dependencies", link_list(outcome, analysis.links), diagram(analysis)])
  }

  blocks.join("\n\n") + "\n"
}

// The columns are padded, so that it reads well as plain text too.
fn grid(outcome: Outcome) -> Text {
  example = outcome.example
  var titles: List<Text> = ["Row"]
  for column in 0..example.transaction_count() {
    titles.push(wording.column_title(column, example.status(column)))
  }

  var widths = titles.map(title => title.size)
  widths[0] = max(widths[0], "{example.steps.size}".size)
  for row, step in example.steps {
    edit width = widths[step.transaction + 1]
    width = max(width, wording.cell_text(outcome, row).char_count())
  }

  var lines: List<Text> = [table_line(titles, widths)]
  lines.push(table_line(widths.map(width => "-".repeat(width)), widths))
  for row, step in example.steps {
    var cells = List.filled(widths.size, Text())
    cells[0] = "{row + 1}"
    cells[step.transaction + 1] = wording.cell_text(outcome, row)
    lines.push(table_line(cells, widths))
  }

  lines.join("\n")
}

fn table_line(cells: [Text], widths: [Int]) -> Text {
  var line = "|"
  for at, cell in cells { line.add(" {cell.pad_end(widths[at])} |") }
  line
}

fn link_list(outcome: Outcome, links: [Link]) -> Text {
  links.map(link => "- {wording.link_text(outcome, link)}").join("\n")
}

fn run_list(analysis: Analysis) -> Text {
  analysis.runs.map(run => "- {wording.run_text(analysis.outcome, run)}").join("\n")
}

// A Mermaid graph of the transactions, in which the cycle's arrows are thick.
fn diagram(analysis: Analysis) -> Text {
  cycle = Set.of(analysis.verdict.cycle() else [])
  var text = "```mermaid\nflowchart LR\n"
  for link in analysis.links {
    arrow = if cycle.has(link) { "==>" } else { "-->" }
    from = transaction_name(link.from.transaction)
    to = transaction_name(link.to.transaction)
    text.add("  {from} {arrow}|{link.kind.label} {link.item}| {to}\n")
  }

  text + "```"
}
