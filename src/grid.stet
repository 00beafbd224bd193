// Draws the grid and its arrows, scrolled to the cursor, or on past it to the farther arrows.
import extra/tui { Frame, Style }
import ./app { App }
import ./arrows
import ./example { Row, Transaction }
import ./notation
import ./wording

// The row of titles, and the rule below it.
pub const header_rows = 2
const rule_style = Style { dim: true }

// Where a column's cells begin, and how wide they are. A rule follows each column.
data Column { left: Int, width: Int }

pub fn draw(edit frame: Frame, app: App) {
  row_count = app.example().steps.size + 1
  margin = max("{row_count}".size, 2) + 3
  shown_rows = min(row_count, max(frame.rows - header_rows, 0))
  top = first_shown(app.row, shown_rows, row_count)

  // The row numbers stay put while the rest scrolls sideways.
  var body = Frame.new((max(frame.columns - margin, 0), frame.rows))
  var columns = lay_out(app)
  scroll_sideways(edit columns, app, body.columns)
  for transaction, column in columns {
    if column.left < body.columns and column.left + column.width >= 0 {
      draw_column(edit body, app, transaction, column, top, shown_rows)
    }
  }

  draw_arrows(edit body, app, columns, top, shown_rows)
  if shown_rows > 0 { draw_cursor(edit body, app, columns[app.column], top) }
  frame.put_frame(margin, 0, body)
  draw_margin(edit frame, app, margin, top, shown_rows)
}

// Keeps `focus` in the middle, without scrolling past either end.
fn first_shown(focus: Int, shown: Int, total: Int) -> Int {
  (focus - shown / 2).clamp(0, max(total - shown, 0))
}

fn lay_out(app: App) -> List<Column> {
  var widths = List.filled_by(app.column_count(), column => notation.transaction_name(column).size)
  for row, step in app.example().steps {
    // Leaving room for the longest title stops a column from jumping when its status changes.
    title = wording.column_title(step.transaction, :aborted)
    text = wording.cell_text(app.analysis.outcome, row)
    widths[step.transaction] = max(widths[step.transaction], max(title.size, text.char_count()))
  }

  var columns = List<Column>(), left = 0
  for width in widths {
    columns.push(Column { left, width: width + 2 })
    left += width + 3
  }

  columns
}

fn right_edge(columns: [Column]) -> Int {
  last = columns[columns.size - 1]
  last.left + last.width + 1
}

fn scroll_sideways(edit columns: List<Column>, app: App, shown: Int) {
  focus = columns[app.column]
  total = right_edge(columns) + arrows.width(app.arrows)
  at_cursor = min(first_shown(focus.left + focus.width / 2, shown, total), focus.left)
  scroll = min(at_cursor + app.pan, max(total - shown, 0))
  for edit column in columns { column.left -= scroll }
}

fn draw_column(
  edit frame: Frame,
  app: App,
  transaction: Transaction,
  column: Column,
  top: Row,
  shown_rows: Int,
) {
  status = app.example().status(transaction)
  title_style = Style { bold: status is not none, dim: status is none }
  frame.put(column.left + 1, 0, wording.column_title(transaction, status), title_style)
  frame.put(column.left + column.width, 0, "│", rule_style)
  frame.put(column.left, 1, "─".repeat(column.width) + "┼", rule_style)

  for row in top..top + shown_rows {
    line = header_rows + row - top
    frame.put(column.left + column.width, line, "│", rule_style)
    style = Style { dim: status is some(:aborted) }
    put_marking_cuts(edit frame, column.left + 1, line, text_in(app, row, transaction), style)
  }
}

// Where a side of the frame cuts the text, the character at the cut becomes "…".
fn put_marking_cuts(edit frame: Frame, left: Int, line: Int, text: Str, style: Style) {
  end = left + text.char_count()
  frame.put(left, line, text, style)
  if left < 0 < end { frame.put(0, line, "…", style) }
  if left < frame.columns < end { frame.put(frame.columns - 1, line, "…", style) }
}

fn draw_arrows(edit frame: Frame, app: App, columns: [Column], top: Row, shown_rows: Int) {
  steps = app.example().steps
  is_offending = app.analysis.verdict is :not_serializable(_)
  cycle_style = Style { color: if is_offending { :red } else { :yellow }, bold: true }
  lanes_left = right_edge(columns)
  for row in top..min(top + shown_rows, steps.size) {
    text = wording.cell_text(app.analysis.outcome, row)
    text_end = columns[steps[row].transaction].left + 1 + text.char_count()
    place = arrows.Place { line: header_rows + row - top, text_end, lanes_left }
    arrows.draw_row(edit frame, app.arrows, row, place, app.row, cycle_style)
  }

  if lanes_left + arrows.width(app.arrows) > frame.columns {
    frame.put(frame.columns - 7, 1, " more ▶", rule_style)
  }
}

// This comes last, since an arrow may pass through the cursor's cell.
fn draw_cursor(edit frame: Frame, app: App, column: Column, top: Row) {
  (line, style) = (header_rows + app.row - top, Style { reverse: true })
  frame.put(column.left, line, " ".repeat(column.width), style)
  put_marking_cuts(edit frame, column.left + 1, line, text_in(app, app.row, app.column), style)
}

fn text_in(app: App, row: Row, transaction: Transaction) -> Text {
  has_step = app.example().steps.get(row)?.transaction == transaction
  if has_step { wording.cell_text(app.analysis.outcome, row) } else { "" }
}

fn draw_margin(edit frame: Frame, app: App, margin: Int, top: Row, shown_rows: Int) {
  frame.put(margin - 1, 0, "│", rule_style)
  frame.put(0, 1, "─".repeat(margin - 1) + "┼", rule_style)
  for row in top..top + shown_rows {
    line = header_rows + row - top
    style = Style { bold: row == app.row, dim: row != app.row }
    frame.put(0, line, "{row + 1}".pad_start(margin - 2), style)
    frame.put(margin - 1, line, "│", rule_style)
  }
}
