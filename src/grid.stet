// Draws the grid, scrolled so that the cursor is in view.
import extra/tui { Frame, Style }
import ./app { App }
import ./example { Row, Transaction }
import ./notation
import ./wording

// The row of titles, and the rule below it.
const header_rows = 2
const rule_style = Style { dim: true }

// Where a column's cells begin, and how wide they are. A rule follows each column.
data Column { left: Int, width: Int }

pub fn draw(edit frame: Frame, app: App) {
  row_count = app.example().steps.size + 1
  margin = max("{row_count}".size, 2) + 3
  shown_rows = min(row_count, max(frame.rows - header_rows, 0))
  top = first_shown(app.row, shown_rows, row_count)

  // The row numbers stay put while the rest scrolls sideways.
  var body = Frame.new((max(frame.columns - margin, 0), frame.rows))
  var columns = lay_out(app)
  scroll_sideways(edit columns, app.column, body.columns)
  for transaction, column in columns {
    if column.left < body.columns and column.left + column.width >= 0 {
      draw_column(edit body, app, transaction, column, top, shown_rows)
    }
  }

  frame.put_frame(margin, 0, body)
  draw_margin(edit frame, app, margin, top, shown_rows)
}

// Keeps `focus` in the middle, without scrolling past either end.
fn first_shown(focus: Int, shown: Int, total: Int) -> Int {
  (focus - shown / 2).clamp(0, max(total - shown, 0))
}

fn lay_out(app: App) -> List<Column> {
  var widths = List.filled_by(app.column_count(), column => notation.transaction_name(column).size)
  for row, step in app.example().steps {
    // Leaving room for the longest title stops a column from jumping when its status changes.
    title = wording.column_title(step.transaction, :aborted)
    text = wording.cell_text(app.analysis.outcome, row)
    widths[step.transaction] = max(widths[step.transaction], max(title.size, text.char_count()))
  }

  var columns = List<Column>(), left = 0
  for width in widths {
    columns.push(Column { left, width: width + 2 })
    left += width + 3
  }

  columns
}

fn scroll_sideways(edit columns: List<Column>, cursor: Transaction, shown: Int) {
  focus = columns[cursor]
  last = columns[columns.size - 1]
  total = last.left + last.width + 1
  scroll = min(first_shown(focus.left + focus.width / 2, shown, total), focus.left)
  for edit column in columns { column.left -= scroll }
}

fn draw_column(
  edit frame: Frame,
  app: App,
  transaction: Transaction,
  column: Column,
  top: Row,
  shown_rows: Int,
) {
  status = app.example().status(transaction)
  title_style = Style { bold: status is not none, dim: status is none }
  frame.put(column.left + 1, 0, wording.column_title(transaction, status), title_style)
  frame.put(column.left + column.width, 0, "│", rule_style)
  frame.put(column.left, 1, "─".repeat(column.width) + "┼", rule_style)

  for row in top..top + shown_rows {
    line = header_rows + row - top
    frame.put(column.left + column.width, line, "│", rule_style)
    has_step = app.example().steps.get(row)?.transaction == transaction
    text = if has_step { wording.cell_text(app.analysis.outcome, row) } else { "" }
    style = Style { dim: has_step and status is some(:aborted) }
    if (row, transaction) == (app.row, app.column) {
      frame.put(column.left, line, " {text}".pad_end(column.width), Style { reverse: true })
    } else {
      frame.put(column.left + 1, line, text, style)
    }
  }
}

fn draw_margin(edit frame: Frame, app: App, margin: Int, top: Row, shown_rows: Int) {
  frame.put(margin - 1, 0, "│", rule_style)
  frame.put(0, 1, "─".repeat(margin - 1) + "┼", rule_style)
  for row in top..top + shown_rows {
    line = header_rows + row - top
    style = Style { bold: row == app.row, dim: row != app.row }
    frame.put(0, line, "{row + 1}".pad_start(margin - 2), style)
    frame.put(margin - 1, line, "│", rule_style)
  }
}
