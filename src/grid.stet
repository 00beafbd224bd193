// Draws the grid and its arrows, scrolled to the cursor, or on past it to the farther arrows.
import extra/tui { Frame, Style }
import ./app { App }
import ./arrows
import ./example { Row, Transaction }
import ./scrolling { first_shown }
import ./wording
import ./wrapping

// The row of titles, and the rule below it.
pub const header_rows = 2
const rule_style = Style { dim: true }

// A column has this much space on either side of its text, and then a rule. So does the margin,
// which has the rows' numbers.
const padding = 1
const rule_width = 1
const around_text = 2 * padding + rule_width

const least_number_width = 2

data Column { left: Int, text_width: Int }

// A row that's in view: the line of the frame on which it begins, and its cell's lines. The spare
// row has no transaction, and one empty line.
data ShownRow { row: Row, transaction: Transaction?, top: Int, lines: List<Text> }

pub fn draw(edit frame: Frame, app: App) {
  margin = margin_column(app)
  var columns = place_columns(app, frame.columns)
  rows = shown_rows(app, columns, max(frame.rows - header_rows, 0))

  // The row numbers stay put while the rest scrolls sideways.
  var body = Frame.new((max(frame.columns - margin.end(), 0), frame.rows))
  scroll_sideways(edit columns, app, body.columns)
  for transaction, column in columns {
    if column.left < body.columns and column.rule_at() >= 0 {
      draw_column(edit body, app, transaction, column, rows)
    }
  }

  draw_arrows(edit body, app, columns, rows)
  if rows.first_where(shown => shown.row == app.row) is some(shown) {
    draw_cursor(edit body, app, columns[app.column], shown)
  }

  frame.put_frame(margin.end(), 0, body)
  draw_margin(edit frame, app, margin, rows)
}

// The lines that the rows at the cursor want, on top of one each.
pub fn wrapped_lines(app: App, screen_width: Size, screen_height: Size) -> Size {
  columns = place_columns(app, screen_width)
  count = scrolling.context_size(screen_height)
  (top, end) = scrolling.context_rows(app.row, count, row_count(app))
  var added = 0
  for row in top..end {
    size = cell_lines(app, columns, row).size
    added += scrolling.lines_wanted(size, is_cursor: row == app.row) - 1
  }

  added
}

fn row_count(app: App) -> Size { app.example().steps.size + 1 }

fn margin_column(app: App) -> Column {
  Column { left: 0, text_width: max("{row_count(app)}".size, least_number_width) }
}

fn place_columns(app: App, screen_width: Size) -> List<Column> {
  taken = margin_column(app).end() + around_text * app.extents.size + arrows.width(app.arrows)
  var columns = List<Column>(), left = 0
  for text_width in wrapping.widths(app.extents, screen_width - taken) {
    column = Column { left, text_width }
    columns.push(column)
    left = column.end()
  }

  columns
}

// This includes the padding, but not the rule.
fn Column.width(self) -> Int { @text_width + 2 * padding }

fn Column.rule_at(self) -> Int { @left + @width() }
fn Column.end(self) -> Int { @rule_at() + rule_width }

fn Column.text_left(self, line: Size) -> Int {
  @left + padding + if line == 0 { 0 } else { wrapping.indent }
}

fn right_edge(columns: [Column]) -> Int { columns[columns.size - 1].end() }

fn cell_lines(app: App, columns: [Column], row: Row) -> List<Text> {
  step = app.example().steps.get(row) else return [""]
  text = wording.cell_text(app.analysis.outcome, row)
  wrapping.lines(text, columns[step.transaction].text_width).map(line => "{line}")
}

fn shown_rows(app: App, columns: [Column], room: Size) -> List<ShownRow> {
  // Each row takes a line at least, so no others could be in view.
  (first, end) = (max(app.row - room, 0), min(app.row + room + 1, row_count(app)))
  cells = List.filled_by(end - first, at => cell_lines(app, columns, first + at))
  var rows = List<ShownRow>(), top = header_rows
  for at, size in scrolling.share_lines(cells.map(lines => lines.size), app.row - first, room) {
    if size == 0 { continue }
    transaction = app.example().steps.get(first + at)?.transaction
    rows.push(ShownRow { row: first + at, transaction, top, lines: cut_short(cells[at], size) })
    top += size
  }

  rows
}

// The last line stays if it can, since it has the result and meets the arrows.
fn cut_short(lines: [Text], size: Size) -> List<Text> {
  if lines.size <= size { return copy lines }
  var kept = copy lines[..max(size - 1, 1)]
  kept[kept.size - 1].add("…")
  if size > 1 { kept.push(lines[lines.size - 1]) }
  kept
}

fn scroll_sideways(edit columns: List<Column>, app: App, shown: Int) {
  focus = columns[app.column]
  total = right_edge(columns) + arrows.width(app.arrows)
  at_cursor = min(first_shown(focus.left + focus.width() / 2, shown, total), focus.left)
  scroll = min(at_cursor + app.pan, max(total - shown, 0))
  for edit column in columns { column.left -= scroll }
}

fn draw_column(
  edit frame: Frame,
  app: App,
  transaction: Transaction,
  column: Column,
  rows: [ShownRow],
) {
  status = app.example().status(transaction)
  title_style = Style { bold: status is not none, dim: status is none }
  frame.put(column.text_left(0), 0, wording.column_title(transaction, status), title_style)
  draw_header_rules(edit frame, column)

  for shown in rows {
    draw_rule(edit frame, column, shown)
    if shown.transaction == transaction {
      draw_cell(edit frame, column, shown, Style { dim: status is some(:aborted) })
    }
  }
}

fn draw_header_rules(edit frame: Frame, column: Column) {
  frame.put(column.rule_at(), 0, "│", rule_style)
  frame.put(column.left, 1, "─".repeat(column.width()) + "┼", rule_style)
}

fn draw_rule(edit frame: Frame, column: Column, shown: ShownRow) {
  for at in 0..shown.lines.size { frame.put(column.rule_at(), shown.top + at, "│", rule_style) }
}

fn draw_cell(edit frame: Frame, column: Column, shown: ShownRow, style: Style) {
  for at, text in shown.lines {
    put_marking_cuts(edit frame, column.text_left(at), shown.top + at, text, style)
  }
}

// Where a side of the frame cuts the text, the character at the cut becomes "…".
fn put_marking_cuts(edit frame: Frame, left: Int, line: Int, text: Str, style: Style) {
  end = left + text.char_count()
  frame.put(left, line, text, style)
  if left < 0 < end { frame.put(0, line, "…", style) }
  if left < frame.columns < end { frame.put(frame.columns - 1, line, "…", style) }
}

fn draw_arrows(edit frame: Frame, app: App, columns: [Column], rows: [ShownRow]) {
  is_offending = app.analysis.verdict is :not_serializable(_)
  cycle_style = Style { color: if is_offending { :red } else { :yellow }, bold: true }
  lanes_left = right_edge(columns)
  for shown in rows {
    transaction = shown.transaction else continue
    last = shown.lines.size - 1
    text_end = columns[transaction].text_left(last) + shown.lines[last].char_count()
    place = arrows.Place { line: shown.top + last, lines_above: last, text_end, lanes_left }
    arrows.draw_row(edit frame, app.arrows, shown.row, place, app.row, cycle_style)
  }

  if lanes_left + arrows.width(app.arrows) > frame.columns {
    frame.put(frame.columns - 7, 1, " more ▶", rule_style)
  }
}

// This comes last, since an arrow may pass through the cursor's cell.
fn draw_cursor(edit frame: Frame, app: App, column: Column, shown: ShownRow) {
  style = Style { reverse: true }
  for at in 0..shown.lines.size {
    frame.put(column.left, shown.top + at, " ".repeat(column.width()), style)
  }

  if shown.transaction == app.column { draw_cell(edit frame, column, shown, style) }
}

fn draw_margin(edit frame: Frame, app: App, margin: Column, rows: [ShownRow]) {
  draw_header_rules(edit frame, margin)
  for shown in rows {
    style = Style { bold: shown.row == app.row, dim: shown.row != app.row }
    frame.put(0, shown.top, "{shown.row + 1}".pad_start(padding + margin.text_width), style)
    draw_rule(edit frame, margin, shown)
  }
}
