// Draws each link as an arrow beside the grid, from one cell's row to the other's:
//
//     read x → 0 ──────rw╮
//     write x = 1 ──────◀╯
import extra/tui { Frame, Style }
import ./analysis { Analysis }
import ./dependency { Link }
import ./example { Row }

// Lane 0 is the nearest to the grid.
pub data Arrow { link: Link, lane: Size, is_in_cycle: Bool }

// A dash, two places for a label or an arrowhead, and the upright.
pub const lane_width = 4

// Gives each link a lane in which it meets no other. The cycle's links choose first, so that
// they're the last to be cut off on a narrow screen, and then the shortest, which cross least.
pub fn assign_lanes(analysis: Analysis) -> List<Arrow> {
  cycle = Set.of(analysis.verdict.cycle() else [])
  var arrows = List<Arrow>(), lanes = List<List<(Row, Row)>>()
  for link in analysis.links.sorted_by(link => (not cycle.has(link), length(link))) {
    (top, bottom) = span(link)
    lane = lanes.find_where(taken => taken.all(other => other.1 < top or bottom < other.0))
      else lanes.size
    lanes.grow_to(lane + 1, [])
    lanes[lane].push((top, bottom))
    arrows.push(Arrow { link, lane, is_in_cycle: cycle.has(link) })
  }

  arrows
}

fn span(link: Link) -> (Row, Row) {
  (min(link.from.row, link.to.row), max(link.from.row, link.to.row))
}

fn length(link: Link) -> Int { (link.to.row - link.from.row).abs() }

fn Arrow.ends_at(self, row: Row) -> Bool { @link.from.row == row or @link.to.row == row }

pub fn width(arrows: [Arrow]) -> Int {
  farthest = arrows.max_by(arrow => arrow.lane) else return 0
  (farthest.lane + 1) * lane_width
}

// Where one row is drawn: its last line of the frame, how many it has above that, the end of its
// cell's text, and the first lane.
pub data Place { line: Int, lines_above: Size = 0, text_end: Int, lanes_left: Int }

// `cycle_style` marks the cycle. The arrows at the cursor's row stand out from the rest.
pub fn draw_row(
  edit frame: Frame,
  arrows: [Arrow],
  row: Row,
  place: Place,
  cursor: Row,
  cycle_style: Style,
) {
  passing = arrows.filter(arrow => span(arrow.link).0 <= row <= span(arrow.link).1)
  ending = passing.filter(arrow => arrow.ends_at(row))
  farthest = ending.max_by(arrow => arrow.lane)?.lane else -1

  // The arrows that end here share a line to the cell, so the one that matters most is drawn last.
  for arrow in ending.sorted_by(arrow => (arrow.is_in_cycle, arrow.ends_at(cursor))) {
    left = max(place.text_end + 1, 0)
    right = min(place.lanes_left + (arrow.lane + 1) * lane_width - 1, frame.columns)
    if left < right {
      frame.put(left, place.line, "─".repeat(right - left), arrow.style(cursor, cycle_style))
    }
  }

  for arrow in passing {
    text = arrow.text_at(row, is_crossed: arrow.lane < farthest)
    right = place.lanes_left + (arrow.lane + 1) * lane_width
    style = arrow.style(cursor, cycle_style)
    frame.put(right - text.char_count(), place.line, text, style)
    if span(arrow.link).0 < row {
      for line in place.line - place.lines_above..place.line {
        frame.put(right - 1, line, "│", style)
      }
    }
  }
}

fn Arrow.style(self, cursor: Row, cycle_style: Style) -> Style {
  if @is_in_cycle {
    cycle_style
  } else if @ends_at(cursor) {
    Style { color: :cyan }
  } else {
    Style { dim: true }
  }
}

// `is_crossed` says that this row's line goes on to a farther lane.
fn Arrow.text_at(self, row: Row, is_crossed: Bool) -> Text {
  if not @ends_at(row) { return "│" }
  tip = if row == @link.from.row { @link.kind.label } else { "◀" }
  "{tip}{corner(is_top: row == span(@link).0, is_crossed)}"
}

table corner(is_top: Bool, is_crossed: Bool) -> Str {
  true  | false => "╮"
  true  | true  => "┬"
  false | false => "╯"
  false | true  => "┴"
}
