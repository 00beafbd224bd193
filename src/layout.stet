// Shares out the screen's rows, so that a short terminal keeps all that an edit needs.
import ./grid
import ./scrolling

// The lines that a short screen can do without, in the order in which they give way.
pub type Extra = lower_rule | upper_rule | final_values | initial_values | explanation | isolation

const extra_count = Extra.all.size

// The grid's titles, the verdict's first line, and the keys or the prompt.
const fixed_rows = grid.header_rows + 2
const max_link_rows = 4

// If the cycle has more links than `link_rows`, the last of those rows says that Tab lists them.
pub data Layout { grid_rows: Size, link_rows: Size, status_rows: Size, extras_left_out: Size }

pub fn Layout.shows(self, extra: Extra) -> Bool { Int(extra) >= @extras_left_out }

spec fn Layout.total_rows(self) -> Int {
  fixed_rows + @grid_rows + @link_rows + @status_rows + extra_count - @extras_left_out
}

// `cycle_size` counts links, and `notice_size` is the rows that the whole notice would take, if
// any. `wrapped_lines` is what the rows at the cursor need on top of a line each.
pub fn share_out(height: Size, cycle_size: Size, notice_size: Size, wrapped_lines: Size) -> Layout {
  claim if height >= 12 { result.total_rows() == height }
  claim result.grid_rows >= if height >= 14 { 3 } else { 1 }
  claim if cycle_size > 0 { 1 <= result.link_rows <= cycle_size }
  claim if height >= 12 {
    notice_size.clamp(1, 6) <= result.status_rows <= max(notice_size, 1)
  }

  // Wrapped rows get their lines before the extras or the links do, and no more than they need.
  claim if height >= 12 and (result.extras_left_out < extra_count or result.link_rows > 1) {
    result.grid_rows >= wrapped_lines + if height >= 14 { 3 } else { 1 }
  }

  claim if result.extras_left_out > 0 {
    result.grid_rows <= wrapped_lines + if height >= 14 { 3 } else { 1 }
  }

  // The links give way first.
  claim if result.link_rows > 1 {
    result.extras_left_out == 0
      and result.status_rows == max(notice_size, 1)
      and result.grid_rows >= 3
  }

  // Each part takes what it needs of the rows that are left, and the grid also gets the last ones.
  least_grid_rows = scrolling.context_size(height)
  least_link_rows = min(cycle_size, 1)
  var left: Size = max(height - fixed_rows - least_grid_rows - least_link_rows, 0)
  status_rows = take_rows(edit left, max(notice_size, 1))
  more_grid_rows = take_rows(edit left, wrapped_lines)
  extras = take_rows(edit left, extra_count)
  more_link_rows = take_rows(edit left, min(cycle_size, max_link_rows) - least_link_rows)
  Layout {
    grid_rows: least_grid_rows + more_grid_rows + left,
    link_rows: least_link_rows + more_link_rows,
    status_rows,
    extras_left_out: extra_count - extras,
  }
}

fn take_rows(edit left: Size, wanted: Size) -> Size {
  taken = min(left, wanted)
  left -= taken
  taken
}
