// Decides which part of the grid is in view. The cursor's row comes first, then two rows beside it,
// which are shown even if that cuts them short, and then any others that fit whole.

// The rows at the cursor: its own and, usually, one on each side.
const full_context = 3

// A shorter terminal only makes room for the cursor's row.
const least_height_for_context = 14

// Room is made for no more lines of a row beside the cursor's, so a huge cell there doesn't take
// over the screen.
const max_neighbor_lines = 3

// How many rows at the cursor a terminal of this height makes room for.
pub fn context_size(height: Size) -> Size {
  if height >= least_height_for_context { full_context } else { 1 }
}

// The first of the `count` rows at the cursor, and the row after the last. There may be fewer.
pub fn context_rows(cursor: Size, count: Size, total: Size) -> (Int, Int) {
  top = first_shown(cursor, count, total)
  (top, min(top + count, total))
}

// How many lines room is made for, if a row at the cursor would take `size`.
pub fn lines_wanted(size: Size, is_cursor: Bool) -> Size {
  if is_cursor { size } else { min(size, max_neighbor_lines) }
}

// Keeps `focus` in the middle, without scrolling past either end.
pub fn first_shown(focus: Int, shown: Int, total: Int) -> Int {
  (focus - shown / 2).clamp(0, max(total - shown, 0))
}

// Shares `room` lines among rows that would take `sizes` lines. A row that gets none is out of
// view.
pub fn share_lines(sizes: [Size], cursor: Size, room: Size) -> List<Size> {
  claim result.size == sizes.size and result.sum() <= room
  claim result[cursor] == min(sizes[cursor], room)

  var given = List.filled(sizes.size, Size(0))
  given[cursor] = min(sizes[cursor], room)
  var left = room - given[cursor]

  // The other rows at the cursor are shown if there's a line for each. They take a line at a time
  // in turn, so that a tall one doesn't crowd out the other.
  count = if left >= full_context - 1 { full_context } else { 1 }
  var (top, end) = context_rows(cursor, count, sizes.size)
  while left > 0 and given[top..end] != sizes[top..end] {
    invariant given[cursor] == min(sizes[cursor], room) and (left == 0 or sizes[cursor] <= room)

    for row in top..end {
      invariant given[cursor] == min(sizes[cursor], room) and (left == 0 or sizes[cursor] <= room)

      if left > 0 and given[row] < sizes[row] {
        given[row] += 1
        left -= 1
      }
    }
  }

  // Any others are whole, and keep the cursor in the middle.
  loop {
    invariant given.size == sizes.size and given.sum() + left <= room and left >= 0

    fits_above = top > 0 and sizes[top - 1] <= left
    fits_below = end < sizes.size and sizes[end] <= left
    if not fits_above and not fits_below { return given }
    row = if fits_above and (cursor - top < end - cursor or not fits_below) { top - 1 } else { end }
    given[row] = sizes[row]
    left -= sizes[row]
    (top, end) = (min(top, row), max(end, row + 1))
  }
}

test "rows of one line fill the room, with the cursor in the middle" {
  (count, room) = (each(1..9), each(0..10))
  cursor = each(0..count)
  top = first_shown(cursor, min(room, count), count)
  expect share_lines(List.filled(count, Size(1)), cursor, room)
    == List.filled_by(count, row => if top <= row < top + room { 1 } else { 0 })
}

test "a row that doesn't fit is left out, unless it's one of the three at the cursor" {
  expect share_lines([2, 2, 2, 2, 2], 2, 7) == [0, 2, 2, 2, 0]
  expect share_lines([2, 2, 2, 2, 1], 2, 7) == [0, 2, 2, 2, 1]
  expect share_lines([1, 9, 2, 9, 1], 2, 7) == [0, 3, 2, 2, 0]
  expect share_lines([1, 9, 1, 1], 3, 7) == [0, 5, 1, 1]
  expect share_lines([1, 9, 1], 1, 7) == [0, 7, 0]
}
