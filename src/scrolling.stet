// Decides which part of the grid is in view.

// Keeps `focus` in the middle, without scrolling past either end.
pub fn first_shown(focus: Int, shown: Int, total: Int) -> Int {
  (focus - shown / 2).clamp(0, max(total - shown, 0))
}

// Shares `room` lines among rows that would take `sizes` lines. A row that gets none is out of
// view.
pub fn share_lines(sizes: [Size], cursor: Size, room: Size) -> List<Size> {
  claim result.size == sizes.size and result.sum() <= room
  claim result[cursor] == min(sizes[cursor], room)

  var given = List.filled(sizes.size, Size(0))
  given[cursor] = min(sizes[cursor], room)
  var left = room - given[cursor]

  // Three rows are shown if they can be, even if that cuts them short.
  count = if left >= 2 { min(3, sizes.size) } else { 1 }
  var top = first_shown(cursor, count, sizes.size), end = top + count
  for _ in 0..room {
    invariant given[cursor] == min(sizes[cursor], room) and (left == 0 or sizes[cursor] <= room)

    for row in top..end {
      invariant given[cursor] == min(sizes[cursor], room) and (left == 0 or sizes[cursor] <= room)

      if left > 0 and given[row] < sizes[row] {
        given[row] += 1
        left -= 1
      }
    }
  }

  // Any others are whole, and keep the cursor in the middle.
  loop {
    invariant given.size == sizes.size and given.sum() + left <= room and left >= 0

    fits_above = top > 0 and sizes[top - 1] <= left
    fits_below = end < sizes.size and sizes[end] <= left
    if not fits_above and not fits_below { return given }
    row = if fits_above and (cursor - top < end - cursor or not fits_below) { top - 1 } else { end }
    given[row] = sizes[row]
    left -= sizes[row]
    (top, end) = (min(top, row), max(end, row + 1))
  }
}

test "rows of one line fill the room, with the cursor in the middle" {
  (count, room) = (each(1..9), each(0..10))
  cursor = each(0..count)
  top = first_shown(cursor, min(room, count), count)
  expect share_lines(List.filled(count, Size(1)), cursor, room)
    == List.filled_by(count, row => if top <= row < top + room { 1 } else { 0 })
}

test "a row that doesn't fit is left out, unless it's one of the three at the cursor" {
  expect share_lines([2, 2, 2, 2, 2], 2, 7) == [0, 2, 2, 2, 0]
  expect share_lines([2, 2, 2, 2, 1], 2, 7) == [0, 2, 2, 2, 1]
  expect share_lines([1, 9, 2, 9, 1], 2, 7) == [0, 3, 2, 2, 0]
  expect share_lines([1, 9, 1, 1], 3, 7) == [0, 5, 1, 1]
  expect share_lines([1, 9, 1], 1, 7) == [0, 7, 0]
}
