// Compares the grid that's drawn with one that a plain model wraps and cuts.
import random
import system { FakeDisk }
import ./app { App }
import ./arrows
import ./markdown
import ./plain_wrapping
import ./random_examples { crowded_example, formula_example }
import ./screen { app_for, app_of, cell, type_into }

with Fs, Disk = FakeDisk.new()

// One line of the grid, without its row's number, and the part of a cell's text that's on it.
data PlainLine { chars: List<Char>, text: Text }

// The first `count` lines of the rows, without their numbers, padded to the terminal's width. The
// terminal has to be tall enough to show everything.
fn row_chars(edit app: App, count: Int, size: (Int, Int)) -> List<List<Char>> {
  screen = type_into(edit app, "", size)
  lines = copy screen.row_lines()[..count]
  if screen.lines()[4..4 + count] != lines { panic("the rows don't begin on the fifth line") }
  lines.map(line => copy line.pad_end(size.0).char_list()[5..])
}

// What a view from `left` to `end` shows of a whole line, which has `text` in one of its cells.
fn cut_line(line: [Char], text: Str, left: Int, end: Int) -> List<Char> {
  chars = text.char_list()
  start = List
      .filled_by(line.size, at => at)
      .first_where(at => line[at..].first_items(chars.size) == chars)
    else panic("it has no such text")
  var part = copy line[left..end]
  if start < left < start + chars.size { part[0] = '…' }
  if start < end < start + chars.size { part[end - left - 1] = '…' }
  part
}

// The lines of the grid's steps before any scrolling, if the terminal is this wide. The arrows'
// lanes are taken from a screen on which nothing is wrapped.
fn plain_grid(edit app: App, width: Int) -> List<PlainLine> {
  steps = copy app.example().steps
  var columns = List.filled_by(app.column_count(), column => List.filled(1, "T{column + 1}"))
  for row, step in steps {
    columns[step.transaction].push("T{step.transaction + 1}_(aborted)")
    columns[step.transaction].push(cell(app, row + 1))
  }

  lanes_size = arrows.width(app.arrows)
  widths = plain_wrapping.column_widths(columns, width - 5 - 3 * columns.size - lanes_size)
  lanes_left = plain_wrapping.column_widths(columns, 9999).sum() + 3 * columns.size
  var lines = List<PlainLine>()
  for row, wide in row_chars(edit app, steps.size, (5 + lanes_left + lanes_size, 60)) {
    (column, lanes) = (steps[row].transaction, copy wide[lanes_left..])
    wrapped = plain_wrapping.wrap(cell(app, row + 1), widths[column])
    for at, text in wrapped {
      cells = List.filled_by(widths.size, other => if other == column { text } else { "" })
      var chars = List
        .filled_by(widths.size, other => " {cells[other].pad_end(widths[other])} │")
        .join("")
        .char_list()
      if at < wrapped.size - 1 {
        chars.append(lanes.map(char => if char is '│' | '╯' | '┴' { '│' } else { ' ' }))
      } else {
        text_end = widths[..column].sum() + 3 * column + 1 + text.char_count()
        if lanes.has('─') {
          for x in text_end + 1..chars.size { chars[x] = '─' }
        }

        chars.extend(lanes)
      }

      lines.push(PlainLine { chars, text: text.trim() })
    }
  }

  lines
}

// Whether the screen has those lines, at some distance from their left, with "…" at each cut.
fn shows_plain_grid(edit app: App, lines: [PlainLine], width: Int) -> Bool {
  shown = row_chars(edit app, lines.size, (width, lines.size + 20))
  total = lines.first()?.chars.size else return true
  size = min(total, width - 5)
  List.filled_by(total - size + 1, left => left).any(left => {
    List.filled_by(lines.size, at => at).all(at => {
      shown[at][..size] == cut_line(lines[at].chars, lines[at].text, left, left + size)
    })
  })
}

test "→ brings into view all of the grid and the arrows that a wide screen shows" {
  seed = each(0..30)
  width = 30 + 2 * seed
  var app = app_of(crowded_example(u64(seed), 8))
  whole = row_chars(edit app, app.example().steps.size, (400, 60))
  var is_seen = List.filled(whole[0].size, false)
  for _ in 0..app.column_count() + app.arrows.size {
    part = row_chars(edit app, whole.size, (width, 60))
    for left in 0..=is_seen.size - part[0].size {
      end = left + part[0].size
      if List.filled_by(whole.size, row => cut_line(whole[row], cell(app, row + 1), left, end))
          == part {
        for at in left..end {
          if part.all(row => row[at - left] != '…') { is_seen[at] = true }
        }
      }
    }

    _ = type_into(edit app, "l")
  }

  for at, was_seen in is_seen { expect was_seen or whole.all(row => row[at] == ' ') }
}

test "at any width, each line of a cell is whole, out of view, or has … where it's cut" {
  script = List.filled_by(6, at => "{at + 1} read balance").join("; ")
  var app = app_for(script, initial: "balance=1000000")
  width = each(40..=80)
  lines = plain_grid(edit app, width)
  expect lines.map(line => line.text).join("/")
    == List.filled(6, "read balance/→ 1000000").join("/")
  for column in 0..=6 {
    for row in [column, 6] {
      app.move_to(row, column)
      expect shows_plain_grid(edit app, lines, width)
    }
  }
}

test "any grid is drawn as the plain model wraps it, at any width" (seed: u64) {
  var rng = random.new(seed), app = app_of(formula_example(seed))
  (before, width) = (markdown.write(app.analysis), 20 + rng.below(130))
  lines = plain_grid(edit app, width)
  for _ in 0..app.column_count() + 2 {
    expect shows_plain_grid(edit app, lines, width)
    app.move_right()
  }

  expect markdown.write(app.analysis) == before
}
