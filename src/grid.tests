// How the grid is drawn: its arrows, its wrapped cells, and how it scrolls to the cursor.
import io
import random
import system { FakeDisk }
import ./random_examples { crowded_example, formula_example }
import ./samples { lost_update, read_only_anomaly }
import ./screen {
  app_for, app_of, cell, deposit_app, escape, formula_keys, open_text, screen_after, shipped_app,
  type_into, type_with, viewing_keys,
}

with Fs, Disk = FakeDisk.new()

fn grid_text(edit app: App, keys: Str, width: Int = 80) -> Text {
  type_into(edit app, keys, (width, 40)).grid_lines().join("\n")
}

// The lines of each step's cell, for a grid that isn't scrolled.
fn drawn_cells(edit app: App, width: Int = 80) -> List<List<Text>> {
  var cells = List<List<Text>>()
  for line in type_into(edit app, "G", (width, 40)).row_lines() {
    parts = line.split_text("│").map(part => "{part}")
    if not parts[0].is_blank() { cells.push([]) }
    step = app.example().steps.get(cells.size - 1) else return cells[..cells.size - 1]
    cells[cells.size - 1].push(parts[step.transaction + 1].cut_text("─").0[1..].trim_end())
  }

  panic("the spare row isn't in view")
}

// The number of each row that's wrapped, and its lines with "/" between them.
fn wrapped_rows(edit app: App, width: Int = 80) -> List<Text> {
  var rows = List<Text>()
  for row, lines in drawn_cells(edit app, width) {
    if lines.size > 1 { rows.push("{row + 1}: {lines.join("/")}") }
  }

  rows
}

fn long_sum(terms: Int) -> App {
  app_for("1 read x; 1 write y=x{"+x".repeat(terms - 1)}", initial: "x=1")
}

// T1 to T5 each read the balance, and then each in turn adds 10 and commits.
fn five_deposits() -> App {
  reads = List.filled_by(5, at => "{at + 1} read balance")
  writes = List.filled_by(5, at => "{at + 1} write balance=balance+10; {at + 1} commit")
  app_for((reads + writes).join("; "), initial: "balance=1000")
}

// Arrows.

test "each dependency is an arrow between two cells" {
  lines = screen_after(lost_update, "").lines()
  expect lines[2..11].join("\n") == """
        │ T1           │ T2           │ T3 │
    ────┼──────────────┼──────────────┼────┼
      1 │ read x → 0   │              │    │
      2 │              │ read x → 0 ─────────rw╮
      3 │ write x = 1 ────────────────────────◀┴─ww╮
      4 │              │ write x = 2 ─────────────◀╯
      5 │ commit       │              │    │
      6 │              │ commit       │    │
      7 │              │              │    │
    """
}

test "arrows that don't fit are marked, and scroll into view" {
  expect not screen_after(lost_update, "", (48, 24)).contains("more ▶")
  expect screen_after(lost_update, "", (47, 24)).contains("more ▶")
  expect screen_after(lost_update, "ll", (47, 24)).contains("◀┴─ww╮")
}

test "→ reaches the farthest arrows of four transactions on three items" {
  reads = List.filled_by(4, at => ["x", "y", "z"].map(item => "{at + 1} read {item}").join("; "))
  writes = reads.map(script => script.replace("read", "write").replace(";", "=1;") + "=1")
  commits = List.filled_by(4, at => "{at + 1} commit")
  script = (reads + writes + commits).join("; ")
  expect screen_after(script, "l".repeat(4)).contains("more ▶")
  expect not screen_after(script, "l".repeat(30) + each("", "k")).contains("more ▶")

  // ← or an edit goes straight back to the cursor.
  keys = each("h", "m", "c")
  expect screen_after(script, "l".repeat(30) + keys).text()
    == screen_after(script, "l".repeat(4) + keys).text()
}

// Wrapping.

test "the lost deposit is wrapped to fit 80 columns, wherever the cursor is" {
  var app = shipped_app("lost-deposit.md")
  expect grid_text(edit app, "l".repeat(each(0..6))) == """
        │ T1                           │ T2                           │ T3 │
    ────┼──────────────────────────────┼──────────────────────────────┼────┼
      1 │ read balance → 100           │                              │    │
      2 │                              │ read balance → 100 ─────────────────rw╮
      3 │ write balance = balance + 10 │                              │    │   │
        │   → 110 ────────────────────────────────────────────────────────────◀┴─ww╮
      4 │ commit                       │                              │    │       │
      5 │                              │ write balance = balance + 20 │    │       │
        │                              │   → 120 ─────────────────────────────────◀╯
      6 │                              │ commit                       │    │
      7 │                              │                              │    │
    """

  titles = type_into(edit app, "", (80, 40)).grid_lines()[..2].join("\n")
  for row in 0..7 {
    expect grid_text(edit app, "g" + "j".repeat(row)).starts_with(titles)
  }
}

test "the widths follow the terminal's, and an example that fits isn't wrapped" {
  var app = shipped_app("lost-deposit.md")
  narrow = drawn_cells(edit app)
  expect drawn_cells(edit app, 91) == narrow
  expect wrapped_rows(edit app, 92).is_empty()
  expect grid_text(edit app, "", 92) == grid_text(edit app, "", 200)

  app = shipped_app(
    each(
      "blind-write.md",
      "lost-update.md",
      "read-only-anomaly.md",
      "read-skew.md",
      "write-skew.md",
    )
  )
  expect grid_text(edit app, "") == grid_text(edit app, "", 200)
}

test "a wrapped cell is one row to the cursor, and its export isn't wrapped" {
  var (app, file) = open_text(samples.shipped_text("lost-deposit.md"))
  both: List<Text> = ["write balance = balance + 10", "→ 110"]
  expect type_with(edit app, edit file, "gjj", (80, 40)).highlighted_lines() == both
  expect type_with(edit app, edit file, "j", (80, 40)).highlighted_lines() == ["commit"]
  expect type_with(edit app, edit file, "k", (80, 40)).highlighted_lines() == both
  _ = type_with(edit app, edit file, "\r", (80, 40))
  expect app.typed == "write balance = balance + 10"
  expect type_with(edit app, edit file, "{escape}e", (80, 40)).contains("Exported to a.md")
  expect io.read_text("a.md") == samples.shipped_text("lost-deposit.md")
}

test "a write skew is wrapped before its minus, and other arrows run past a wrapped row" {
  reads = "1 read checking; 1 read savings; 2 read checking; 2 read savings"
  writes = "1 write checking=checking-150; 2 write savings=savings-150"
  var app = app_for("{reads}; {writes}; 1 commit; 2 commit", :snapshot, "checking=100, savings=100")
  expect type_into(edit app, "", (80, 40)).grid_lines()[3..11].join("\n") == """
      2 │ read savings → 100 ────────────────────────────────────────────────────rw╮
      3 │                              │ read checking → 100 ────────────────rw╮   │
      4 │                              │ read savings → 100           │    │   │   │
      5 │ write checking = checking    │                              │    │   │   │
        │   - 150 → -50 ──────────────────────────────────────────────────────◀╯   │
      6 │                              │ write savings = savings      │    │       │
        │                              │   - 150 → -50 ───────────────────────────◀╯
      7 │ commit                       │                              │    │
    """
}

test "three transactions with formulas fit 80 columns" {
  var app = app_for(read_only_anomaly, :snapshot)
  expect wrapped_rows(edit app)
    == ["4: write savings/  = savings + 20/  → 20", "9: write checking/  = checking - 11/  → -11"]
  expect not grid_text(edit app, "").contains("more ▶")
}

test "a long formula takes all the room that there is" {
  var app = long_sum(30)
  expect wrapped_rows(edit app) == ["2: write y = x{" + x".repeat(14)}/ {" + x".repeat(15)} → 30"]
}

test "a number is never broken, and is whole while the cursor is on it" {
  var app = app_for("1 read x; 2 read x; 3 read x", initial: "x={Int.max_value()}")
  expect grid_text(edit app, "").contains("more ▶")
  for keys in ["g", "jl", "jl"] {
    expect type_into(edit app, keys, (80, 40)).highlighted_lines()
      == ["read x", "→ 9223372036854775807"]
  }

  expect grid_text(edit app, "").contains("│…372036854775807 │")
}

// Wrapped rows in a short terminal.

test "a short terminal has all of the cursor's wrapped row, and three whole rows from 14 up" {
  var app = each(deposit_app(), app_for(read_only_anomaly, :snapshot))
  (height, cells) = (each(12..=20), drawn_cells(edit app))
  for row, step in copy app.example().steps {
    app.move_to(row, step.transaction)
    screen = type_into(edit app, "", (80, height))
    expect screen.highlighted_lines() == cells[row].map(line => "{line.trim()}")
    expect screen.row_numbers().has(row + 1)
      and screen.row_numbers().size >= if height < 14 { 1 } else { 3 }
    expect screen.contains("Not serializable") and screen.contains("q quit")
    if height >= 14 {
      expect screen.row_lines().size
        == screen.row_numbers().sum(number => cells.get(number - 1)?.size else 1)
    }
  }
}

test "a cell that's taller than the screen shows its first lines, … and its result" {
  var app = long_sum(1000)
  lines = type_into(edit app, "k", (80, each(12, 24))).highlighted_lines()
  expect lines[0].starts_with("write y = x + x") and lines[lines.size - 1].ends_with("+ x → 1000")
  expect lines[lines.size - 2].ends_with("+ x…") and lines.count(line => line.contains("…")) == 1

  // Beside the cursor, it doesn't crowd out the rest of the screen.
  screen = type_into(edit app, each("k", "j"))
  expect screen.row_numbers() == [1, 2, 3]
  expect ["Reads see", "Final", "+ x…", "→ 1000"].all(text => screen.contains(text))
}

test "whatever is typed among wrapped rows, the cursor's row is in view and whole" (seed: u64) {
  var rng = random.new(seed), app = app_of(formula_example(seed))
  groups = formula_keys.split(' ').list()
  for _ in 0..20 {
    _ = type_into(edit app, groups[rng.below(groups.size)] + escape)
    (width, height) = (40 + rng.below(60), 12 + rng.below(10))
    whole = type_into(edit app, "", (width, 80)).highlighted_lines()
    screen = type_into(edit app, "", (width, height))
    expect screen.row_numbers().has(app.row + 1) and screen.contains(" r read")
    if whole.size <= 4 {
      expect screen.highlighted_lines() == whole
      if height >= 14 {
        expect screen.row_numbers().size >= min(3, app.example().steps.size + 1)
      }
    }
  }
}

// Scrolling.

test "the cursor stays in view in a tall, wide grid" {
  script = List.filled_by(60, at => "{at / 3 + 1} write x={at}").join("; ")
  expect screen_after(script, "g").highlighted_lines() == ["write x = 0"]
  expect screen_after(script, "k" + "l".repeat(19)).highlighted_lines() == ["write x = 59"]
}

test "a grid that's scrolled down shows the same rows as a tall screen" {
  var app = app_of(crowded_example(u64(each(0..10)), 8))
  keys = "k".repeat(each(0, 8))
  part = type_into(edit app, keys, (400, 20)).row_lines()
  whole = type_into(edit app, "", (400, 60)).row_lines()
  expect 0 < part.size < whole.size
  expect part[0] != whole[0] and whole.join("\n").contains(part.join("\n"))
}

test "a side of the view that cuts a cell leaves … at the cut, under the cursor too" {
  script = "1 write x=123456; 2 write x=123456"
  expect screen_after(script, "g", (22, 24)).contains("  1 │ write x = 123456\n")
  expect screen_after(script, "g", (21, 24)).contains("  1 │ write x = 1234…\n")
  expect screen_after(script, "g", (21, 24)).highlighted_lines() == ["write x = 1234…"]
  expect screen_after(script, "ll", (35, 24)).contains("  1 │…456 │")
}

test "after scrolling to the arrows, Enter shows the cell that it edits" {
  var app = five_deposits()
  at_first_read = grid_text(edit app, "g")
  expect ["│ T1 ", "  1 │ read balance ", "│   → 1000 "].all(text => at_first_read.contains(text))

  at_arrows = grid_text(edit app, "l".repeat(12))
  expect not at_arrows.contains("T1")
  for keys in ["\r", escape, "jk"] { expect grid_text(edit app, keys) == at_first_read }
  expect grid_text(edit app, "l".repeat(12)) == at_arrows
}

test "the cell that Enter edits isn't cut, in a terminal that has room for it" {
  var app = shipped_app("lost-deposit.md")
  for keys in ["gllll\r", "\r"] {
    screen = type_into(edit app, keys, (50, 24))
    expect screen.contains("  1 │ read balance ") and screen.contains("│   → 100 ")
  }

  expect app.prompt is none and app.example() == deposit_app().example()
}

test "whatever is typed, however far the view has scrolled, the cursor's step is in view" {
  seed = u64(each(0..40))
  var rng = random.new(seed)
  var app = app_of(formula_example(seed))
  groups = "{formula_keys} {viewing_keys}".split(' ').map(keys => "{keys}")
  for _ in 0..30 {
    scrolling = if rng.below(2) == 0 { "{escape}{escape}" + "l".repeat(20) } else { "" }
    keys = scrolling + groups[rng.below(groups.size)]
    (width, height) = (45 + rng.below(40), 12 + rng.below(10))
    lines = type_into(edit app, keys, (width, height)).highlighted_lines()
    if app.dialog is not none or app.example().steps.get(app.row)?.transaction != app.column {
      continue
    }

    // Each of these screens is wide enough for any piece, and tall enough for four lines.
    whole = type_into(edit app, "", (width, 80)).highlighted_lines()
    expect whole.join(" ") == cell(app, app.row + 1)
    expect if whole.size <= 4 { lines == whole } else { lines[0] == whole[0] }
  }
}
