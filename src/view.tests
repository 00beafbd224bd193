import random
import system { FakeDisk }
import ./arrows
import ./example { Example }
import ./markdown
import ./model
import ./samples { example_of, lost_update, read_only_anomaly, ring }
import ./screen {
  Screen, app_for, app_of, cell, deposit_app, erase_line, escape, example_after, formula_keys,
  open_text, roomy, screen_after, shipped_app, type_into, type_with, viewing_keys,
}

with Fs, Disk = FakeDisk.new()

test "a lost update can be typed in" {
  expect example_after("", "rx\rlrx\rhwx=1\rlwx = 2\rhclc") == example_of(lost_update)
}

test "a new step goes at the cursor, and pushes the rest down" {
  expect example_after("1 read x; 1 commit", "klwy=1\r")
    == example_of("1 read x; 2 write y=1; 1 commit")
}

test "m changes what the reads see" {
  script = "1 read y; 2 write x=7; 2 commit; 1 read x"
  expect screen_after(script, each("", "mm")).contains("read x → 7")
  expect screen_after(script, "m").contains("read x → 0")
  expect screen_after(script, "m").contains("Reads see a snapshot")
}

test "a step can't go below its transaction's end, or an end above a step" {
  keys = each("r", "w", "rx\r", "wx=3\r", "c", "gc", "ga")
  expect screen_after(lost_update, keys).contains("T1 can't have a step below its commit or abort.")
  expect example_after(lost_update, keys) == example_of(lost_update)
  expect not screen_after(lost_update, "{keys}k").contains("can't")
}

test "a on a commit turns it into an abort" {
  expect example_after("1 read x; 1 commit", "ka") == example_of("1 read x; 1 abort")
}

test "a mistake at a prompt can be corrected or canceled" {
  expect screen_after("", "wx\r").contains("Give a name and a value")
  expect example_after("", "wx\r=3\r") == example_of("1 write x=3")
  expect example_after("", "wq{escape}ry\r") == example_of("1 read y")
}

test "the cursor stays in view in a tall, wide grid" {
  script = List.filled_by(60, at => "{at / 3 + 1} write x={at}").join("; ")
  expect screen_after(script, "g").highlighted_lines() == ["write x = 0"]
  expect screen_after(script, "k" + "l".repeat(19)).highlighted_lines() == ["write x = 59"]
}

test "the verdict follows each edit" {
  script = "1 read x; 2 write x=1; 2 commit; 1 read x"
  expect screen_after("", "").contains("Nothing has committed yet.")
  expect screen_after(script, "").contains("Serializable, in the order T2.")
  expect screen_after(script, "cm").contains("Serializable, in the order T1, T2.")

  screen = screen_after(script, "c")
  expect screen.contains("Not serializable") and screen.contains("cycle is T1 → T2 → T1:")
  expect screen.contains("T1 -rw→ T2: row 1 reads x = 0, and row 2 replaces it with 1")
  expect screen.contains("T2 -wr→ T1: row 2 writes x = 1, and row 4 reads it")
  expect screen.contains("Initial   x = 0") and screen.contains("Final     x = 1")
}

test "a cycle that does no harm, or that can't be judged, isn't called offending" {
  harmless = screen_after("1 read x; 2 write x=0; 2 commit; 1 read x; 1 commit", "")
  expect harmless.contains("Serializable, in the order") and harmless.contains("despite the cycle")
  expect screen_after(samples.hard_search(30), "").contains("Undecided")
}

test "a read says where its value came from" {
  script = "1 read x; 2 write x=1; 2 read x; 2 commit; 1 read x"
  expect screen_after(script, "g").contains("Row 1 sees the initial value.")
  expect screen_after(script, "gjj").contains("Row 3 sees its transaction's own write in row 2.")
  expect screen_after(script, "k").contains("Row 5 sees T2's committed write in row 2.")
}

test "each dependency is an arrow between two cells" {
  lines = screen_after(lost_update, "").lines()
  expect lines[2..11].join("\n") == """
        │ T1           │ T2           │ T3 │
    ────┼──────────────┼──────────────┼────┼
      1 │ read x → 0   │              │    │
      2 │              │ read x → 0 ─────────rw╮
      3 │ write x = 1 ────────────────────────◀┴─ww╮
      4 │              │ write x = 2 ─────────────◀╯
      5 │ commit       │              │    │
      6 │              │ commit       │    │
      7 │              │              │    │
    """
}

test "arrows that don't fit are marked, and scroll into view" {
  expect not screen_after(lost_update, "", (48, 24)).contains("more ▶")
  expect screen_after(lost_update, "", (47, 24)).contains("more ▶")
  expect screen_after(lost_update, "ll", (47, 24)).contains("◀┴─ww╮")
}

test "Enter changes the step in the cursor's row" {
  expect example_after("2 write x=1", "k\r5\r") == example_of("2 write x=15")
  expect example_after("2 write x=1", "k\r{erase_line}read y\r") == example_of("2 read y")
  expect example_after(lost_update, "g\r{erase_line}commit\r") == example_of(lost_update)
}

test "a step can be moved or deleted" {
  script = "1 read x; 2 read y"
  expect example_after(script, each("gJ", "kK")) == example_of("2 read y; 1 read x")
  expect example_after(script, "gLL") == example_of("3 read x; 2 read y")
  expect example_after(script, "kH") == example_of("1 read x; 1 read y")
  expect example_after(script, "gd") == example_of("2 read y")
}

test "a step can't be moved off the grid, or past its transaction's end" {
  script = "1 read x; 1 commit; 2 read y"
  expect example_after(script, each("gK", "gH", "kJ", "gJ", "kH", "d", "K", "\r"))
    == example_of(script)
}

test "i sets the initial values" {
  screen = screen_after("1 read x", "i{erase_line}x=100, y=-5\r")
  expect screen.contains("read x → 100") and screen.contains("Initial   x = 100, y = -5")
  expect example_after("1 read x", "i\r") == example_of("1 read x")
}

test "every kind of edit can be undone and redone" {
  keys = each("gd", "gJ", "gL", "m", "ny", "i5\r", "g\ry\r", "llc", "gwy=1\r")
  expect example_after(lost_update, keys) != example_of(lost_update)
  expect example_after(lost_update, "{keys}u") == example_of(lost_update)
  expect example_after(lost_update, "{keys}uU") == example_after(lost_update, keys)
  expect screen_after(lost_update, "{keys}umU").contains("nothing to redo")
}

const key_groups =
  "h j k l g G H J K L c a d m n ny u U ? \t o rx\r ry\r wx=1\r wy=2\r i \r \r7\r é \x1b"

test "whatever is typed, on any size of screen, the verdict is that of the grid" (
  choices: [u8],
  width: u8,
  height: u8,
) {
  groups = key_groups.split(' ').list()
  var app = app_for(lost_update)
  for choice in choices.first_items(40) {
    _ = type_into(edit app, groups[choice % groups.size], (width, height % 40))
    expect app.row <= app.example().steps.size and app.column < app.column_count()
    expect app.analysis.verdict == analysis.analyze(app.example()).verdict
    expect app.arrows.value == arrows.lay_out(app.analysis)
    expect app.extents.value == App.new(app.analysis).extents.value
  }
}

test "? shows the keys, which do nothing until it's closed" {
  expect screen_after("", "?").contains("replaces what the other read")
  expect example_after("", "?c{escape}a") == example_of("1 abort")
}

test "Tab lists the links of a cycle that's too long for the main screen" {
  expect screen_after(ring(6), "").contains("and 3 more links")
  expect screen_after(ring(6), "\t").contains("T2 -rw→ T1: row 2 reads k1 = 0")
}

test "a long path leaves room for what reads see" {
  var app = app_for(""), file = document.open("a.md", "some/folder/{"long".repeat(20)}.md").0
  screen = type_with(edit app, edit file, "m")
  expect screen.contains("transaction's start") and screen.contains("…*")
}

table Move      | keys: Str {
  add_read      | "Grx\r"
  toggle        | "m"
  begin_anew    | "ny"
  undo          | "u"
  redo          | "U"
  export        | "e\x1b"
  export_anyway | "ey"
  add_notes     | ""  // Somebody else edits the file.
}

test "e writes what's on the screen, and only y lets it replace notes or another example" (
  seed: u64,
) {
  var rng = random.new(seed), app = app_for(""), file = document.open("a.md", "a.md").0

  // The model names each example by the turn at which it was begun.
  var current = 0, past = List<Int>(), future = List<Int>(), held = "", owner: Int? = none
  for turn in 1..=40 {
    move = Move.all[rng.below(Move.all.size)]
    before = copy app.example()
    _ = type_with(edit app, edit file, move.keys)
    match move {
      :add_read | :toggle | :begin_anew => {
        if app.example() != before {
          past.push(current)
          future.clear()
        }

        if move is :begin_anew { current = turn }
      }
      :undo => if past.pop() is some(name) { future.push(replace(edit current, name)) }
      :redo => if future.pop() is some(name) { past.push(replace(edit current, name)) }
      :export | :export_anyway => {
        shown = markdown.write(analysis.analyze(app.example()))
        if move is :export_anyway or held.is_empty() or held == shown or owner == current {
          held = shown
          owner = current
        }
      }
      :add_notes => {
        held.add("My notes.\n")
        owner = none
        io.save("a.md", held)
      }
    }

    expect (io.read_text("a.md") catch io.Error { reason: :missing, .. } { "" }) == held
  }
}

test "→ reaches the farthest arrows of four transactions on three items" {
  reads = List.filled_by(4, at => ["x", "y", "z"].map(item => "{at + 1} read {item}").join("; "))
  writes = reads.map(script => script.replace("read", "write").replace(";", "=1;") + "=1")
  commits = List.filled_by(4, at => "{at + 1} commit")
  script = (reads + writes + commits).join("; ")
  expect screen_after(script, "l".repeat(4)).contains("more ▶")
  expect not screen_after(script, "l".repeat(30) + each("", "k")).contains("more ▶")

  // ← or an edit goes straight back to the cursor.
  keys = each("h", "m", "c")
  expect screen_after(script, "l".repeat(30) + keys).text()
    == screen_after(script, "l".repeat(4) + keys).text()
}

// The first `count` lines of the rows, without their numbers, padded to the terminal's width. The
// terminal has to be tall enough to show everything.
fn row_chars(edit app: App, count: Int, size: (Int, Int)) -> List<List<Char>> {
  screen = type_into(edit app, "", size)
  lines = copy screen.row_lines()[..count]
  if screen.lines()[4..4 + count] != lines { panic("the rows don't begin on the fifth line") }
  lines.map(line => copy line.pad_end(size.0).char_list()[5..])
}

// What a view from `left` to `end` shows of a whole line, which has `text` in one of its cells.
fn cut_line(line: [Char], text: Str, left: Int, end: Int) -> List<Char> {
  chars = text.char_list()
  start = List
      .filled_by(line.size, at => at)
      .first_where(at => line[at..].first_items(chars.size) == chars)
    else panic("it has no such text")
  var part = copy line[left..end]
  if start < left < start + chars.size { part[0] = '…' }
  if start < end < start + chars.size { part[end - left - 1] = '…' }
  part
}

test "→ brings into view all of the grid and the arrows that a wide screen shows" {
  seed = each(0..30)
  width = 30 + 2 * seed
  var app = app_of(model.crowded_example(u64(seed), 8))
  whole = row_chars(edit app, app.example().steps.size, (400, 60))
  var is_seen = List.filled(whole[0].size, false)
  for _ in 0..app.column_count() + app.arrows.size {
    part = row_chars(edit app, whole.size, (width, 60))
    for left in 0..=is_seen.size - part[0].size {
      end = left + part[0].size
      if List.filled_by(whole.size, row => cut_line(whole[row], cell(app, row + 1), left, end))
          == part {
        for at in left..end {
          if part.all(row => row[at - left] != '…') { is_seen[at] = true }
        }
      }
    }

    _ = type_into(edit app, "l")
  }

  for at, was_seen in is_seen { expect was_seen or whole.all(row => row[at] == ' ') }
}

test "a side of the view that cuts a cell leaves … at the cut, under the cursor too" {
  script = "1 write x=123456; 2 write x=123456"
  expect screen_after(script, "g", (22, 24)).contains("  1 │ write x = 123456\n")
  expect screen_after(script, "g", (21, 24)).contains("  1 │ write x = 1234…\n")
  expect screen_after(script, "g", (21, 24)).highlighted_lines() == ["write x = 1234…"]
  expect screen_after(script, "ll", (35, 24)).contains("  1 │…456 │")
}

test "a grid that's scrolled down shows the same rows as a tall screen" {
  var app = app_of(model.crowded_example(u64(each(0..10)), 8))
  keys = "k".repeat(each(0, 8))
  part = type_into(edit app, keys, (400, 20)).row_lines()
  whole = type_into(edit app, "", (400, 60)).row_lines()
  expect 0 < part.size < whole.size
  expect part[0] != whole[0] and whole.join("\n").contains(part.join("\n"))
}

test "the cycle's links are named and marked, and Tab lists the others too" {
  var app = app_for(
    "1 write y=1; 1 commit; 2 read y; 2 read x; 3 read x; 2 write x=1; 3 write x=2; 2 commit; 3 commit"
  )
  cycle = ["T2 -ww→ T3: row 6 writes x = 1", "T3 -rw→ T2: row 5 reads x = 0"]
  other = "T1 -wr→ T2: row 1 writes y = 1"
  screen = type_into(edit app, "")
  expect cycle.all(link => screen.contains(link)) and not screen.contains(other)
  expect app.arrows.all(arrow => arrow.is_in_cycle == (arrow.link.item == "x"))

  list = type_into(edit app, "\t")
  expect cycle.all(link => list.contains(link)) and list.contains(other)
}

const unexported = "haven't been exported"

test "n asks about an example that hasn't been exported, and can be undone" {
  var app = app_for(""), file = document.open("a.md", "a.md").0
  expect type_with(edit app, edit file, "rx\rn").contains(unexported)
  screen = type_with(edit app, edit file, each(escape, "n"))
  expect screen.contains("read x → 0") and not screen.contains(unexported)

  _ = type_with(edit app, edit file, "ny")
  expect app.example() == Example.new() and Fs.files.is_empty()
  expect type_with(edit app, edit file, "u").contains("read x → 0")
  expect type_with(edit app, edit file, "q").contains("Quit?")
}

test "n and e export the example, and then start a new one" {
  var app = app_for(""), file = document.open("a.md", "a.md").0
  _ = type_with(edit app, edit file, "rx\rne")
  expect io.read_text("a.md").contains("read x → 0") and app.example() == Example.new()
  expect not type_with(edit app, edit file, "n").contains(unexported)
}

test "n doesn't ask about an example that has just been opened" {
  var (app, file) = open_text(samples.shipped_text("write-skew.md"))
  expect not type_with(edit app, edit file, "n").contains(unexported)
  expect app.example().steps.is_empty()
}

test "n asks about initial values with no steps, but not about the mode alone" {
  expect screen_after("", "ix=1\rn").contains(unexported)
  expect not screen_after("", each("mn", "mix=0\rn")).contains(unexported)
}

test "the example stays if n's export has to ask about replacing the file" {
  annotated = samples.shipped_text("lost-update.md") + "\nMy notes.\n"
  var (app, file) = open_text(annotated)
  var switched = copy app.example()
  switched.isolation = :snapshot
  expect type_with(edit app, edit file, "mne").contains("Replace the file?")

  answer = each(escape, "y")
  _ = type_with(edit app, edit file, answer)
  expect app.example() == switched and app.dialog is none
  expect io.read_text("a.md")
    == if answer == "y" { markdown.write(app.analysis) } else { annotated }
}

test "the example stays if n's export fails" {
  Fs.free_bytes = 0
  screen = screen_after("", "rx\rne")
  expect screen.contains("Not exported") and screen.contains("read x → 0")
}

fn example_in_file() -> Example {
  held = io.read_text("a.md") catch io.Error { reason: :missing, .. } { return Example.new() }
  markdown.parse(held).outcome.example
}

const leaving_keys = "n n n q q e e y \x1b u U m gd Grx\r i\x15x=1\r i\x15\r"

test "an example is only taken away if it's in the file, it's blank, or I said y when asked" {
  var rng = random.new(u64(each(0..40))), app = app_for(""), file = document.open("a.md", "a.md").0
  groups = leaving_keys.split(' ').list()
  var is_asking = false, asked_by = ""
  for _ in 0..60 {
    Fs.free_bytes = 1_000_000
    if rng.below(8) == 0 and io.exists("a.md") {
      io.save("a.md", io.read_text("a.md") + "\nNote.\n")
    }

    if rng.below(5) == 0 { Fs.free_bytes = 0 }

    keys = groups[rng.below(groups.size)]
    (before, number, had_dialog) = (copy app.example(), app.example_number, app.dialog is not none)
    was_asking = copy is_asking
    is_blank = before.steps.is_empty() and before.initial_values.is_empty()
    screen = type_with(edit app, edit file, keys)
    is_asking = screen.contains(unexported)

    is_cleared = app.example_number != number and keys != "u" and keys != "U"
    is_saved = before == example_in_file()
    if is_cleared or screen.has_quit { expect is_saved or is_blank or (was_asking and keys == "y") }

    // Each key does what it's for as soon as it may, and otherwise asks or leaves the example
    // alone.
    if not had_dialog and keys is "n" | "q" {
      asked_by = keys
      may_go = is_saved or (is_blank and keys == "n")
      expect (is_cleared, screen.has_quit) == (may_go and keys == "n", may_go and keys == "q")
      expect is_asking == not may_go
    } else if was_asking {
      may_go = keys == "y" or (keys == "e" and is_saved)
      expect (is_cleared, screen.has_quit)
        == (may_go and asked_by == "n", may_go and asked_by == "q")
    }

    if had_dialog and not is_cleared { expect app.example() == before }
  }
}

test "a short terminal shows the cursor's row, the titles and the verdict" {
  var app = shipped_app(each("read-only-anomaly.md", "lost-update.md"))
  (height, least_rows) = each((14, 3), (12, 1))
  links = (app.analysis.verdict.cycle() else []).map(link => {
    wording.link_text(app.analysis.outcome, link)
  })

  for row in 0..=app.example().steps.size {
    for keys in [if row == 0 { "g" } else { "j" }, "r", escape] {
      screen = type_into(edit app, keys, (80, height))
      expect screen.row_numbers().has(row + 1) and screen.row_numbers().size >= least_rows
      expect screen.contains("│ T1 ") and screen.contains("│ T2 ")
      expect screen.contains("Not serializable") and screen.contains("Tab lists")
      expect screen.contains("T1 reads:") == (keys == "r")
    }
  }

  list = type_into(edit app, "\t", (80, height))
  expect links.size >= 2 and links.all(link => list.contains(link))
}

fn without_spaces(text: Str) -> Text { text.words().map(word => "{word}").join("") }

test "from 12 rows up, all that an edit needs is in view, whatever is typed" {
  (height, kind) = (each(12..=25), each(0..8))
  seed = u64(8 * height + kind)
  var rng = random.new(seed)
  var app = app_of(match kind {
    0 => Example.new()
    1 => model.random_example(seed)
    2 => model.crowded_example(seed, 6)
    else => example_of(ring(kind - 1))
  })

  // A long name makes the notice of an export wrap, onto several rows.
  var file = document.open("a.md", "my folder/".repeat(rng.below(16)) + "a.md").0
  groups = viewing_keys.split(' ').list()
  for _ in 0..25 {
    screen =
      type_with(edit app, edit file, groups[rng.below(groups.size)], (40 + rng.below(60), height))
    (titles, rows) = (screen.grid_lines()[0], screen.row_numbers())
    title = " {notation.transaction_name(app.column)} "
    expect rows.has(app.row + 1)
    expect titles.starts_with("    │") and titles.contains(title)
    expect screen.contains(wording.headline(app.analysis.verdict).first_bytes(30))
    if height >= 14 { expect rows.size >= min(3, app.example().steps.size + 1) }
    if app.prompt is not none { expect screen.contains("Esc cancels") }
    if app.notice is some(:done(text) | :refused(text)) {
      expect without_spaces(screen.text()).contains(without_spaces(text))
    }

    // No link is left out unmentioned, and none is shown at the cost of anything else.
    cycle = app.analysis.verdict.cycle() else []
    shown = cycle.count(link => {
      screen.contains(wording.link_text(app.analysis.outcome, link).first_bytes(30))
    })

    expect screen.contains("Tab lists") == (shown < cycle.size)
    if shown > 0 {
      expect ["Reads see", "Initial", "Final"].all(word => screen.contains(word))
      expect screen.contains(wording.explanation(app.analysis.verdict).first_bytes(30))
      expect screen.lines().count(line => line.starts_with("─".repeat(10))) == 2
    }
  }
}

test "a notice that's taller than the screen is cut short, and the grid stays" {
  var app = app_for(lost_update), file = document.open("a.md", "folder/".repeat(500) + "a.md").0
  screen = type_with(edit app, edit file, "e", (80, each(12, 14, 24)))
  expect screen.row_numbers().has(7) and screen.contains("Not serializable")
  expect screen.contains("Exported to") and screen.contains("…\n r read")
}

test "the whole screen, at 24 rows" {
  var app = app_for(ring(5))
  lines = type_into(edit app, "r", (44, 24)).lines()
  expect lines.join("\n") == """
     Reads see the latest committe…    example.…
     Initial   k0 = 0, k1 = 0, k2 = 0, k3 = 0, …
        │ T1           │ T2           │ T3
    ────┼──────────────┼──────────────┼── more ▶
      9 │              │ commit       │
     10 │              │              │ write k…
     11 │              │              │ commit
     12 │              │              │
     13 │              │              │
     14 │              │              │
     15 │              │              │
     16 │              │              │
     Final     k0 = 1, k1 = 1, k2 = 1, k3 = 1, …
    ────────────────────────────────────────────
     Not serializable: no one-at-a-time order m…
     The offending cycle is T1 → T5 → T4 → T3 →…
       T1 -rw→ T5: row 1 reads k0 = 0, and row …
       T5 -rw→ T4: row 5 reads k4 = 0, and row …
       T4 -rw→ T3: row 4 reads k3 = 0, and row …
       and 2 more links, which Tab lists
    ────────────────────────────────────────────
     T1 can't have a step below its commit or
    abort.
     T1 reads: a name, such as x    Esc cancels
    """
}

// Types the keys, which have to leave the example as it is, and returns the reason that's shown.
fn refusal_of(edit app: App, keys: Str) -> Text {
  before = copy app.example()
  screen = type_into(edit app, keys, roomy)
  some(:refused(reason)) = copy app.notice else panic("it wasn't refused")
  if app.example() != before or not screen.contains(reason) { panic("it wasn't refused properly") }
  _ = type_into(edit app, escape, roomy)
  reason
}

test "formulas can be typed in, and Enter offers one for editing" {
  var app = app_for("")
  reads = "ibalance=100\rrbalance\rlrbalance\r"
  screen = type_into(edit app, "{reads}hwbalance=balance+10\rclwbalance = balance + 20\rc", roomy)
  expect app.example() == deposit_app().example()
  expect screen.contains("write balance = balance + 10 → 110")
  expect screen.contains("write balance = balance + 20 → 120")
  expect screen.contains("Not serializable") and screen.contains("cycle is T1 → T2 → T1:")
  expect screen.contains("row 3 writes balance = 110, and row 5 replaces it with 120")

  _ = type_into(edit app, "gjj\r", roomy)
  expect app.typed == "write balance = balance + 10"
  expect type_into(edit app, "0\r", roomy).contains("write balance = balance + 100 → 200")
}

test "results follow a step that's moved, the initial values and undo" {
  var app = deposit_app()
  screen = type_into(edit app, "gjJJ", roomy)
  expect cell(app, 4) == "read balance → 110" and cell(app, 5).ends_with("→ 130")
  expect screen.lines().any(line => line.trim() == "Final     balance = 130")
  expect screen.contains("Serializable, in the order T1, T2.")

  keys = each("J", "d", "L", "\r{erase_line}read other\r")
  expect refusal_of(edit app, keys)
    == "The write in row 5 would use balance before T2 has read or written it."
  expect (app.row, app.column) == (3, 1)

  _ = type_into(edit app, "i{erase_line}balance=7\r", roomy)
  expect cell(app, 2).ends_with("→ 17") and cell(app, 5).ends_with("→ 37")
  _ = type_into(edit app, "u", roomy)
  expect cell(app, 2).ends_with("→ 110") and cell(app, 5).ends_with("→ 130")

  // The refused edit left nothing to undo.
  _ = type_into(edit app, "uu", roomy)
  expect app.example() == deposit_app().example()
}

test "a name sees nothing newer than its transaction's last read or write" {
  var app = app_for(samples.stale_read)
  screen = type_into(edit app, "", roomy)
  expect cell(app, 4) == "write y = x + 1 → 1" and cell(app, 6) == "write z = x + y → 6"
  expect screen.contains("Not serializable") and screen.contains("Final     x = 5, y = 1, z = 6")
  expect type_into(edit app, "m", roomy).contains("Serializable, in the order T1, T2.")
  expect cell(app, 6) == "write z = x + y → 1"
}

test "formulas are worked out in an open transaction, and bad ones are refused" {
  var app = app_for("1 read x", initial: "x=7, z=1")
  _ = type_into(edit app, "wy=2+x*3\rwy=(y-x)*-2\rwy=x-2-1\rwy=-x\rwy=-5\r", roomy)
  expect [2, 3, 4, 5, 6].map(number => cell(app, number)) == [
    "write y = 2 + x * 3 → 23",
    "write y = (y - x) * -2 → -32",
    "write y = x - 2 - 1 → 4",
    "write y = -x → -7",
    "write y = -5",
  ]

  expect refusal_of(edit app, "wy={each("x+", "x/2", "(x", "2x")}\r").contains("or a formula")
  expect refusal_of(edit app, "wy=z+1\r").contains("row 7 would use z before T1 has read")
  expect refusal_of(edit app, "lwy=x\r").contains("row 7 would use x before T2 has read")
}

test "a formula with a misspelled name can be corrected" {
  expect example_after("1 read x", "wy=xx\r\x7f\r") == example_of("1 read x; 1 write y=x")
}

test "initial values that would make a write overflow are refused" {
  var app = app_for(samples.near_overflow, initial: samples.just_below_half)
  expect refusal_of(edit app, "i{erase_line}x=4611686018427387904\r")
    == "The write in row 3 would overflow 64 bits."
}

test "any edit that makes another write overflow is refused, naming that write's row as shown" {
  script = "1 read y; 2 write x=0; 2 commit; 1 read x; 1 write y=x+1; 1 abort"
  var app = app_for(script, initial: "x={Int.max_value()}")
  keys = each("m", "gjd", "gjjla", "gjjJ", "gjjjK", "gjjlwx={Int.max_value()}\r")
  expect refusal_of(edit app, keys) == "The write in row 5 would overflow 64 bits."
}

test "a write can't be moved above its read, or away from it" {
  var app = app_for("2 read x; 2 write y=x")
  expect refusal_of(edit app, each("kK", "kH", "kL")).starts_with("The write in row 2 would use x")
}

test "after any edit, each write has what its formula gives in a plain database" (seed: u64) {
  var rng = random.new(seed), app = app_of(model.formula_example(seed))
  groups = formula_keys.split(' ').list()
  for _ in 0..30 {
    (before, keys) = (copy app.example(), groups[rng.below(groups.size)])
    _ = type_into(edit app, keys, (40, 12))
    if app.notice is some(:refused(reason)) {
      expect app.example() == before

      // Unless the write is the one that was typed, the row that's named has it on the screen.
      if reason.strip_prefix("The write in row ") is some(rest) {
        row = (rest.cut(' ').0.to_int() else panic("no row is named")) - 1
        is_typed = app.prompt is some(:write | :change_step) and row == app.row
        expect is_typed or before.steps[row].action.has_formula()
      }
    }

    app.cancel_prompt()
    for row, value in model.run_interleaved(app.example()).written {
      expect cell(app, row + 1).ends_with(" {value}")
    }
  }
}

// The lines of the one-at-a-time list that are on the screen.
fn listed_runs(screen: Screen) -> List<Text> {
  without_scrollbar = screen.text().replace("┃", "")
  parts = without_scrollbar.split_text("│").map(part => "{part.trim()}")
  parts.filter(part => part.starts_with("T") and part.contains(": x = "))
}

test "o lists what each order would give, and follows each edit" {
  var app = deposit_app()
  screen = type_into(edit app, "o", roomy)
  expect screen.contains("T1, T2: balance = 130; row 2 would read 110, not 100")
  expect screen.contains("T2, T1: balance = 130; row 1 would read 120, not 100")
  expect not screen.contains("more than four")
  expect type_into(edit app, "{escape}gjJJo", roomy).contains("T1, T2: balance = 130; matches")
}

test "o's list closes as Tab's does, takes no other keys, and is mentioned by ?" {
  expect example_after("", "oc{each(escape, "n")}a") == example_of("1 abort")
  expect screen_after("", "?").contains("o                list what each one-at-a-time order")
}

test "o says so if nothing has committed" {
  screen = screen_after("1 read x; 1 abort", "o")
  expect screen.contains("One at a time") and screen.contains("│ Nothing has committed yet.")
}

test "with more than four committed transactions, o lists only the order of commits" {
  screen = screen_after(samples.five_counters("commit"), "o")
  expect listed_runs(screen) == ["T5, T4, T3, T2, T1: x = 5; row 1 would read 4, not 0"]
  expect screen.contains("With more than four committed transactions, only the order of commits")
}

test "all 24 orders of four can be reached in a short terminal" {
  (script, key) = (samples.five_counters("abort"), each("\x1b[B", "\x1b[6~"))
  var seen = List<Text>()
  for presses in 0..24 {
    screen = screen_after(script, "o" + key.repeat(presses), (80, 12))
    for line in listed_runs(screen) { seen.push_unique(line) }
  }

  expect seen.size == 24 and seen.is_sorted()
  expect seen[0] == "T1, T2, T3, T4: x = 4; row 2 would read 1, not 0"
}

test "the end of a line that's taller than the list can be reached" {
  script = List.filled_by(100, at => "1 write item{at}=1").join("; ") + "; 1 commit"
  expect not screen_after(script, "o", (80, 12)).contains("matches")
  expect screen_after(script, "o" + "\x1b[B".repeat(30), (80, 12)).contains("matches")
}

test "the Final line also has the value that every order agrees on, if that's another" {
  (script, initial, shown): (Text, Text, Text) = each(
    (samples.lost_deposit, "balance=100", "balance = 120 (130 one at a time)"),
    (samples.lost_deposit, "a=1, z=2", "a = 1, balance = 20 (30 one at a time), z = 2"),
    (samples.stale_read, "", "x = 5, y = 1, z = 6"),
    (samples.near_overflow, samples.just_below_half, "x = 4611686018427387904"),
    (samples.five_counters("commit"), "", "x = 1"),
    (samples.five_counters("abort"), "", "x = 1 (4 one at a time)"),
  )

  var app = app_for(script, initial: initial)
  expect type_into(edit app, "", roomy).lines().any(line => line.trim() == "Final     {shown}")
}

fn grid_text(edit app: App, keys: Str, width: Int = 80) -> Text {
  type_into(edit app, keys, (width, 40)).grid_lines().join("\n")
}

test "the lost deposit is wrapped to fit 80 columns, wherever the cursor is" {
  var app = shipped_app("lost-deposit.md")
  expect grid_text(edit app, "l".repeat(each(0..6))) == """
        │ T1                           │ T2                           │ T3 │
    ────┼──────────────────────────────┼──────────────────────────────┼────┼
      1 │ read balance → 100           │                              │    │
      2 │                              │ read balance → 100 ─────────────────rw╮
      3 │ write balance = balance + 10 │                              │    │   │
        │   → 110 ────────────────────────────────────────────────────────────◀┴─ww╮
      4 │ commit                       │                              │    │       │
      5 │                              │ write balance = balance + 20 │    │       │
        │                              │   → 120 ─────────────────────────────────◀╯
      6 │                              │ commit                       │    │
      7 │                              │                              │    │
    """

  titles = type_into(edit app, "", (80, 40)).grid_lines()[..2].join("\n")
  for row in 0..7 {
    expect grid_text(edit app, "g" + "j".repeat(row)).starts_with(titles)
  }
}

// The lines of each step's cell, for a grid that isn't scrolled.
fn drawn_cells(edit app: App, width: Int = 80) -> List<List<Text>> {
  var cells = List<List<Text>>()
  for line in type_into(edit app, "G", (width, 40)).row_lines() {
    parts = line.split_text("│").map(part => "{part}")
    if not parts[0].is_blank() { cells.push([]) }
    step = app.example().steps.get(cells.size - 1) else return cells[..cells.size - 1]
    cells[cells.size - 1].push(parts[step.transaction + 1].cut_text("─").0[1..].trim_end())
  }

  panic("the spare row isn't in view")
}

// The number of each row that's wrapped, and its lines with "/" between them.
fn wrapped_rows(edit app: App, width: Int = 80) -> List<Text> {
  var rows = List<Text>()
  for row, lines in drawn_cells(edit app, width) {
    if lines.size > 1 { rows.push("{row + 1}: {lines.join("/")}") }
  }

  rows
}

test "the widths follow the terminal's, and an example that fits isn't wrapped" {
  var app = shipped_app("lost-deposit.md")
  narrow = drawn_cells(edit app)
  expect drawn_cells(edit app, 91) == narrow
  expect wrapped_rows(edit app, 92).is_empty()
  expect grid_text(edit app, "", 92) == grid_text(edit app, "", 200)

  app = shipped_app(
    each(
      "blind-write.md",
      "lost-update.md",
      "read-only-anomaly.md",
      "read-skew.md",
      "write-skew.md",
    )
  )
  expect grid_text(edit app, "") == grid_text(edit app, "", 200)
}

test "a wrapped cell is one row to the cursor, and its export isn't wrapped" {
  var (app, file) = open_text(samples.shipped_text("lost-deposit.md"))
  both: List<Text> = ["write balance = balance + 10", "→ 110"]
  expect type_with(edit app, edit file, "gjj", (80, 40)).highlighted_lines() == both
  expect type_with(edit app, edit file, "j", (80, 40)).highlighted_lines() == ["commit"]
  expect type_with(edit app, edit file, "k", (80, 40)).highlighted_lines() == both
  _ = type_with(edit app, edit file, "\r", (80, 40))
  expect app.typed == "write balance = balance + 10"
  expect type_with(edit app, edit file, "{escape}e", (80, 40)).contains("Exported to a.md")
  expect io.read_text("a.md") == samples.shipped_text("lost-deposit.md")
}

test "a write skew is wrapped before its minus, and other arrows run past a wrapped row" {
  reads = "1 read checking; 1 read savings; 2 read checking; 2 read savings"
  writes = "1 write checking=checking-150; 2 write savings=savings-150"
  var app = app_for("{reads}; {writes}; 1 commit; 2 commit", :snapshot, "checking=100, savings=100")
  expect type_into(edit app, "", (80, 40)).grid_lines()[3..11].join("\n") == """
      2 │ read savings → 100 ────────────────────────────────────────────────────rw╮
      3 │                              │ read checking → 100 ────────────────rw╮   │
      4 │                              │ read savings → 100           │    │   │   │
      5 │ write checking = checking    │                              │    │   │   │
        │   - 150 → -50 ──────────────────────────────────────────────────────◀╯   │
      6 │                              │ write savings = savings      │    │       │
        │                              │   - 150 → -50 ───────────────────────────◀╯
      7 │ commit                       │                              │    │
    """
}

test "three transactions with formulas fit 80 columns" {
  var app = app_for(read_only_anomaly, :snapshot)
  expect wrapped_rows(edit app)
    == ["4: write savings/  = savings + 20/  → 20", "9: write checking/  = checking - 11/  → -11"]
  expect not grid_text(edit app, "").contains("more ▶")
}

fn long_sum(terms: Int) -> App {
  app_for("1 read x; 1 write y=x{"+x".repeat(terms - 1)}", initial: "x=1")
}

test "a long formula takes all the room that there is" {
  var app = long_sum(30)
  expect wrapped_rows(edit app) == ["2: write y = x{" + x".repeat(14)}/ {" + x".repeat(15)} → 30"]
}

test "a number is never broken, and is whole while the cursor is on it" {
  var app = app_for("1 read x; 2 read x; 3 read x", initial: "x={Int.max_value()}")
  expect grid_text(edit app, "").contains("more ▶")
  for keys in ["g", "jl", "jl"] {
    expect type_into(edit app, keys, (80, 40)).highlighted_lines()
      == ["read x", "→ 9223372036854775807"]
  }

  expect grid_text(edit app, "").contains("│…372036854775807 │")
}

// One line of the grid, without its row's number, and the part of a cell's text that's on it.
data PlainLine { chars: List<Char>, text: Text }

// The lines of the grid's steps before any scrolling, if the terminal is this wide. The arrows'
// lanes are taken from a screen on which nothing is wrapped.
fn plain_grid(edit app: App, width: Int) -> List<PlainLine> {
  steps = copy app.example().steps
  var columns = List.filled_by(app.column_count(), column => List.filled(1, "T{column + 1}"))
  for row, step in steps {
    columns[step.transaction].push("T{step.transaction + 1}_(aborted)")
    columns[step.transaction].push(cell(app, row + 1))
  }

  lanes_size = arrows.width(app.arrows)
  widths = model.column_widths(columns, width - 5 - 3 * columns.size - lanes_size)
  lanes_left = model.column_widths(columns, 9999).sum() + 3 * columns.size
  var lines = List<PlainLine>()
  for row, wide in row_chars(edit app, steps.size, (5 + lanes_left + lanes_size, 60)) {
    (column, lanes) = (steps[row].transaction, copy wide[lanes_left..])
    wrapped = model.wrap(cell(app, row + 1), widths[column])
    for at, text in wrapped {
      cells = List.filled_by(widths.size, other => if other == column { text } else { "" })
      var chars = List
        .filled_by(widths.size, other => " {cells[other].pad_end(widths[other])} │")
        .join("")
        .char_list()
      if at < wrapped.size - 1 {
        chars.append(lanes.map(char => if char is '│' | '╯' | '┴' { '│' } else { ' ' }))
      } else {
        text_end = widths[..column].sum() + 3 * column + 1 + text.char_count()
        if lanes.has('─') {
          for x in text_end + 1..chars.size { chars[x] = '─' }
        }

        chars.extend(lanes)
      }

      lines.push(PlainLine { chars, text: text.trim() })
    }
  }

  lines
}

// Whether the screen has those lines, at some distance from their left, with "…" at each cut.
fn shows_plain_grid(edit app: App, lines: [PlainLine], width: Int) -> Bool {
  shown = row_chars(edit app, lines.size, (width, lines.size + 20))
  total = lines.first()?.chars.size else return true
  size = min(total, width - 5)
  List.filled_by(total - size + 1, left => left).any(left => {
    List.filled_by(lines.size, at => at).all(at => {
      shown[at][..size] == cut_line(lines[at].chars, lines[at].text, left, left + size)
    })
  })
}

test "at any width, each line of a cell is whole, out of view, or has … where it's cut" {
  script = List.filled_by(6, at => "{at + 1} read balance").join("; ")
  var app = app_for(script, initial: "balance=1000000")
  width = each(40..=80)
  lines = plain_grid(edit app, width)
  expect lines.map(line => line.text).join("/")
    == List.filled(6, "read balance/→ 1000000").join("/")
  for column in 0..=6 {
    for row in [column, 6] {
      app.move_to(row, column)
      expect shows_plain_grid(edit app, lines, width)
    }
  }
}

test "any grid is drawn as the plain model wraps it, at any width" (seed: u64) {
  var rng = random.new(seed), app = app_of(model.formula_example(seed))
  (before, width) = (markdown.write(app.analysis), 20 + rng.below(130))
  lines = plain_grid(edit app, width)
  for _ in 0..app.column_count() + 2 {
    expect shows_plain_grid(edit app, lines, width)
    app.move_right()
  }

  expect markdown.write(app.analysis) == before
}

test "a short terminal has all of the cursor's wrapped row, and three whole rows from 14 up" {
  var app = each(deposit_app(), app_for(read_only_anomaly, :snapshot))
  (height, cells) = (each(12..=20), drawn_cells(edit app))
  for row, step in copy app.example().steps {
    app.move_to(row, step.transaction)
    screen = type_into(edit app, "", (80, height))
    expect screen.highlighted_lines() == cells[row].map(line => "{line.trim()}")
    expect screen.row_numbers().has(row + 1)
      and screen.row_numbers().size >= if height < 14 { 1 } else { 3 }
    expect screen.contains("Not serializable") and screen.contains("q quit")
    if height >= 14 {
      expect screen.row_lines().size
        == screen.row_numbers().sum(number => cells.get(number - 1)?.size else 1)
    }
  }
}

test "whatever is typed among wrapped rows, the cursor's row is in view and whole" (seed: u64) {
  var rng = random.new(seed), app = app_of(model.formula_example(seed))
  groups = formula_keys.split(' ').list()
  for _ in 0..20 {
    _ = type_into(edit app, groups[rng.below(groups.size)] + escape)
    (width, height) = (40 + rng.below(60), 12 + rng.below(10))
    whole = type_into(edit app, "", (width, 80)).highlighted_lines()
    screen = type_into(edit app, "", (width, height))
    expect screen.row_numbers().has(app.row + 1) and screen.contains(" r read")
    if whole.size <= 4 {
      expect screen.highlighted_lines() == whole
      if height >= 14 {
        expect screen.row_numbers().size >= min(3, app.example().steps.size + 1)
      }
    }
  }
}

test "a cell that's taller than the screen shows its first lines, … and its result" {
  var app = long_sum(1000)
  lines = type_into(edit app, "k", (80, each(12, 24))).highlighted_lines()
  expect lines[0].starts_with("write y = x + x") and lines[lines.size - 1].ends_with("+ x → 1000")
  expect lines[lines.size - 2].ends_with("+ x…") and lines.count(line => line.contains("…")) == 1

  // Beside the cursor, it doesn't crowd out the rest of the screen.
  screen = type_into(edit app, each("k", "j"))
  expect screen.row_numbers() == [1, 2, 3]
  expect ["Reads see", "Final", "+ x…", "→ 1000"].all(text => screen.contains(text))
}

// T1 to T5 each read the balance, and then each in turn adds 10 and commits.
fn five_deposits() -> App {
  reads = List.filled_by(5, at => "{at + 1} read balance")
  writes = List.filled_by(5, at => "{at + 1} write balance=balance+10; {at + 1} commit")
  app_for((reads + writes).join("; "), initial: "balance=1000")
}

test "after scrolling to the arrows, Enter shows the cell that it edits" {
  var app = five_deposits()
  at_first_read = grid_text(edit app, "g")
  expect ["│ T1 ", "  1 │ read balance ", "│   → 1000 "].all(text => at_first_read.contains(text))

  at_arrows = grid_text(edit app, "l".repeat(12))
  expect not at_arrows.contains("T1")
  for keys in ["\r", escape, "jk"] { expect grid_text(edit app, keys) == at_first_read }
  expect grid_text(edit app, "l".repeat(12)) == at_arrows
}

test "the cell that Enter edits isn't cut, in a terminal that has room for it" {
  var app = shipped_app("lost-deposit.md")
  for keys in ["gllll\r", "\r"] {
    screen = type_into(edit app, keys, (50, 24))
    expect screen.contains("  1 │ read balance ") and screen.contains("│   → 100 ")
  }

  expect app.prompt is none and app.example() == deposit_app().example()
}

test "whatever is typed, however far the view has scrolled, the cursor's step is in view" {
  seed = u64(each(0..40))
  var rng = random.new(seed)
  var app = app_of(model.formula_example(seed))
  groups = "{formula_keys} {viewing_keys}".split(' ').map(keys => "{keys}")
  for _ in 0..30 {
    scrolling = if rng.below(2) == 0 { "{escape}{escape}" + "l".repeat(20) } else { "" }
    keys = scrolling + groups[rng.below(groups.size)]
    (width, height) = (45 + rng.below(40), 12 + rng.below(10))
    lines = type_into(edit app, keys, (width, height)).highlighted_lines()
    if app.dialog is not none or app.example().steps.get(app.row)?.transaction != app.column {
      continue
    }

    // Each of these screens is wide enough for any piece, and tall enough for four lines.
    whole = type_into(edit app, "", (width, 80)).highlighted_lines()
    expect whole.join(" ") == cell(app, app.row + 1)
    expect if whole.size <= 4 { lines == whole } else { lines[0] == whole[0] }
  }
}
