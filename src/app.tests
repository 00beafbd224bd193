// What the keys do to the example: typing, changing and moving steps, refused edits, and undo.
import random
import system { FakeDisk }
import ./model
import ./random_examples { formula_example }
import ./samples { example_of, lost_update }
import ./screen {
  app_for, app_of, cell, delete_key, deposit_app, end_key, erase_line, escape, example_after,
  formula_keys, home_key, left_key, open_text, page_down_key, page_up_key, right_key, roomy,
  screen_after, type_into, type_with, up_key,
}

with Fs, Disk = FakeDisk.new()

const key_groups =
  "h j k l g G H J K L c a d m n ny u U ? \t o rx\r ry\r wx=1\r wy=2\r i \r \r7\r é \x1b"

// Types the keys, which have to leave the example as it is, and returns the reason that's shown.
fn refusal_after(edit app: App, keys: Str) -> Text {
  before = copy app.example()
  screen = type_into(edit app, keys, roomy)
  some(:refused(reason)) = copy app.notice else panic("it wasn't refused")
  if app.example() != before or not screen.contains(reason) { panic("it wasn't refused properly") }
  _ = type_into(edit app, escape, roomy)
  reason
}

// Moving the cursor.

test "Home and End go to the ends of the grid, and the page keys move by ten rows" {
  var app = app_for("")
  expect type_into(edit app, "rx\r".repeat(25) + home_key).contains("Row 1 sees the initial value.")
  for (key, numbers) in [(page_down_key, [11, 21, 26]), (page_up_key, [16, 6, 1])] {
    for number in numbers {
      _ = type_into(edit app, key)
      expect app.row + 1 == number
    }
  }

  _ = type_into(edit app, end_key + up_key + delete_key)
  expect app.example().steps.size == 24 and app.row == 24
}

test "the arrow keys move from one transaction to another" {
  var app = app_for("")
  keys = "rx\r{right_key}rx\r{left_key}wx=1\r{right_key}wx=2\r{left_key}c{right_key}c"
  screen = type_into(edit app, keys)
  expect app.example() == example_of(lost_update)
  expect screen.contains("Not serializable") and screen.contains("cycle is T1 → T2 → T1:")
  expect screen.lines().has(" Final     x = 2")
}

// Placing and changing steps.

test "a lost update can be typed in" {
  expect example_after("", "rx\rlrx\rhwx=1\rlwx = 2\rhclc") == example_of(lost_update)
}

test "a new step goes at the cursor, and pushes the rest down" {
  expect example_after("1 read x; 1 commit", "klwy=1\r")
    == example_of("1 read x; 2 write y=1; 1 commit")
}

test "a on a commit turns it into an abort" {
  expect example_after("1 read x; 1 commit", "ka") == example_of("1 read x; 1 abort")
}

test "a mistake at a prompt can be corrected or canceled" {
  expect screen_after("", "wx\r").contains("Give a name and a value")
  expect example_after("", "wx\r=3\r") == example_of("1 write x=3")
  expect example_after("", "wq{escape}ry\r") == example_of("1 read y")
}

test "a value may have a leading plus, but then one that's too large is taken for a bad formula" {
  var app = app_for("")
  expect type_into(edit app, "wx=+5\r").contains("│ write x = 5 ")
  expect refusal_after(edit app, "wx=99999999999999999999\r")
    == "A value is a whole number that fits in 64 bits."
  expect refusal_after(edit app, "wx=+99999999999999999999\r")
    == "Write a whole number, or a formula of numbers, names, +, -, * and ( )."
}

test "Enter changes the step in the cursor's row" {
  expect example_after("2 write x=1", "k\r5\r") == example_of("2 write x=15")
  expect example_after("2 write x=1", "k\r{erase_line}read y\r") == example_of("2 read y")
  expect example_after(lost_update, "g\r{erase_line}commit\r") == example_of(lost_update)
}

test "a step can be moved or deleted" {
  script = "1 read x; 2 read y"
  expect example_after(script, each("gJ", "kK")) == example_of("2 read y; 1 read x")
  expect example_after(script, "gLL") == example_of("3 read x; 2 read y")
  expect example_after(script, "kH") == example_of("1 read x; 1 read y")
  expect example_after(script, "gd") == example_of("2 read y")
}

test "i sets the initial values" {
  screen = screen_after("1 read x", "i{erase_line}x=100, y=-5\r")
  expect screen.contains("read x → 100") and screen.contains("Initial   x = 100, y = -5")
  expect example_after("1 read x", "i\r") == example_of("1 read x")
}

test "m changes what the reads see" {
  script = "1 read y; 2 write x=7; 2 commit; 1 read x"
  expect screen_after(script, each("", "mm")).contains("read x → 7")
  expect screen_after(script, "m").contains("read x → 0")
  expect screen_after(script, "m").contains("Reads see a snapshot")
}

// Formulas.

test "formulas can be typed in, and Enter offers one for editing" {
  var app = app_for("")
  reads = "ibalance=100\rrbalance\rlrbalance\r"
  screen = type_into(edit app, "{reads}hwbalance=balance+10\rclwbalance = balance + 20\rc", roomy)
  expect app.example() == deposit_app().example()
  expect screen.contains("write balance = balance + 10 → 110")
  expect screen.contains("write balance = balance + 20 → 120")
  expect screen.contains("Not serializable") and screen.contains("cycle is T1 → T2 → T1:")
  expect screen.contains("row 3 writes balance = 110, and row 5 replaces it with 120")

  _ = type_into(edit app, "gjj\r", roomy)
  expect app.typed == "write balance = balance + 10"
  expect type_into(edit app, "0\r", roomy).contains("write balance = balance + 100 → 200")
}

test "results follow a step that's moved, the initial values and undo" {
  var app = deposit_app()
  screen = type_into(edit app, "gjJJ", roomy)
  expect cell(app, 4) == "read balance → 110" and cell(app, 5).ends_with("→ 130")
  expect screen.lines().any(line => line.trim() == "Final     balance = 130")
  expect screen.contains("Serializable, in the order T1, T2.")

  keys = each("J", "d", "L", "\r{erase_line}read other\r")
  expect refusal_after(edit app, keys)
    == "The write in row 5 would use balance before T2 has read or written it."
  expect (app.row, app.column) == (3, 1)

  _ = type_into(edit app, "i{erase_line}balance=7\r", roomy)
  expect cell(app, 2).ends_with("→ 17") and cell(app, 5).ends_with("→ 37")
  _ = type_into(edit app, "u", roomy)
  expect cell(app, 2).ends_with("→ 110") and cell(app, 5).ends_with("→ 130")

  // The refused edit left nothing to undo.
  _ = type_into(edit app, "uu", roomy)
  expect app.example() == deposit_app().example()
}

test "a name sees nothing newer than its transaction's last read or write" {
  var app = app_for(samples.stale_read)
  screen = type_into(edit app, "", roomy)
  expect cell(app, 4) == "write y = x + 1 → 1" and cell(app, 6) == "write z = x + y → 6"
  expect screen.contains("Not serializable") and screen.contains("Final     x = 5, y = 1, z = 6")
  expect type_into(edit app, "m", roomy).contains("Serializable, in the order T1, T2.")
  expect cell(app, 6) == "write z = x + y → 1"
}

test "formulas are worked out in an open transaction, and bad ones are refused" {
  var app = app_for("1 read x", initial: "x=7, z=1")
  _ = type_into(edit app, "wy=2+x*3\rwy=(y-x)*-2\rwy=x-2-1\rwy=-x\rwy=-5\r", roomy)
  expect [2, 3, 4, 5, 6].map(number => cell(app, number)) == [
    "write y = 2 + x * 3 → 23",
    "write y = (y - x) * -2 → -32",
    "write y = x - 2 - 1 → 4",
    "write y = -x → -7",
    "write y = -5",
  ]

  expect refusal_after(edit app, "wy={each("x+", "x/2", "(x", "2x")}\r").contains("or a formula")
  expect refusal_after(edit app, "wy=z+1\r").contains("row 7 would use z before T1 has read")
  expect refusal_after(edit app, "lwy=x\r").contains("row 7 would use x before T2 has read")
}

test "a formula with a misspelled name can be corrected" {
  expect example_after("1 read x", "wy=xx\r\x7f\r") == example_of("1 read x; 1 write y=x")
}

// Refused edits.

test "a step can't go below its transaction's end, or an end above a step" {
  keys = each("r", "w", "rx\r", "wx=3\r", "c", "gc", "ga")
  expect screen_after(lost_update, keys).contains("T1 can't have a step below its commit or abort.")
  expect example_after(lost_update, keys) == example_of(lost_update)
  expect not screen_after(lost_update, "{keys}k").contains("can't")
}

test "a step can't be moved off the grid, or past its transaction's end" {
  script = "1 read x; 1 commit; 2 read y"
  expect example_after(script, each("gK", "gH", "kJ", "gJ", "kH", "d", "K", "\r"))
    == example_of(script)
}

test "a write can't be moved above its read, or away from it" {
  var app = app_for("2 read x; 2 write y=x")
  expect refusal_after(edit app, each("kK", "kH", "kL"))
    .starts_with("The write in row 2 would use x")
}

test "initial values that would make a write overflow are refused" {
  var app = app_for(samples.near_overflow, initial: samples.just_below_half)
  expect refusal_after(edit app, "i{erase_line}x=4611686018427387904\r")
    == "The write in row 3 would overflow 64 bits."
}

test "any edit that makes another write overflow is refused, naming that write's row as shown" {
  script = "1 read y; 2 write x=0; 2 commit; 1 read x; 1 write y=x+1; 1 abort"
  var app = app_for(script, initial: "x={Int.max_value()}")
  keys = each("m", "gjd", "gjjla", "gjjJ", "gjjjK", "gjjlwx={Int.max_value()}\r")
  expect refusal_after(edit app, keys) == "The write in row 5 would overflow 64 bits."
}

test "a refused edit leaves its prompt open, unless it would put a step below an end" {
  var app = app_for("1 read x; 1 commit")
  (keys, stays_open) = each(
    ("kwx=y\r", true),
    ("kwx\r", true),
    ("rx\r", false),
    ("wx=y\r", false),
    ("g\r{erase_line}commit\r", false),
  )

  _ = type_into(edit app, keys)
  expect app.notice is some(:refused(_)) and (app.prompt is not none) == stays_open
}

// Undo.

test "undo brings back a deleted step and the cursor, and the file's name loses its *" {
  var (app, file) = open_text(samples.shipped_text("write-skew.md"))
  opened = copy app.example()
  expect type_with(edit app, edit file, "u").contains("There's nothing to undo.")
  expect type_with(edit app, edit file, "gjjjd").lines()[0].ends_with(" a.md*")

  screen = type_with(edit app, edit file, "Gu")
  expect app.example() == opened and screen.lines()[0].ends_with(" a.md")
  expect screen.contains("Row 4 sees the initial value.")
}

test "every kind of edit can be undone and redone" {
  keys = each("gd", "gJ", "gL", "m", "ny", "i5\r", "g\ry\r", "llc", "gwy=1\r")
  expect example_after(lost_update, keys) != example_of(lost_update)
  expect example_after(lost_update, "{keys}u") == example_of(lost_update)
  expect example_after(lost_update, "{keys}uU") == example_after(lost_update, keys)
  expect screen_after(lost_update, "{keys}umU").contains("nothing to redo")
}

// Random keys.

test "whatever is typed, on any size of screen, the verdict is that of the grid" (
  choices: [u8],
  width: u8,
  height: u8,
) {
  groups = key_groups.split(' ').list()
  var app = app_for(lost_update)
  for choice in choices.first_items(40) {
    _ = type_into(edit app, groups[choice % groups.size], (width, height % 40))
    expect app.row <= app.example().steps.size and app.column < app.column_count()
    expect app.analysis.verdict == analysis.analyze(app.example()).verdict
    expect app.arrows.value == arrows.assign_lanes(app.analysis)
    expect app.extents.value == App.new(app.analysis).extents.value
  }
}

test "after any edit, each write has what its formula gives in a plain database" (seed: u64) {
  var rng = random.new(seed), app = app_of(formula_example(seed))
  groups = formula_keys.split(' ').list()
  for _ in 0..30 {
    (before, keys) = (copy app.example(), groups[rng.below(groups.size)])
    _ = type_into(edit app, keys, (40, 12))
    if app.notice is some(:refused(reason)) {
      expect app.example() == before

      // Unless the write is the one that was typed, the row that's named has it on the screen.
      if reason.strip_prefix("The write in row ") is some(rest) {
        row = (rest.cut(' ').0.to_int() else panic("no row is named")) - 1
        is_typed = app.prompt is some(:write | :change_step) and row == app.row
        expect is_typed or before.steps[row].action.has_formula()
      }
    }

    app.cancel_prompt()
    for row, value in model.run_interleaved(app.example()).written {
      expect cell(app, row + 1).ends_with(" {value}")
    }
  }
}
