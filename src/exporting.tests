// The keys that export the example or leave it: e, n and q. main.tests tries them on a terminal.
import io
import random
import system { FakeDisk }
import ./analysis
import ./document
import ./example { Example }
import ./markdown
import ./markdown_reader
import ./samples
import ./screen { app_for, escape, open_text, screen_after, type_with }

with Fs, Disk = FakeDisk.new()

const unexported = "haven't been exported"

const leaving_keys = "n n n q q e e y \x1b u U m gd Grx\r i\x15x=1\r i\x15\r"

table Move      | keys: Str {
  add_read      | "Grx\r"
  toggle        | "m"
  begin_anew    | "ny"
  undo          | "u"
  redo          | "U"
  export        | "e\x1b"
  export_anyway | "ey"
  add_notes     | ""  // Somebody else edits the file.
}

fn example_in_file() -> Example {
  held = io.read_text("a.md") catch io.Error { reason: :missing, .. } { return Example.new() }
  markdown_reader.parse(held).outcome.example
}

// Exporting.

test "e writes what's on the screen, and only y lets it replace notes or another example" (
  seed: u64,
) {
  var rng = random.new(seed), app = app_for(""), file = document.open("a.md", "a.md").0

  // The model names each example by the turn at which it was begun.
  var current = 0, past = List<Int>(), future = List<Int>(), held = "", owner: Int? = none
  for turn in 1..=40 {
    move = Move.all[rng.below(Move.all.size)]
    before = copy app.example()
    _ = type_with(edit app, edit file, move.keys)
    match move {
      :add_read | :toggle | :begin_anew => {
        if app.example() != before {
          past.push(current)
          future.clear()
        }

        if move is :begin_anew { current = turn }
      }
      :undo => if past.pop() is some(name) { future.push(replace(edit current, name)) }
      :redo => if future.pop() is some(name) { past.push(replace(edit current, name)) }
      :export | :export_anyway => {
        shown = markdown.write(analysis.analyze(app.example()))
        if move is :export_anyway or held.is_empty() or held == shown or owner == current {
          held = shown
          owner = current
        }
      }
      :add_notes => {
        held.add("My notes.\n")
        owner = none
        io.save("a.md", held)
      }
    }

    expect (io.read_text("a.md") catch io.Error { reason: :missing, .. } { "" }) == held
  }
}

test "a blank file opens as an empty example, and e asks unless it has no bytes" {
  (text, asks) = each(("  \n\n \r\n", true), ("", false))
  var (app, file) = open_text(text)
  expect app.example() == Example.new()
  expect type_with(edit app, edit file, "rx\re").contains("Replace the file?") == asks
  expect io.read_text("a.md") == if asks { text } else { markdown.write(app.analysis) }
}

// Starting a new example, and quitting.

test "n asks about an example that hasn't been exported, and can be undone" {
  var app = app_for(""), file = document.open("a.md", "a.md").0
  expect type_with(edit app, edit file, "rx\rn").contains(unexported)
  screen = type_with(edit app, edit file, each(escape, "n"))
  expect screen.contains("read x → 0") and not screen.contains(unexported)

  _ = type_with(edit app, edit file, "ny")
  expect app.example() == Example.new() and Fs.files.is_empty()
  expect type_with(edit app, edit file, "u").contains("read x → 0")
  expect type_with(edit app, edit file, "q").contains("Quit?")
}

test "n and e export the example, and then start a new one" {
  var app = app_for(""), file = document.open("a.md", "a.md").0
  _ = type_with(edit app, edit file, "rx\rne")
  expect io.read_text("a.md").contains("read x → 0") and app.example() == Example.new()
  expect not type_with(edit app, edit file, "n").contains(unexported)
}

test "n doesn't ask about an example that has just been opened, and keeps its mode" {
  var (app, file) = open_text(samples.shipped_text("write-skew.md"))
  screen = type_with(edit app, edit file, "n")
  expect not screen.contains(unexported) and app.example().steps.is_empty()
  expect screen.row_numbers() == [1] and screen.lines()[1] == " Initial"
  expect screen.contains("Reads see a snapshot from the transaction's start")
}

test "n asks about initial values with no steps, but not about the mode alone" {
  expect screen_after("", "ix=1\rn").contains(unexported)
  expect not screen_after("", each("mn", "mix=0\rn")).contains(unexported)
}

test "the example stays if n's export has to ask about replacing the file" {
  annotated = samples.shipped_text("lost-update.md") + "\nMy notes.\n"
  var (app, file) = open_text(annotated)
  var switched = copy app.example()
  switched.isolation = :snapshot
  expect type_with(edit app, edit file, "mne").contains("Replace the file?")

  answer = each(escape, "y")
  _ = type_with(edit app, edit file, answer)
  expect app.example() == switched and app.dialog is none
  expect io.read_text("a.md")
    == if answer == "y" { markdown.write(app.analysis) } else { annotated }
}

test "the example stays if n's export fails" {
  Fs.free_bytes = 0
  screen = screen_after("", "rx\rne")
  expect screen.contains("Not exported") and screen.contains("read x → 0")
}

test "an example is only taken away if it's in the file, it's blank, or I said y when asked" {
  var rng = random.new(u64(each(0..40))), app = app_for(""), file = document.open("a.md", "a.md").0
  groups = leaving_keys.split(' ').list()
  var is_asking = false, asked_by = ""
  for _ in 0..60 {
    Fs.free_bytes = 1_000_000
    if rng.below(8) == 0 and io.exists("a.md") {
      io.save("a.md", io.read_text("a.md") + "\nNote.\n")
    }

    if rng.below(5) == 0 { Fs.free_bytes = 0 }

    keys = groups[rng.below(groups.size)]
    (before, number, had_dialog) = (copy app.example(), app.example_number, app.dialog is not none)
    was_asking = copy is_asking
    is_blank = before.steps.is_empty() and before.initial_values.is_empty()
    screen = type_with(edit app, edit file, keys)
    is_asking = screen.contains(unexported)

    is_cleared = app.example_number != number and keys != "u" and keys != "U"
    is_saved = before == example_in_file()
    if is_cleared or screen.has_quit { expect is_saved or is_blank or (was_asking and keys == "y") }

    // Each key does what it's for as soon as it may, and otherwise asks or leaves the example
    // alone.
    if not had_dialog and keys is "n" | "q" {
      asked_by = keys
      may_go = is_saved or (is_blank and keys == "n")
      expect (is_cleared, screen.has_quit) == (may_go and keys == "n", may_go and keys == "q")
      expect is_asking == not may_go
    } else if was_asking {
      may_go = keys == "y" or (keys == "e" and is_saved)
      expect (is_cleared, screen.has_quit)
        == (may_go and asked_by == "n", may_go and asked_by == "q")
    }

    if had_dialog and not is_cleared { expect app.example() == before }
  }
}
