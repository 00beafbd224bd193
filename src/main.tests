// These tests run the real main on a fake terminal. Time is simulated, so waiting takes no time.
import io
import random
import sockets { FakeSignals }
import system { FakeDisk, FakeEnv, FakeLog, FakeStdin, FakeStdout }
import tasks
import unix { FakeTerminal }
import ./analysis
import ./markdown
import ./random_examples { random_example }
import ./samples { shipped_text }

with Env = FakeEnv.new(),
  Fs, Disk = FakeDisk.new(),
  Log = FakeLog.new(),
  Signals = FakeSignals.new(),
  Stdin = FakeStdin { input: [], stays_open: true },
  Stdout, Console = FakeStdout.new(),
  Terminal = FakeTerminal.new()

// Backspace, Delete, Left, Up, Tab, Ctrl-W, and Alt with Backspace, B, D and F.
const editing_keys = "\x7f \x1b[3~ \x1b[D \x1b[A \t \x17 \x1b\x7f \x1bb \x1bd \x1bf"

const first_deposit = "write balance = balance + 10 → 110"

const snapshot_line = "- Reads see: a snapshot from the transaction's start"

const table_of_notes = """

  ## Notes

  | Row | Note |
  |-|-|
  | 5 | write skew begins here |
  | 8 | commit comes too late |
  | Level | read committed |

  """

// Runs main, and types each group of keys a second after the one before.
fn run_typing(groups: [Str]) -> u8 {
  run_as_written()
  for at, keys in groups { Stdin.after(1s * (at + 1), keys) }
  main()
}

fn exported() -> Text { io.read_text("interleaving.md") }

// Opens a file that has to be refused and left alone, and returns what the program says.
fn refusal_of(text: Str) -> Text {
  io.save("interleaving.md", text)
  if run_typing(["e", "y", "q"]) != 1 or exported() != text { panic("it wasn't refused") }
  Log.lines.join("\n")
}

// Opens a file, and returns the export that replaces it.
fn export_over(text: Str) -> Text {
  io.save("interleaving.md", text)
  if run_typing(["e", "y", "q"]) != 0 { panic("it didn't open") }
  exported()
}

// Exports the lost deposit, and returns the file's text. T1's write is on line 11.
fn export_deposit() -> Text {
  keys = "ibalance=100\rrbalance\rlrbalance\rhwbalance=balance+10\rclwbalance=balance+20\rceq"
  if run_typing([keys]) != 0 { panic("it didn't quit") }
  exported()
}

// A file in examples/ with these lines, counted from 1, in place of its own.
fn shipped_with(name: Str, changes: [(Int, Str)]) -> Text {
  var lines = shipped_text(name).lines().map(line => "{line}")
  for (number, line) in changes { lines[number - 1] = line }
  lines.join("\n") + "\n"
}

// A file in examples/ with more lines above the one that has this number.
fn shipped_adding(name: Str, number: Int, added: Str) -> Text {
  shipped_with(name, [(number, "{added}\n{shipped_text(name).lines()[number - 1]}")])
}

// Any keys that a user might press while typing a name and a value.
fn random_typing(edit rng: random.Rng) -> Text {
  edits = editing_keys.split(' ').map(keys => "{keys}")
  printable = List.filled_by(95, at => "{Char(u8(' ') + u8(at))}")
  keys = edits + printable
  List.filled_by(12, _ => keys[rng.below(keys.size)]).join("")
}

// Starting and stopping.

test "q quits, and the terminal is put back" {
  // If the q were lost, the program would rightly keep running.
  run_as_written()
  Stdin.after(2s, "q")
  expect main() == 0 and Terminal.mode is :normal
  expect Stdout.out.contains("Reads")
}

test "Ctrl-C isn't a success" {
  run_as_written()
  Stdin.after(1s, "\x03")
  expect main() == 130
}

test "the terminal is put back after SIGTERM" {
  run_as_written()  // If the signal were lost, the program would rightly keep running.
  Signals.after(1s, :term)
  _ = main()
  expect Terminal.mode is :normal and Signals.exit_signal == :term
}

test "it says so if there's no terminal" {
  Terminal.attached = false
  expect main() == 1 and Log.lines.any(line => line.contains("can't use the terminal"))
}

// Exporting.

test "e exports, again and again, and then q doesn't ask" {
  expect run_typing(["wx=5\re", "ce", "q"]) == 0
  expect exported().contains("write x = 5") and exported().contains("in the order T1.")
}

test "it exports to the file that's named" {
  Env.arguments = ["mine.md"]
  expect run_typing(["ceq"]) == 0 and Fs.files.keys() == ["mine.md"]
}

test "q asks about changes that haven't been exported" {
  expect run_typing(["rx\rq", "n", "ry\rq", "y"]) == 0 and Fs.files.is_empty()
  expect run_typing(["rz\rq", "e"]) == 0 and exported().contains("read z")
}

test "a failed export is reported, and doesn't quit" {
  Fs.free_bytes = 0
  expect run_typing(["cq", "e", "\x03"]) == 130
  expect Stdout.out.contains("exported:") and Fs.files.is_empty()
}

test "what somebody else saves meanwhile is replaced only after y" {
  (answer, is_replaced) = each(("y", true), ("n", false), ("\x1b", false), ("en", false))
  tasks.all(
    () => { _ = run_typing(["ce", "lce", answer, "\x03"]) },
    () => {
      _ = tasks.sleep(1500ms)
      io.save("interleaving.md", "my notes")
    },
  )

  expect if is_replaced { exported().contains("order T1, T2.") } else { exported() == "my notes" }
}

test "notes that were added to an export aren't lost without a question" {
  expect run_typing(["wx=5\req"]) == 0
  annotated = exported() + "\nMy notes.\n"
  io.save("interleaving.md", annotated)
  expect run_typing(["ce", "n", "qy"]) == 0 and exported() == annotated
}

test "exporting on the way out asks about other work too, and doesn't quit" {
  expect run_typing(["rx\req"]) == 0
  expect run_typing(["nry\rq", "e", "n", "\x03"]) == 130 and exported().contains("read x")
}

test "a new example replaces the exported one only after y" {
  expect run_typing(["rx\re", "nry\re", "n", "qy"]) == 0 and exported().contains("read x")
  expect run_typing(["nry\re", "y", "q"]) == 0 and exported().contains("read y")
}

test "undo or redo from one example to another doesn't replace the export without a question" {
  undone = ["rx\r", "nyry\re", "uue"]
  redone = ["ry\r", "nyrx\ruue", "UUe"]
  begun_again = ["rx\rnyry\re", "uuny", "rx\re"]
  keys = each(undone, redone, begun_again)
  expect run_typing([keys[0], keys[1], keys[2], "\x03"]) == 130
  expect exported().contains("read y")
}

test "once n is undone, the example's own export is replaced with no question" {
  expect run_typing(["rx\re", "nu", "ry\re", "q"]) == 0 and exported().contains("read y")
}

// Typing at a prompt.

test "a name that's typed below a commit doesn't replace the file or quit" {
  name = each("money", "qty")
  expect run_typing(["rx\rceq"]) == 0
  annotated = exported() + "\nMy notes.\n"
  io.save("interleaving.md", annotated)
  expect run_typing(["mw{name}=5\r", "\x03"]) == 130 and exported() == annotated
}

test "what's typed after r, w or i is only text, wherever the cursor is" {
  seed = u64(each(0..100))
  var rng = random.new(seed), example = random_example(seed)
  io.save("interleaving.md", markdown.write(analysis.analyze(example)))
  moves = "k".repeat(rng.below(8)) + "l".repeat(rng.below(4))
  typing = ["r", "w", "i"][rng.below(3)] + random_typing(edit rng)

  // After Esc the program is still running, and m is the only change that it has to export.
  expect run_typing([moves + typing, "\x1b", "me", "\x03"]) == 130
  example.isolation = if example.isolation is :snapshot { :latest_committed } else { :snapshot }
  expect exported() == markdown.write(analysis.analyze(example))
}

test "Alt-Backspace at a prompt doesn't turn the rest of the name into commands" {
  expect run_typing(["rx\r", "wcount", "\x1b\x7f", "qty=5\r", "\x03"]) == 130
}

// Opening a file.

test "an export is opened again, and can be carried on" {
  expect run_typing(["mwx=5\req"]) == 0
  expect run_typing(["ceq"]) == 0
  expect exported().contains("snapshot") and exported().contains("Final values: x = 5")
}

test "an export keeps its formulas, and is exported again unchanged, with no question" {
  text = export_deposit()
  expect text.contains(first_deposit) and text == shipped_text("lost-deposit.md")
  expect markdown_reader.parse(text).outcome.example
    == samples.example_of(samples.lost_deposit, initial: "balance=100")
  expect run_typing(["e", "q"]) == 0 and exported() == text
}

test "each example that ships opens, and is exported unchanged with no question" {
  name = each(
    "blind-write",
    "lost-deposit",
    "lost-update",
    "read-only-anomaly",
    "read-skew",
    "write-skew",
  )
  io.save("interleaving.md", shipped_text("{name}.md"))
  expect run_typing(["e", "q"]) == 0 and Stdout.out.contains("Exported")
  expect exported() == shipped_text("{name}.md")
}

test "a file that isn't an example is refused, and left alone" {
  expect refusal_of("# Shopping\n").contains("can't open that example. It has no line")
}

test "a file that can't be read isn't taken for an empty example" {
  io.save("interleaving.md", [0xff, 0xfe])
  expect main() == 1 and io.read("interleaving.md") == [0xff, 0xfe]
}

// A grid that was edited by hand.

test "a table that would open as a different example is refused, with its line and what to mend" {
  (number, line, message) = each(
    (12, "| 4 | commit | |\n", "Line 14: Remove the blank"),
    (12, "| 4 | commit | |\n\n\n", "Line 16: Remove the blank"),
    (9, "| 1 | read balance → 100, write balance = 5 | |", "Line 9: Only a whole number"),
    (11, "| 3 | write balance = 110 → 130 | |", "Line 11: Only a read"),
    (7, "| Row | T2 | T1 |", "Line 7: The column titled T2 is T1"),
    (7, "| Row | T1 | T21 |", "Line 7: The column titled T21 is T2"),
  )

  expect refusal_of(shipped_with("lost-update.md", [(number, line)])).contains(message)
}

test "other titles, wrong numbers and a table of notes don't change the example" {
  edited = shipped_with("lost-update.md", [
    (7, "| Row | Teller | T2 (open) |"),
    (9, "| 1 | read balance → -7 | |"),
    (10, "| 1 | | read balance → |"),
    (11, "| 1 | write balance = 110 | |"),
    (12, "| 1 | commit | |"),
    (13, "| 1 | | write balance = 120 |"),
    (14, "| 1 | | commit |"),
  ])

  expect export_over(edited + "\n| Row | Note |\n|-|-|\n| 4 | commit early |\n")
    == shipped_text("lost-update.md")
}

test "the number after a formula's → is worked out again, and may be left out" {
  cell = each("write balance = balance+50 → 1", "write balance = balance + 50")
  expect export_over(export_deposit().replace(first_deposit, cell))
    .contains("write balance = balance + 50 → 150")
}

test "a file with a write that no edit could leave is refused, at that write's line" {
  text = export_deposit()
  (before, after, message) = each(
    (first_deposit, "write balance = 110 → 110", "Line 11: Only a read or a formula"),
    (first_deposit, "write balance = - 5 → -5", "Line 11: Only a read or a formula"),
    (first_deposit, "write balance = balance → 1, commit", "Line 11: Only a whole number"),
    (first_deposit, "write balance = balance commit", "Line 11: Write a whole number"),
    ("{text.lines()[8]}\n", "", "Line 10: This write would use balance before T1 has read"),
    ("balance + 20", "balance * {Int.max_value()}", "Line 13: This write would overflow"),
  )

  expect refusal_of(text.replace(before, after)).contains(message)
}

// Notes and drafts around the grid.

test "a draft in a comment is refused, above the grid or below it" {
  draft = "<!-- First draft:\n\n| Row | T1 |\n|-|-|\n| 1 | read alice |\n| 2 | commit |\n\n-->\n"
  (above, number, grid) = each((7, 18, "lines 9 to 12"), (18, 22, "lines 7 to 16"))
  message = refusal_of(shipped_adding("write-skew.md", above, draft))
  expect message.contains("Line {number}: This looks like a row") and message.contains(grid)
}

test "a second grid is refused at its first row, even with no text above it" {
  message = refusal_of(shipped_adding("write-skew.md", 7, "| Row | T1 |\n|-|-|\n| 1 | commit |\n"))
  expect message.contains("Line 13: This looks like a row") and message.contains("lines 7 to 9")
}

test "a note between two rows is refused, at the row below it" {
  note = each("Bob commits too.", "### Bob commits too")
  row = each("| 8   |  | commit  |", "8 | | commit", "| | | commit |")
  message = refusal_of(shipped_with("write-skew.md", [(16, "\n{note}\n\n{row}")]))
  expect message.contains("Line 19: This looks like a row") and message.contains("lines 7 to 15")
}

test "a table of notes may mention steps" {
  expect export_over(shipped_text("write-skew.md") + table_of_notes)
    == shipped_text("write-skew.md")
}

test "a table of notes is refused if it has a row's number and a whole step" {
  expect refusal_of(shipped_text("write-skew.md") + table_of_notes + "| 8 | commit |\n")
    .contains("Line 43: This looks like a row")
}

// Settings that were edited by hand.

test "a second line for the mode is refused, even if it agrees or is in a comment" {
  name = each("read-skew.md", "write-skew.md")
  message = refusal_of(shipped_adding(name, 3, "<!-- The fix:\n{snapshot_line}\n-->\n"))
  expect message.contains(`Line 7: Line 4 begins "- Reads see:" too.`)
}

test "a second line of initial values is refused" {
  lines = "- Initial values: alice = 1\n- Initial values: bob = 1"
  expect refusal_of(shipped_with("write-skew.md", [(4, lines)]))
    .contains(`Line 5: Line 4 begins "- Initial values:" too.`)
}

test "a file holds one example" {
  expect refusal_of(shipped_text("write-skew.md") + shipped_text("read-skew.md"))
    .contains("Line 37: Line 3 begins")
}

test "the initial values may go on over the lines below" {
  values = each(
    " alice = 1,\n  bob = 1",
    " alice = 1,\nbob = 1",
    " alice = 1, bob =\n  1",
    "\n  alice = 1, bob = 1",
  )

  text = shipped_with("write-skew.md", [(4, "- Initial values:{values}")])
  expect export_over(text.replace("\n", each("\n", "\r\n"))) == shipped_text("write-skew.md")
}

test "lines of initial values that aren't one list are refused, at the first" {
  (values, last) = each(
    (" alice = 1\n  bob = 1", 5),
    ("\n  - alice = 1\n  - bob = 1", 6),
    (" alice = 1, bob = 1\n0", 5),
    (" alice = 1, bob = 1\nBoth are on call.", 5),
  )

  message = refusal_of(shipped_with("write-skew.md", [(4, "- Initial values:{values}")]))
  expect message.contains("Line 4: ") and message.contains("go on to line {last}")
}

test "the grid's titles may follow the initial values at once" {
  text = shipped_text("write-skew.md").replace("- Final values: alice = 0, bob = 0\n\n", "")
  expect text.lines()[4].starts_with("| Row") and export_over(text) == shipped_text("write-skew.md")
}

// Which mistake is named.

test "a bad step is named before a row outside the grid, and a formula with no value after it" {
  stray_row = "\n## Notes\n\n| 9 | commit |\n"
  (step, added, message) = each(
    (
      "write bob = carol",
      "",
      "Line 14: This write would use carol before T2 has read or written it.",
    ),
    ("write bob = carol", stray_row, "Line 38: This looks like a row"),
    ("erase bob", stray_row, "Line 14: A cell holds read, write, commit or abort."),
  )

  expect refusal_of(shipped_with("write-skew.md", [(14, "| 6 | | {step} |")]) + added)
    .contains(message)
}

test "a grid with no line of dashes is refused, at its titles" {
  lines = shipped_text("write-skew.md").lines().map(line => "{line}\n")
  expect refusal_of((lines[..7] + lines[8..]).join(""))
    .contains("Line 7: A line of dashes has to follow the table's titles.")
}

test "a missing grid is named, with no line's number, before a mistake in the initial values" {
  values = each("- Initial values: alice = 1, bob = 1", "- Initial values: alice")
  lines = shipped_with("write-skew.md", [(4, values)]).lines().map(line => "{line}\n")
  expect refusal_of(lines[..6].join(""))
    .ends_with("can't open that example. It has no table that begins with Row.")
}

test "a mode that isn't known is refused, with the two that are" {
  expect refusal_of(shipped_with("write-skew.md", [(3, "- Reads see: dirty values")])).contains(
    "Line 3: Reads see the latest committed values or a snapshot from the transaction's start."
  )
}
