// A Session runs the view with no terminal.
import extra/tui { Frame }
import ./example { Example }
import ./samples { example_of, lost_update }

const escape = "\x1b"

fn type_into(edit app: App, keys: Str, size: (Int, Int) = (80, 24)) -> Frame {
  var session = ui.Session.new(size)
  session.send_keys(keys, uses_alt: false)
  session.render((edit provider) => with ui.View = edit provider { show(edit app) })
}

fn frame_after(script: Str, keys: Str, size: (Int, Int) = (80, 24)) -> Frame {
  var app = App.new(example_of(script))
  type_into(edit app, keys, size)
}

fn screen_after(script: Str, keys: Str) -> Text { frame_after(script, keys).text() }

fn example_after(script: Str, keys: Str) -> Example {
  var app = App.new(example_of(script))
  _ = type_into(edit app, keys)
  app.example()
}

test "a lost update can be typed in" {
  expect example_after("", "rx\rlrx\rhwx=1\rlwx = 2\rhclc") == example_of(lost_update)
}

test "a new step goes at the cursor, and pushes the rest down" {
  expect example_after("1 read x; 1 commit", "klwy=1\r")
    == example_of("1 read x; 2 write y=1; 1 commit")
}

test "m changes what the reads see" {
  script = "1 read y; 2 write x=7; 2 commit; 1 read x"
  expect screen_after(script, each("", "mm")).contains("read x → 7")
  expect screen_after(script, "m").contains("read x → 0")
  expect screen_after(script, "m").contains("Reads see a snapshot")
}

test "a step can't go below its transaction's end, or an end above a step" {
  keys = each("r", "w", "c", "gc", "ga")
  expect screen_after(lost_update, keys).contains("T1 can't have a step below its commit or abort.")
  expect example_after(lost_update, keys) == example_of(lost_update)
  expect not screen_after(lost_update, "{keys}k").contains("can't")
}

test "a on a commit turns it into an abort" {
  expect example_after("1 read x; 1 commit", "ka") == example_of("1 read x; 1 abort")
}

test "a mistake at a prompt can be corrected or canceled" {
  expect screen_after("", "wx\r").contains("Give a name and a value")
  expect example_after("", "wx\r=3\r") == example_of("1 write x=3")
  expect example_after("", "wq{escape}ry\r") == example_of("1 read y")
}

test "the cursor stays in view in a tall, wide grid" {
  script = List.filled_by(60, at => "{at / 3 + 1} write x={at}").join("; ")
  expect ui.highlighted_text(frame_after(script, "g")).trim() == "write x = 0"
  expect ui.highlighted_text(frame_after(script, "k" + "l".repeat(19))).trim() == "write x = 59"
}

test "the verdict follows each edit" {
  script = "1 read x; 2 write x=1; 2 commit; 1 read x"
  expect screen_after("", "").contains("Nothing has committed yet.")
  expect screen_after(script, "").contains("Serializable, in the order T2.")
  expect screen_after(script, "cm").contains("Serializable, in the order T1, T2.")

  screen = screen_after(script, "c")
  expect screen.contains("Not serializable") and screen.contains("cycle is T1 → T2 → T1:")
  expect screen.contains("T1 -rw→ T2: row 1 reads x = 0, and row 2 replaces it with 1")
  expect screen.contains("T2 -wr→ T1: row 2 writes x = 1, and row 4 reads it")
  expect screen.contains("Initial   x = 0") and screen.contains("Final     x = 1")
}

test "a cycle that does no harm, or that can't be judged, isn't called offending" {
  harmless = screen_after("1 read x; 2 write x=0; 2 commit; 1 read x; 1 commit", "")
  expect harmless.contains("Serializable, in the order") and harmless.contains("despite the cycle")
  expect screen_after(samples.hard_search(30), "").contains("Undecided")
}

test "a read says where its value came from" {
  script = "1 read x; 2 write x=1; 2 read x; 2 commit; 1 read x"
  expect screen_after(script, "g").contains("Row 1 sees the initial value.")
  expect screen_after(script, "gjj").contains("Row 3 sees its transaction's own write in row 2.")
  expect screen_after(script, "k").contains("Row 5 sees T2's committed write in row 2.")
}
