// What the screen says around the grid, and in its lists. The keys that edit are tested in
// app.tests, and e, n and q in exporting.tests. The grid has grid.tests and plain_grid.tests, and
// short terminals have layout.tests. They all use the helpers in screen.tests.
import system { FakeDisk }
import ./samples { example_of, ring }
import ./screen {
  Screen, app_for, deposit_app, down_key, escape, example_after, page_down_key, roomy, screen_after,
  type_into, type_with,
}

with Fs, Disk = FakeDisk.new()

// The lines of the one-at-a-time list that are on the screen.
fn listed_runs(screen: Screen) -> List<Text> {
  without_scrollbar = screen.text().replace("┃", "")
  parts = without_scrollbar.split_text("│").map(part => "{part.trim()}")
  parts.filter(part => part.starts_with("T") and part.contains(": x = "))
}

// The lines around the grid.

test "a long path leaves room for what reads see" {
  var app = app_for(""), file = document.open("a.md", "some/folder/{"long".repeat(20)}.md").0
  screen = type_with(edit app, edit file, "m")
  expect screen.contains("transaction's start") and screen.contains("…*")
}

test "a read says where its value came from" {
  script = "1 read x; 2 write x=1; 2 read x; 2 commit; 1 read x"
  expect screen_after(script, "g").contains("Row 1 sees the initial value.")
  expect screen_after(script, "gjj").contains("Row 3 sees its transaction's own write in row 2.")
  expect screen_after(script, "k").contains("Row 5 sees T2's committed write in row 2.")
  expect not screen_after(script, each("", "gj", "gjjj")).contains(" sees ")
}

test "the Final line also has the value that every order agrees on, if that's another" {
  (script, initial, shown): (Text, Text, Text) = each(
    (samples.lost_deposit, "balance=100", "balance = 120 (130 one at a time)"),
    (samples.lost_deposit, "a=1, z=2", "a = 1, balance = 20 (30 one at a time), z = 2"),
    (samples.stale_read, "", "x = 5, y = 1, z = 6"),
    (samples.near_overflow, samples.just_below_half, "x = 4611686018427387904"),
    (samples.five_counters("commit"), "", "x = 1"),
    (samples.five_counters("abort"), "", "x = 1 (4 one at a time)"),
  )

  var app = app_for(script, initial: initial)
  expect type_into(edit app, "", roomy).lines().any(line => line.trim() == "Final     {shown}")
}

// The verdict, and the links that Tab lists.

test "the verdict follows each edit" {
  script = "1 read x; 2 write x=1; 2 commit; 1 read x"
  expect screen_after("", "").contains("Nothing has committed yet.")
  expect screen_after(script, "").contains("Serializable, in the order T2.")
  expect screen_after(script, "cm").contains("Serializable, in the order T1, T2.")

  screen = screen_after(script, "c")
  expect screen.contains("Not serializable") and screen.contains("cycle is T1 → T2 → T1:")
  expect screen.contains("T1 -rw→ T2: row 1 reads x = 0, and row 2 replaces it with 1")
  expect screen.contains("T2 -wr→ T1: row 2 writes x = 1, and row 4 reads it")
  expect screen.contains("Initial   x = 0") and screen.contains("Final     x = 1")
}

test "a cycle that does no harm, or that can't be judged, isn't called offending" {
  harmless = screen_after("1 read x; 2 write x=0; 2 commit; 1 read x; 1 commit", "")
  expect harmless.contains("Serializable, in the order") and harmless.contains("despite the cycle")
  expect screen_after(samples.hard_search(30), "").contains("Undecided")
}

test "the cycle's links are named and marked, and Tab lists the others too" {
  var app = app_for(
    "1 write y=1; 1 commit; 2 read y; 2 read x; 3 read x; 2 write x=1; 3 write x=2; 2 commit; 3 commit"
  )
  cycle = ["T2 -ww→ T3: row 6 writes x = 1", "T3 -rw→ T2: row 5 reads x = 0"]
  other = "T1 -wr→ T2: row 1 writes y = 1"
  screen = type_into(edit app, "")
  expect cycle.all(link => screen.contains(link)) and not screen.contains(other)
  expect app.arrows.all(arrow => arrow.is_in_cycle == (arrow.link.item == "x"))

  list = type_into(edit app, "\t")
  expect cycle.all(link => list.contains(link)) and list.contains(other)
}

test "Tab lists the links of a cycle that's too long for the main screen" {
  expect screen_after(ring(6), "").contains("and 3 more links")
  expect screen_after(ring(6), "\t").contains("T2 -rw→ T1: row 2 reads k1 = 0")
}

// The one-at-a-time list.

test "o lists what each order would give, and follows each edit" {
  var app = deposit_app()
  screen = type_into(edit app, "o", roomy)
  expect screen.contains("T1, T2: balance = 130; row 2 would read 110, not 100")
  expect screen.contains("T2, T1: balance = 130; row 1 would read 120, not 100")
  expect not screen.contains("more than four")
  expect type_into(edit app, "{escape}gjJJo", roomy).contains("T1, T2: balance = 130; matches")
}

test "o's list closes as Tab's does, takes no other keys, and is mentioned by ?" {
  expect example_after("", "oc{each(escape, "n")}a") == example_of("1 abort")
  expect screen_after("", "?").contains("o                list what each one-at-a-time order")
}

test "o says so if nothing has committed" {
  screen = screen_after("1 read x; 1 abort", "o")
  expect screen.contains("One at a time") and screen.contains("│ Nothing has committed yet.")
}

test "with more than four committed transactions, o lists only the order of commits" {
  screen = screen_after(samples.five_counters("commit"), "o")
  expect listed_runs(screen) == ["T5, T4, T3, T2, T1: x = 5; row 1 would read 4, not 0"]
  expect screen.contains("With more than four committed transactions, only the order of commits")
}

test "all 24 orders of four can be reached in a short terminal" {
  (script, key) = (samples.five_counters("abort"), each(down_key, page_down_key))
  var seen = List<Text>()
  for presses in 0..24 {
    screen = screen_after(script, "o" + key.repeat(presses), (80, 12))
    for line in listed_runs(screen) { seen.push_unique(line) }
  }

  expect seen.size == 24 and seen.is_sorted()
  expect seen[0] == "T1, T2, T3, T4: x = 4; row 2 would read 1, not 0"
}

test "the end of a line that's taller than the list can be reached" {
  script = List.filled_by(100, at => "1 write item{at}=1").join("; ") + "; 1 commit"
  expect not screen_after(script, "o", (80, 12)).contains("matches")
  expect screen_after(script, "o" + down_key.repeat(30), (80, 12)).contains("matches")
}

// The list of keys.

test "? shows the keys, which do nothing until it's closed" {
  expect screen_after("", "?").contains("replaces what the other read")
  expect example_after("", "?c{escape}a") == example_of("1 abort")
}
