// How the screen's height is shared out, and what stays in view in a short terminal.
import random
import system { FakeDisk }
import ./document
import ./example { Example }
import ./notation
import ./random_examples { crowded_example, random_example }
import ./samples { example_of, lost_update, ring }
import ./screen { app_for, app_of, escape, shipped_app, type_into, type_with, viewing_keys }
import ./wording

with Fs, Disk = FakeDisk.new()

fn without_spaces(text: Str) -> Text { text.words().map(word => "{word}").join("") }

test "the whole screen, at 24 rows" {
  var app = app_for(ring(5))
  lines = type_into(edit app, "r", (44, 24)).lines()
  expect lines.join("\n") == """
     Reads see the latest committe…    example.…
     Initial   k0 = 0, k1 = 0, k2 = 0, k3 = 0, …
        │ T1           │ T2           │ T3
    ────┼──────────────┼──────────────┼── more ▶
      9 │              │ commit       │
     10 │              │              │ write k…
     11 │              │              │ commit
     12 │              │              │
     13 │              │              │
     14 │              │              │
     15 │              │              │
     16 │              │              │
     Final     k0 = 1, k1 = 1, k2 = 1, k3 = 1, …
    ────────────────────────────────────────────
     Not serializable: no one-at-a-time order m…
     The offending cycle is T1 → T5 → T4 → T3 →…
       T1 -rw→ T5: row 1 reads k0 = 0, and row …
       T5 -rw→ T4: row 5 reads k4 = 0, and row …
       T4 -rw→ T3: row 4 reads k3 = 0, and row …
       and 2 more links, which Tab lists
    ────────────────────────────────────────────
     T1 can't have a step below its commit or
    abort.
     T1 reads: a name, such as x    Esc cancels
    """
}

test "a short terminal shows the cursor's row, the titles and the verdict" {
  var app = shipped_app(each("read-only-anomaly.md", "lost-update.md"))
  (height, least_rows) = each((14, 3), (12, 1))
  links = (app.analysis.verdict.cycle() else []).map(link => {
    wording.link_text(app.analysis.outcome, link)
  })

  for row in 0..=app.example().steps.size {
    for keys in [if row == 0 { "g" } else { "j" }, "r", escape] {
      screen = type_into(edit app, keys, (80, height))
      expect screen.row_numbers().has(row + 1) and screen.row_numbers().size >= least_rows
      expect screen.contains("│ T1 ") and screen.contains("│ T2 ")
      expect screen.contains("Not serializable") and screen.contains("Tab lists")
      expect screen.contains("T1 reads:") == (keys == "r")
    }
  }

  list = type_into(edit app, "\t", (80, height))
  expect links.size >= 2 and links.all(link => list.contains(link))
}

test "a notice that's taller than the screen is cut short, and the grid stays" {
  var app = app_for(lost_update), file = document.open("a.md", "folder/".repeat(500) + "a.md").0
  screen = type_with(edit app, edit file, "e", (80, each(12, 14, 24)))
  expect screen.row_numbers().has(7) and screen.contains("Not serializable")
  expect screen.contains("Exported to") and screen.contains("…\n r read")
}

test "from 12 rows up, all that an edit needs is in view, whatever is typed" {
  (height, kind) = (each(12..=25), each(0..8))
  seed = u64(8 * height + kind)
  var rng = random.new(seed)
  var app = app_of(match kind {
    0 => Example.new()
    1 => random_example(seed)
    2 => crowded_example(seed, 6)
    else => example_of(ring(kind - 1))
  })

  // A long name makes the notice of an export wrap, onto several rows.
  var file = document.open("a.md", "my folder/".repeat(rng.below(16)) + "a.md").0
  groups = viewing_keys.split(' ').list()
  for _ in 0..25 {
    screen =
      type_with(edit app, edit file, groups[rng.below(groups.size)], (40 + rng.below(60), height))
    (titles, rows) = (screen.grid_lines()[0], screen.row_numbers())
    title = " {notation.transaction_name(app.column)} "
    expect rows.has(app.row + 1)
    expect titles.starts_with("    │") and titles.contains(title)
    expect screen.contains(wording.headline(app.analysis.verdict).first_bytes(30))
    if height >= 14 { expect rows.size >= min(3, app.example().steps.size + 1) }
    if app.prompt is not none { expect screen.contains("Esc cancels") }
    if app.notice is some(:done(text) | :refused(text)) {
      expect without_spaces(screen.text()).contains(without_spaces(text))
    }

    // No link is left out unmentioned, and none is shown at the cost of anything else.
    cycle = app.analysis.verdict.cycle() else []
    shown = cycle.count(link => {
      screen.contains(wording.link_text(app.analysis.outcome, link).first_bytes(30))
    })

    expect screen.contains("Tab lists") == (shown < cycle.size)
    if shown > 0 {
      expect ["Reads see", "Initial", "Final"].all(word => screen.contains(word))
      expect screen.contains(wording.explanation(app.analysis.verdict).first_bytes(30))
      expect screen.lines().count(line => line.starts_with("─".repeat(10))) == 2
    }
  }
}
