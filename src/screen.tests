// Helpers that run the view with no terminal, and read back what it draws. A test that uses them
// needs a fake disk.
import io
import extra/term_ui as ui
import extra/tui { Frame }
import ./analysis
import ./app { App }
import ./document { Document }
import ./example { Example, Isolation }
import ./markdown_reader
import ./samples { example_of, shipped_text }
import ./view
import ./wording

pub const escape = "\x1b"
pub const erase_line = "\x15"
pub const up_key = "\x1b[A"
pub const down_key = "\x1b[B"
pub const right_key = "\x1b[C"
pub const left_key = "\x1b[D"
pub const page_up_key = "\x1b[5~"
pub const page_down_key = "\x1b[6~"
pub const home_key = "\x1b[H"
pub const end_key = "\x1b[F"
pub const delete_key = "\x1b[3~"

// Keys for a test to choose from at random, in groups that are split by spaces.
pub const formula_keys = "h j j k k l g G H J K L c a d m u U rx\r ry\r wx=x+y\r wy=x*x\r wx=-x\r "
  + "wy=3\r \r-x\r \r*4294967296\r \r\x15commit\r i\x15x=4294967296\r i\x15y=2\r"

pub const viewing_keys =
  "g G j j k k h l \x1b[5~ \x1b[6~ J K d c u e e r w i \r rx\r wx\r r1\r \x1b"

// A size of terminal, in columns and rows, at which none of the samples is wrapped or scrolled.
pub const roomy: (Int, Int) = (200, 40)

// Making an App.

pub fn app_of(example: Example) -> App { App.new(analysis.analyze(example)) }

pub fn app_for(script: Str, isolation: Isolation = :latest_committed, initial: Str = "") -> App {
  app_of(example_of(script, isolation, initial))
}

pub fn deposit_app() -> App { app_for(samples.lost_deposit, initial: "balance=100") }

pub fn shipped_app(name: Str) -> App { App.new(markdown_reader.parse(shipped_text(name))) }

// Saves the text as a.md, and opens that.
pub fn open_text(text: Str) -> (App, Document) {
  io.save("a.md", text)
  (file, opened) = document.open("a.md", "a.md")
  (App.new(opened), file)
}

// The text of the cell in the row that has this number on the screen.
pub fn cell(app: App, number: Int) -> Text { wording.cell_text(app.analysis.outcome, number - 1) }

// Typing. Only `type_with` keeps a file from one call to the next.

pub fn type_with(
  edit app: App,
  edit file: Document,
  keys: Str,
  size: (Int, Int) = (80, 24),
) -> Screen {
  var session = ui.Session.new(size)
  session.send_keys(keys, uses_alt: false)
  frame = session.render((edit provider) => with ui.View = edit provider {
    view.show(edit app, edit file)
  })

  Screen { frame, has_quit: session.has_quit() }
}

pub fn type_into(edit app: App, keys: Str, size: (Int, Int) = (80, 24)) -> Screen {
  var file = document.open("example.md", "example.md").0
  type_with(edit app, edit file, keys, size)
}

pub fn screen_after(script: Str, keys: Str, size: (Int, Int) = (80, 24)) -> Screen {
  var app = app_for(script)
  type_into(edit app, keys, size)
}

pub fn example_after(script: Str, keys: Str) -> Example {
  var app = app_for(script)
  _ = type_into(edit app, keys)
  app.example()
}

// Reading the screen.

pub type Screen { frame: Frame, pub readonly has_quit: Bool }

pub fn Screen.text(self) -> Text { @frame.text() }
pub fn Screen.contains(self, text: Str) -> Bool { @text().contains(text) }
pub fn Screen.lines(self) -> List<Text> { @text().lines().map(line => "{line.trim_end()}") }

// The lines of the cell that's under the cursor, without their indents.
pub fn Screen.highlighted_lines(self) -> List<Text> {
  ui.highlighted_text(@frame).lines().map(line => "{line.trim()}")
}

// The titles, the rule below them and the rows. They're the lines that have the margin's upright.
pub fn Screen.grid_lines(self) -> List<Text> {
  lines = @lines()
  rule = lines.first_where(line => line.contains("─┼")) else panic("the grid isn't in view")
  upright = rule.cut_text("┼").0.char_count()
  lines.filter(line => line.char_list().get(upright) is some('│' | '┼'))
}

// A wrapped row has several.
pub fn Screen.row_lines(self) -> List<Text> { copy @grid_lines()[2..] }

pub fn Screen.row_numbers(self) -> List<Int> {
  @row_lines().filter_map(line => line.cut_text("│").0.trim().to_int())
}
