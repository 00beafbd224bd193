// What the screen shows, and what each key does.
import io
import extra/term_ui as ui
import extra/tui { Color, Key, Run, Style, truncate, wrap }
import ./analysis { Analysis, Verdict }
import ./app { App, Dialog, Prompt }
import ./document { Document, HasOtherWork }
import ./grid
import ./layout { Layout }
import ./notation
import ./wording

const page_rows = 10
const max_name_width = 22
const key_guide = """
  arrows, h j k l  move the cursor (also g, G, Page Up and Page Down)
  r w c a          put a read, write, commit or abort at the cursor
  Enter            change this row's step
  K J              move this row's step up or down
  H L              move it to the transaction on the left or right
  d                delete this row
  i                set the initial values
  m                switch between latest committed values and snapshots
  u U              undo, redo
  n                start a new example
  Tab              list every dependency
  o                list what each one-at-a-time order would give
  e                export
  q                quit

  An arrow points to the transaction that has to come later, because it
  wr               reads what the other wrote
  ww               replaces what the other wrote
  rw               replaces what the other read
  """

const muted = Style { dim: true }
const strong = Style { bold: true }

pub fn show(edit app: App, edit document: Document) {
  // It's the example on the screen that's compared with the export, so main's claims are about it.
  claim before Document.is_behind(_, example) { identical(example, (old app).example()) }

  // The keys or the prompt take the last row.
  ui.with_size((width, rows) => main_screen(app, document, width, height: rows + 1))

  // A notice lasts until the next key.
  ui.intercept_keys(_ => {
    app.notice = none
    false
  })

  if app.prompt is some(prompt) { return prompt_line(edit app, prompt) }
  ui.label(
    " r read  w write  c commit  a abort  m mode  e export  ? all keys  q quit",
    style: muted,
  )
  if app.dialog is some(dialog) { return show_dialog(edit app, edit document, dialog) }
  ui.on_event(event => event is :key(key, :plain) and handle_key(edit app, edit document, key))
}

fn main_screen(app: App, document: Document, width: Size, height: Size) {
  status = status_line(app)
  notice_size = if app.notice is none { 0 } else { wrap([status], width).size }
  cycle_size = app.analysis.verdict.cycle()?.size else 0
  wrapped_lines = grid.wrapped_lines(app, width, height)
  room = layout.share_out(height, cycle_size, notice_size, wrapped_lines)
  if room.shows(:isolation) {
    ui.row(gap: 2, () => {
      field("Reads see", app.example().isolation.title)
      ui.spacer()
      ui.label(file_label(document, app), style: muted)
    })
  }

  if room.shows(:initial_values) {
    field("Initial", notation.values_text(app.analysis.outcome.initial_values))
  }

  ui.canvas(
    height: :fixed(grid.header_rows + room.grid_rows),
    (edit frame) => grid.draw(edit frame, app),
  )

  if room.shows(:final_values) { field("Final", wording.final_values_text(app.analysis)) }

  if room.shows(:upper_rule) { ui.separator() }
  verdict_panel(app.analysis, room)
  if room.shows(:lower_rule) { ui.separator() }
  ui.column(height: :fixed(room.status_rows), () => {
    ui.styled_text([status], wraps: app.notice is not none)
  })
}

// Returns false for a key that does nothing.
fn handle_key(edit app: App, edit document: Document, key: Key) -> Bool {
  match key {
    :up | :char('k') => app.move_to(app.row - 1, app.column)
    :down | :char('j') => app.move_to(app.row + 1, app.column)
    :left | :char('h') => app.move_to(app.row, app.column - 1)
    :right | :char('l') => app.move_right()
    :page_up => app.move_to(app.row - page_rows, app.column)
    :page_down => app.move_to(app.row + page_rows, app.column)
    :home | :char('g') => app.move_to(0, app.column)
    :end | :char('G') => app.move_to(app.example().steps.size, app.column)
    :char('r') => app.begin_step(:read)
    :char('w') => app.begin_step(:write)
    :char('c') => app.end_transaction(:commit)
    :char('a') => app.end_transaction(:abort)
    :enter => app.begin_change()
    :delete | :char('d') => app.delete_step()
    :char('K') => app.shift_step(down: -1, right: 0)
    :char('J') => app.shift_step(down: 1, right: 0)
    :char('H') => app.shift_step(down: 0, right: -1)
    :char('L') => app.shift_step(down: 0, right: 1)
    :char('i') => app.begin_initial_values()
    :char('n') if document.is_behind(app.example()) and not app.example().is_blank() =>
      app.dialog = :confirm_new
    :char('n') => app.clear()
    :char('u') => app.undo()
    :char('U') => app.redo()
    :char('m') => app.toggle_isolation()
    :tab => app.dialog = :dependencies
    :char('o') => app.dialog = :runs
    :char('?') => app.dialog = :help
    :char('e') => export(edit app, edit document, may_replace: false)
    :char('q') if document.is_behind(app.example()) => app.dialog = :confirm_quit
    :char('q') => ui.quit()
    else => return false
  }

  true
}

fn export(edit app: App, edit document: Document, may_replace: Bool) {
  // It's the example on the screen that's exported.
  claim before Document.export(_, analysis, _, _) { identical(analysis, old app.analysis.value) }

  app.dialog = none
  document.export(app.analysis, app.example_number, may_replace) catch e {
    match e {
      HasOtherWork(_) => app.dialog = :confirm_replace
      io.Error(reason) => app.notice = :refused("Not exported: {reason}")
    }

    return
  }

  app.notice = :done("Exported to {document.name}.")
}

fn show_dialog(edit app: App, edit document: Document, dialog: Dialog) {
  match dialog {
    :help => ui.dialog("help", "Keys", width: :fixed(74), () => {
      ui.text(key_guide)
      closing_keys(edit app)
    })
    :dependencies => list_dialog(edit app, "Dependencies", dependency_list)
    :runs => list_dialog(edit app, "One at a time", run_list)
    :confirm_replace => ui.dialog("replace", "Replace the file?", () => {
      ui.text("{document.name} has text that exporting would lose.")
      if ui.is_pressed(:char('y'), help: "replace it") {
        export(edit app, edit document, may_replace: true)
      }

      closing_keys(edit app)
    })
    :confirm_new => ui.dialog("new", "Start a new example?", () => {
      if may_leave(edit app, edit document, "start anyway") { app.clear() }
    })
    :confirm_quit => ui.dialog("quit", "Quit?", () => {
      if may_leave(edit app, edit document, "quit anyway") { ui.quit() }
    })
  }
}

// Asks about changes that haven't been exported. Returns true once they have been, or are given up.
fn may_leave(edit app: App, edit document: Document, anyway: Str) -> Bool {
  ui.text("Your changes haven't been exported.")
  if ui.is_pressed(:char('e'), help: "export first") {
    export(edit app, edit document, may_replace: false)
    return not document.is_behind(app.example())
  }

  if ui.is_pressed(:char('y'), help: anyway) {
    app.dialog = none
    return true
  }

  closing_keys(edit app)
  false
}

fn list_dialog(edit app: App, title: Str, list: fn(Analysis)) {
  ui.dialog(title, title, width: :percent(95), height: :percent(90), () => {
    list(app.analysis)
    closing_keys(edit app)
  })
}

fn run_list(analysis: Analysis) {
  ui.scroll_list("runs", max(analysis.runs.size, 1), at => {
    if at == 0 and wording.runs_note(analysis) is some(note) { ui.text(note) }
    if analysis.runs.get(at) is some(run) { ui.text(wording.run_text(analysis.outcome, run)) }
  })
}

// All that the main screen may have had to cut short. The cycle's links come first.
fn dependency_list(analysis: Analysis) {
  cycle = analysis.verdict.cycle() else []
  in_cycle = Set.of(cycle)
  links = cycle + analysis.links.filter(link => not in_cycle.has(link))
  ui.scroll_list("links", links.size + 1, at => {
    if at == 0 {
      ui.text("{wording.headline(analysis.verdict)} {wording.explanation(analysis.verdict)}")
    } else {
      ui.text(wording.link_text(analysis.outcome, links[at - 1]), style: Style {
        bold: at <= cycle.size,
      })
    }
  })
}

fn closing_keys(edit app: App) {
  if ui.is_pressed(:escape, help: "go back") or ui.is_pressed(:char('n')) { app.dialog = none }
  ui.key_help()
}

// The name is kept short, so that a long path can't crowd out what reads see.
fn file_label(document: Document, app: App) -> Text {
  name = document.name.cut_last('/').1 else document.name
  mark = if document.is_behind(app.example()) { "*" } else { "" }
  "{truncate(name, max_name_width)}{mark} "
}

fn field(name: Str, value: Str) {
  ui.styled_text(
    [Run { text: " {name.pad_end(10)}", style: muted }, Run { text: value }],
    wraps: false,
  )
}

table verdict_color(verdict: Verdict) -> Color {
  :serializable([])                               => :usual
  :serializable(_) or :serializable_despite(_, _) => :green
  :not_serializable(_)                            => :red
  :undecided(_)                                   => :yellow
}

fn verdict_panel(analysis: Analysis, room: Layout) {
  style = Style { color: verdict_color(analysis.verdict), bold: true }
  ui.label(" {wording.headline(analysis.verdict)}", style: style)
  if room.shows(:explanation) { ui.label(" {wording.explanation(analysis.verdict)}") }
  cycle = analysis.verdict.cycle() else return
  shown = if cycle.size <= room.link_rows { cycle.size } else { room.link_rows - 1 }
  for link in cycle[..shown] { ui.label("   {wording.link_text(analysis.outcome, link)}") }
  if shown == 0 {
    ui.label("   Tab lists the cycle's {cycle.size} links", style: muted)
  } else if shown < cycle.size {
    ui.label("   and {cycle.size - shown} more links, which Tab lists", style: muted)
  }
}

fn status_line(app: App) -> Run {
  match app.notice {
    some(:refused(text)) => Run { text: " {text}", style: Style { color: :red, bold: true } }
    some(:done(text)) => Run { text: " {text}", style: Style { color: :green } }
    none => Run { text: " {wording.origin(app.analysis.outcome, app.row) else ""}" }
  }
}

fn prompt_line(edit app: App, prompt: Prompt) {
  name = notation.transaction_name(app.column)
  (question, sample) = match prompt {
    :read => ("{name} reads:", "a name, such as x")
    :write => ("{name} writes:", "a value or a formula, as in x = 5 or x = x + 1")
    :change_step =>
      ("Change {notation.row_name(app.row)} to:", "read x, write x = 5, commit or abort")
    :initial_values => ("Initial values:", "such as x = 10, y = 20")
  }

  ui.row(gap: 1, () => {
    ui.label(" {question}", style: strong)
    if ui.text_input("prompt", edit app.typed, placeholder: sample) { app.submit_prompt() }
    ui.label("Esc cancels ", style: muted)
  })

  if ui.is_pressed(:escape) { app.cancel_prompt() }
}
