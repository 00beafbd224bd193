// What the screen shows, and what each key does.
import extra/term_ui as ui
import extra/tui { Color, Key, Run, Style }
import ./analysis { Analysis, Verdict }
import ./app { App, Prompt }
import ./grid
import ./notation
import ./wording

const page_rows = 10
const max_cycle_rows = 4
const muted = Style { dim: true }
const strong = Style { bold: true }

pub fn show(edit app: App) {
  field("Reads see", app.example().isolation.title)
  field("Initial", wording.initial_values_text(app.example()))
  ui.canvas((edit frame) => grid.draw(edit frame, app))
  field("Final", notation.values_text(app.analysis.outcome.final_values))
  ui.separator()
  verdict_panel(app.analysis)
  ui.separator()
  status_line(app)

  // A notice lasts until the next key.
  ui.intercept_keys(_ => {
    app.notice = none
    false
  })

  if app.prompt is some(prompt) { return prompt_line(edit app, prompt) }
  ui.label(" r read  w write  c commit  a abort  d delete  u undo  m mode  q quit", style: muted)
  ui.on_event(event => event is :key(key, :plain) and handle_key(edit app, key))
}

// Returns false for a key that does nothing.
fn handle_key(edit app: App, key: Key) -> Bool {
  match key {
    :up | :char('k') => app.move_to(app.row - 1, app.column)
    :down | :char('j') => app.move_to(app.row + 1, app.column)
    :left | :char('h') => app.move_to(app.row, app.column - 1)
    :right | :char('l') => app.move_to(app.row, app.column + 1)
    :page_up => app.move_to(app.row - page_rows, app.column)
    :page_down => app.move_to(app.row + page_rows, app.column)
    :home | :char('g') => app.move_to(0, app.column)
    :end | :char('G') => app.move_to(app.example().steps.size, app.column)
    :char('r') => app.begin_step(:read)
    :char('w') => app.begin_step(:write)
    :char('c') => app.end_transaction(:commit)
    :char('a') => app.end_transaction(:abort)
    :enter => app.begin_change()
    :delete | :char('d') => app.delete_step()
    :char('K') => app.shift_step(down: -1, right: 0)
    :char('J') => app.shift_step(down: 1, right: 0)
    :char('H') => app.shift_step(down: 0, right: -1)
    :char('L') => app.shift_step(down: 0, right: 1)
    :char('i') => app.begin_initial_values()
    :char('n') => app.clear()
    :char('u') => app.undo()
    :char('U') => app.redo()
    :char('m') => app.toggle_isolation()
    :char('q') => ui.quit()
    else => return false
  }

  true
}

fn field(name: Str, value: Str) {
  ui.styled_text(
    [Run { text: " {name.pad_end(10)}", style: muted }, Run { text: value }],
    wraps: false,
  )
}

table verdict_color(verdict: Verdict) -> Color {
  :serializable([])                               => :usual
  :serializable(_) or :serializable_despite(_, _) => :green
  :not_serializable(_)                            => :red
  :undecided(_)                                   => :yellow
}

fn verdict_panel(analysis: Analysis) {
  style = Style { color: verdict_color(analysis.verdict), bold: true }
  ui.label(" {wording.headline(analysis.verdict)}", style: style)
  ui.label(" {wording.explanation(analysis.verdict)}")
  cycle = analysis.verdict.cycle() else return
  shown = if cycle.size <= max_cycle_rows { cycle.size } else { max_cycle_rows - 1 }
  for link in cycle[..shown] { ui.label("   {wording.link_text(analysis.outcome, link)}") }
  if shown < cycle.size {
    ui.label("   and {cycle.size - shown} more links", style: muted)
  }
}

fn status_line(app: App) {
  match app.notice {
    some(:refused(text)) => ui.text(" {text}", style: Style { color: :red, bold: true })
    some(:done(text)) => ui.text(" {text}", style: Style { color: :green })
    none => ui.label(" {wording.origin(app.analysis.outcome, app.row) else ""}")
  }
}

fn prompt_line(edit app: App, prompt: Prompt) {
  name = notation.transaction_name(app.column)
  (question, sample) = match prompt {
    :read => ("{name} reads:", "a name, such as x")
    :write => ("{name} writes:", "a name and a value, such as x = 5")
    :change_step =>
      ("Change {notation.row_name(app.row)} to:", "read x, write x = 5, commit or abort")
    :initial_values => ("Initial values:", "such as x = 10, y = 20")
  }

  ui.row(gap: 1, () => {
    ui.label(" {question}", style: strong)
    if ui.text_input("prompt", edit app.typed, placeholder: sample) { app.submit_prompt() }
    ui.label("Esc cancels ", style: muted)
  })

  if ui.is_pressed(:escape) { app.cancel_prompt() }
}
