// What the screen shows, and what each key does.
import extra/term_ui as ui
import ./example { Example }

pub fn show(edit example: Example) {
  ui.label("Reads see {example.isolation.title}")
  ui.spacer()
  if ui.is_pressed(:char('q'), help: "quit") { ui.quit() }
  ui.key_help()
}
