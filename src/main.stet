// interleave [FILE]
//
// Shows a screen on the terminal until the user quits.
import cli
import io
import screen_io { ScreenIo }
import system
import terminal
import extra/term_ui as ui
import ./app { App }
import ./document { Document }
import ./example { Example, Item }
import ./markdown_reader { Unreadable }
import ./view

// Shows what each read sees when database transactions interleave.
data Options {
  file: cli.File?,  // the Markdown file to open and export to, which is interleaving.md by default
}

Options is cli.Cli { file as "FILE" }

data State { app: App, document: Document }

// Files are only reached by opening the example, which just reads, and by exporting it.
claim never uses files except [document.open, Document.export]

// An export may replace other work only if y has been pressed. At which question is only tested.
claim before Document.export(_, _, _, may_replace) inside view.show {
  if may_replace { is_y_pressed() }
}

// A new example may take the place of one that hasn't been exported only if that's blank, or y has
// been pressed.
claim before App.clear(app) inside view.show {
  is_blank(app.example()) or is_exported(app.example()) or is_y_pressed()
}

// It quits only if the example has been exported, or y has been pressed.
claim before ui.quit() inside view.show { last Document.is_behind returned false or is_y_pressed() }

spec fn is_blank(example: Example) -> Bool {
  example.steps.is_empty() and every item: Item { example.initial_value(item) == 0 }
}

spec fn is_exported(example: Example) -> Bool {
  any Document.is_behind(_, asked) returned false { identical(asked, example) }
}

spec fn is_y_pressed() -> Bool {
  any ui.is_pressed(key, _, _) returned true { key is :char('y') }
}

// How long the program has to finish after a signal such as SIGTERM.
const time_to_stop = 5s

// Takes over the terminal, runs the view until it ends, and then puts the terminal back.
fn run_on_screen(edit state: State) -> ui.Ending {
  // With the mouse left alone, text on the screen can be selected and copied.
  options = ui.Options { uses_mouse: false }
  (ending, received) = terminal.full_screen(time_to_stop, screen => with ScreenIo = screen.io() {
    ui.run(edit state, options, (edit draft, edit provider) => with ui.View = edit provider {
      view.show(edit draft.app, edit draft.document)
    })
  })

  // If a signal stopped the program, it exits by that signal once main has returned.
  if received is some(signal) { Signals.exit_with_signal(signal) }
  ending
}

fn open(file: cli.File?) -> State {
  (document, analysis) = if file is some(named) {
    document.open(named.path(), named.text())
  } else {
    document.open("interleaving.md", "interleaving.md")
  }

  State { app: App.new(analysis), document }
}

fn main() -> u8 {
  options = cli.read<Options>("interleave") catch e { return cli.report(e) }
  var state = open(options.file) catch e {
    return match e {
      io.Error(reason) => io.report(1, "interleave: {reason}")
      Unreadable(problem) => {
        place = if problem.line_number is some(number) { "Line {number}: " } else { "" }
        io.report(
          1,
          "interleave: can't open that example. {system.unquoted_line(place + problem.reason)}",
        )
      }
    }
  }

  ending = run_on_screen(edit state) catch e {
    return io.report(1, "interleave: can't use the terminal: {e}")
  }

  match ending {
    :quit => 0
    :interrupted => 130  // as a shell reports Ctrl-C
  }
}
