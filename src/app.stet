// The state of the interface, and what the user can do to it.
import ./analysis { Analysis }
import ./arrows { Arrow }
import ./example { Action, Example, Row, Step, Transaction }
import ./notation { NotationError }
import ./outcome { BadWrite, Outcome }
import ./wording
import ./wrapping { Extent }

// What the line of text that's being typed is for.
pub type Prompt = read | write | change_step | initial_values

pub type Dialog = help | dependencies | runs | confirm_replace | confirm_new | confirm_quit
pub type Notice = done(Text) | refused(Text)

// An example, and where the cursor was in it.
data Version { example: Example, example_number: Int, row: Row, column: Transaction }

pub type App {
  pub readonly analysis: Frozen<Analysis>,
  pub readonly arrows: Frozen<List<Arrow>>,
  // What each column needs, including the spare one.
  pub readonly extents: Frozen<List<Extent>>,
  // Which example this is. Edits keep the number, and each new example gets one of its own.
  pub readonly example_number: Int = 0,
  last_number: Int = 0,
  // The cursor. The grid has one spare row and one spare column, which is how it grows.
  pub readonly row: Row = 0,
  pub readonly column: Transaction = 0,
  // How far the view has gone on past the cursor, to show more of the arrows.
  pub readonly pan: Int = 0,
  pub readonly prompt: Prompt? = none,
  pub typed: Text = "",
  pub dialog: Dialog? = none,
  pub notice: Notice? = none,
  undoable: List<Frozen<Version>> = [],
  redoable: List<Frozen<Version>> = [],
}
  // The view only leaves the cursor behind in the spare column, where it has no step to show.
  claim @pan == 0 or @column >= @extents.size - 1

pub fn App.new(analysis: Analysis) -> App {
  App {
    arrows: Frozen.of(arrows.lay_out(analysis)),
    extents: Frozen.of(measure_columns(analysis.outcome)),
    analysis: Frozen.of(analysis),
    row: analysis.outcome.example.steps.size,
  }
}

pub fn App.example(self) -> read Example { @analysis.outcome.example }

pub fn App.column_count(self) -> Size { @extents.size }

fn measure_columns(outcome: Outcome) -> List<Extent> {
  // An empty grid has two columns, to show what it's for.
  var extents = List.filled(max(outcome.example.transaction_count() + 1, 2), Extent {})
  for column, edit extent in extents { extent.make_room_for(notation.transaction_name(column)) }
  for row, step in outcome.example.steps {
    // Leaving room for the longest title stops a column from jumping when its status changes.
    extents[step.transaction].make_room_for(wording.column_title(step.transaction, :aborted))
    extents[step.transaction].make_room_for(wording.cell_text(outcome, row))
  }

  extents
}

// Moves the cursor as near to this cell as the grid allows.
pub fn App.move_to(edit self, row: Int, column: Int) {
  @row = row.clamp(0, @example().steps.size)
  if column != @column { @pan = 0 }
  @column = column.clamp(0, @column_count() - 1)
}

// The cursor stops at the spare column, and from there the view goes on, a lane at a time.
pub fn App.move_right(edit self) {
  if @column + 1 < @column_count() { return @move_to(@row, @column + 1) }
  @pan = min(@pan + arrows.lane_width, arrows.width(@arrows))
}

pub fn App.toggle_isolation(edit self) {
  var changed = copy @example()
  changed.isolation = match changed.isolation {
    :latest_committed => :snapshot
    :snapshot => :latest_committed
  }

  @change_to(changed) catch write { @refuse_write(write, write.row) }
}

// Places a commit or an abort. If the cursor is on one, it's replaced.
pub fn App.end_transaction(edit self, action: Action) {
  var steps = copy @example().steps
  if steps.get(@row) is some(step) and step.transaction == @column and step.action.is_end() {
    _ = steps.remove(@row)
  }

  @insert_into(steps, action) catch write { @refuse_write(write, write.row) }
}

// Asks for the rest of a read or a write, and warns if there can't be one here. It asks even then,
// or the name that the user goes on to type would be taken for commands.
pub fn App.begin_step(edit self, prompt: Prompt) {
  if @example().steps[..@row].any(step => step.transaction == @column and step.action.is_end()) {
    @refuse(wording.refusal(@column))
  }

  @ask(prompt, "")
}

pub fn App.begin_change(edit self) {
  step = @example().steps.get(@row) else return
  @move_to(@row, step.transaction)
  @ask(:change_step, notation.action_text(@example().steps[@row].action))
}

pub fn App.begin_initial_values(edit self) {
  @ask(:initial_values, wording.initial_values_text(@example()))
}

fn App.ask(edit self, prompt: Prompt, text: Str) {
  @prompt = prompt
  @typed = text
}

pub fn App.cancel_prompt(edit self) { @prompt = none }

// After a mistake the prompt stays open, so that it can be corrected.
pub fn App.submit_prompt(edit self) {
  prompt = @prompt else return
  @act_on(prompt, @typed) catch e {
    return match e {
      NotationError(problem) => @refuse(problem.message)
      BadWrite(write) => @refuse_write(write, write.row)
    }
  }

  @prompt = none
}

fn App.act_on(edit self, prompt: Prompt, text: Str) fails NotationError | BadWrite {
  match prompt {
    :read => @insert_into(@example().steps, :read(notation.parse_item(text)))
    :write => @insert_into(@example().steps, notation.parse_write(text))
    :change_step => {
      var steps = copy @example().steps
      steps[@row].action = notation.parse_action(text)
      @change_steps(steps, @row, @column)
    }
    :initial_values => {
      var changed = copy @example()
      changed.set_initial_values(notation.parse_values(text))
      @change_to(changed)
    }
  }
}

pub fn App.delete_step(edit self) {
  var steps = copy @example().steps
  if @row >= steps.size { return }
  _ = steps.remove(@row)
  @change_steps(steps, @row, @column) catch write {
    @refuse_write(write, if write.row >= @row { write.row + 1 } else { write.row })
  }
}

// Swaps the cursor's step with the one `down` rows away, and moves it `right` columns.
pub fn App.shift_step(edit self, down: Int, right: Int) {
  var steps = copy @example().steps
  if @row >= steps.size { return }
  row = Row.of(@row + down) else return
  column = Transaction.of(steps[@row].transaction + right) else return
  if row >= steps.size { return }

  steps[@row].transaction = column
  steps.swap(@row, row)
  @change_steps(steps, row, column) catch write {
    @refuse_write(
      write,
      if write.row == row { @row } else if write.row == @row { row } else { write.row },
    )
  }
}

pub fn App.clear(edit self) {
  var empty = Example.new()
  empty.isolation = @example().isolation
  @change_to(empty) catch _ { panic("an empty example has no write") }
  @last_number += 1
  @example_number = @last_number
  @move_to(0, 0)
}

pub fn App.undo(edit self) {
  version = @undoable.pop() else return @refuse("There's nothing to undo.")
  @redoable.push(@version())
  @restore(version)
}

pub fn App.redo(edit self) {
  version = @redoable.pop() else return @refuse("There's nothing to redo.")
  @undoable.push(@version())
  @restore(version)
}

// Puts a step at the cursor, pushing the rows from there down, and moves below it. A BadWrite has
// the row that's on the screen.
fn App.insert_into(edit self, take steps: List<Step>, action: Action) {
  steps.insert(@row, Step { transaction: @column, action })
  has_grown = steps.size > @example().steps.size
  @change_steps(steps, @row + 1, @column) catch write {
    is_pushed_down = has_grown and write.row > @row
    fail BadWrite { ..write, row: if is_pushed_down { write.row - 1 } else { write.row } }
  }
}

// Changes the steps and then moves the cursor, or else says why it can't, or fails as `change_to`
// does.
fn App.change_steps(edit self, take steps: List<Step>, row: Row, column: Transaction) {
  var changed = copy @example()
  changed.set_steps(steps) catch e { return @refuse(wording.refusal(e.transaction)) }
  @change_to(changed)
  @move_to(row, column)
}

fn App.refuse(edit self, reason: Str) { @notice = :refused(reason) }

// A refused edit moves nothing, so the write is named by the row that it has on the screen.
fn App.refuse_write(edit self, write: BadWrite, shown_row: Row) {
  @refuse("The write in {notation.row_name(shown_row)} {wording.write_problem(write)}")
}

// Every edit comes through here, so that it can be undone. It fails if a write would have no value.
fn App.change_to(edit self, example: Example) fails BadWrite {
  claim if fails { identical(self, old self) }

  if example == @example() { return }
  changed = analysis.analyze(example)
  @undoable.push(@version())
  @redoable.clear()
  @display(changed)
}

fn App.version(self) -> Frozen<Version> {
  Frozen.of(Version {
    example: @example(),
    example_number: @example_number,
    row: @row,
    column: @column,
  })
}

fn App.restore(edit self, version: Version) {
  @display(analysis.analyze(version.example) catch _ { panic("it has been shown before") })
  @example_number = version.example_number
  @move_to(version.row, version.column)
}

fn App.display(edit self, take analysis: Analysis) {
  @analysis = Frozen.of(analysis)
  @arrows = Frozen.of(arrows.lay_out(@analysis))
  @extents = Frozen.of(measure_columns(@analysis.outcome))
  @pan = 0
}
