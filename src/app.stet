// The state of the interface, and what the user can do to it.
import ./analysis { Analysis }
import ./arrows { Arrow }
import ./example { Action, Example, Row, Step, Transaction }
import ./notation { NotationError }
import ./outcome { BadWrite, Outcome }
import ./step_edit { StepEdit }
import ./wording
import ./wrapping { Extent }

// What the line of text that's being typed is for.
pub type Prompt = read | write | change_step | initial_values

pub type Dialog = help | dependencies | runs | confirm_replace | confirm_new | confirm_quit
pub type Notice = done(Text) | refused(Text)

// Why an edit wasn't made. A write has the row that it has on the screen, since nothing has moved.
type Refusal = step_after_end(Transaction) | bad_write(BadWrite)

// An example, and where the cursor was in it.
data Version { example: Example, example_number: Int, row: Row, column: Transaction }

pub type App {
  pub readonly analysis: Frozen<Analysis>,
  pub readonly arrows: Frozen<List<Arrow>>,
  // What each column needs, including the spare one.
  pub readonly extents: Frozen<List<Extent>>,
  // Which example this is. Edits keep the number, and each new example gets one of its own.
  pub readonly example_number: Int = 0,
  last_number: Int = 0,
  // The cursor. The grid has one spare row and one spare column, which is how it grows.
  pub readonly row: Row = 0,
  pub readonly column: Transaction = 0,
  // How far the view has gone on past the cursor, to show more of the arrows.
  pub readonly pan: Int = 0,
  pub readonly prompt: Prompt? = none,
  pub typed: Text = "",
  pub dialog: Dialog? = none,
  pub notice: Notice? = none,
  undoable: List<Frozen<Version>> = [],
  redoable: List<Frozen<Version>> = [],
}
  // The view only leaves the cursor behind in the spare column, where it has no step to show.
  claim @pan == 0 or @column >= @extents.size - 1

pub fn App.new(analysis: Analysis) -> App {
  App {
    arrows: Frozen.of(arrows.assign_lanes(analysis)),
    extents: Frozen.of(measure_columns(analysis.outcome)),
    analysis: Frozen.of(analysis),
    row: analysis.outcome.example.steps.size,
  }
}

pub fn App.example(self) -> read Example { @analysis.outcome.example }

pub fn App.column_count(self) -> Size { @extents.size }

fn measure_columns(outcome: Outcome) -> List<Extent> {
  // An empty grid has two columns, to show what it's for.
  var extents = List.filled(max(outcome.example.transaction_count() + 1, 2), Extent {})
  for column, edit extent in extents { extent.make_room_for(notation.transaction_name(column)) }
  for row, step in outcome.example.steps {
    // Leaving room for the longest title stops a column from jumping when its status changes.
    extents[step.transaction].make_room_for(wording.column_title(step.transaction, :aborted))
    extents[step.transaction].make_room_for(wording.cell_text(outcome, row))
  }

  extents
}

// Moves the cursor as near to this cell as the grid allows.
pub fn App.move_to(edit self, row: Int, column: Int) {
  @row = row.clamp(0, @example().steps.size)
  if column != @column { @pan = 0 }
  @column = column.clamp(0, @column_count() - 1)
}

// The cursor stops at the spare column, and from there the view goes on, a lane at a time.
pub fn App.move_right(edit self) {
  if @column + 1 < @column_count() { return @move_to(@row, @column + 1) }
  @pan = min(@pan + arrows.lane_width, arrows.width(@arrows))
}

pub fn App.toggle_isolation(edit self) {
  var changed = copy @example()
  changed.isolation = match changed.isolation {
    :latest_committed => :snapshot
    :snapshot => :latest_committed
  }

  @change_to(changed) catch refusal { @refuse(refusal.reason()) }
}

// Places a commit or an abort. If the cursor is on one, it's replaced.
pub fn App.end_transaction(edit self, action: Action) {
  is_on_end = @example().steps.get(@row) is some(step)
    and step.transaction == @column
    and step.action.is_end()
  change = if is_on_end { StepEdit.replace(@row, action) } else { @insertion(action) }
  @change_steps(change, @row + 1, @column) catch refusal { @refuse(refusal.reason()) }
}

fn App.insertion(self, action: Action) -> StepEdit {
  :insert(@row, Step { transaction: @column, action })
}

// Asks for the rest of a read or a write, and warns if there can't be one here. It asks even then,
// or the name that the user goes on to type would be taken for commands.
pub fn App.begin_step(edit self, prompt: Prompt) {
  if @example().steps[..@row].any(step => step.transaction == @column and step.action.is_end()) {
    @refuse(wording.step_after_end(@column))
  }

  @ask(prompt, "")
}

pub fn App.begin_change(edit self) {
  step = @example().steps.get(@row) else return
  @move_to(@row, step.transaction)
  @ask(:change_step, notation.action_text(@example().steps[@row].action))
}

pub fn App.begin_initial_values(edit self) {
  @ask(:initial_values, notation.values_text(@analysis.outcome.initial_values))
}

fn App.ask(edit self, prompt: Prompt, text: Str) {
  @prompt = prompt
  @typed = text
}

pub fn App.cancel_prompt(edit self) { @prompt = none }

// After a mistake the prompt stays open, so that it can be corrected. It closes if a step would be
// left below its transaction's end, since that's a matter of where the cursor is.
pub fn App.submit_prompt(edit self) {
  prompt = @prompt else return
  @act_on(prompt, @typed) catch e {
    match e {
      NotationError(problem) => return @refuse(problem.message)
      Refusal(refusal) => {
        @refuse(refusal.reason())
        if refusal is :bad_write(_) { return }
      }
    }
  }

  @prompt = none
}

fn App.act_on(edit self, prompt: Prompt, text: Str) fails NotationError | Refusal {
  match prompt {
    :read => @change_steps(@insertion(:read(notation.parse_item(text))), @row + 1, @column)
    :write => @change_steps(@insertion(notation.parse_write(text)), @row + 1, @column)
    :change_step => @change_steps(:replace(@row, notation.parse_action(text)), @row, @column)
    :initial_values => {
      var changed = copy @example()
      changed.set_initial_values(notation.parse_values(text))
      @change_to(changed)
    }
  }
}

pub fn App.delete_step(edit self) {
  if @row >= @example().steps.size { return }
  @change_steps(:delete(@row), @row, @column) catch refusal { @refuse(refusal.reason()) }
}

// Swaps the cursor's step with the one `down` rows away, and moves it `right` columns.
pub fn App.shift_step(edit self, down: Int, right: Int) {
  step = @example().steps.get(@row) else return
  row = Row.of(@row + down) else return
  column = Transaction.of(step.transaction + right) else return
  if row >= @example().steps.size { return }

  @change_steps(:move(@row, row, column), row, column) catch refusal { @refuse(refusal.reason()) }
}

pub fn App.clear(edit self) {
  var empty = Example.new()
  empty.isolation = @example().isolation
  @change_to(empty) catch _ { panic("an empty example has no write") }
  @last_number += 1
  @example_number = @last_number
  @move_to(0, 0)
}

pub fn App.undo(edit self) {
  version = @undoable.pop() else return @refuse("There's nothing to undo.")
  @redoable.push(@version())
  @restore(version)
}

pub fn App.redo(edit self) {
  version = @redoable.pop() else return @refuse("There's nothing to redo.")
  @undoable.push(@version())
  @restore(version)
}

fn App.refuse(edit self, reason: Str) { @notice = :refused(reason) }

fn Refusal.reason(self) -> Text {
  match self {
    :step_after_end(transaction) => wording.step_after_end(transaction)
    :bad_write(write) =>
      "The write in {notation.row_name(write.row)} {wording.write_problem(write)}"
  }
}

// Changes the steps, and then moves the cursor to this cell.
fn App.change_steps(edit self, change: StepEdit, row: Row, column: Transaction) fails Refusal {
  var changed = copy @example()
  changed.set_steps(change.applied_to(@example().steps)) catch e {
    fail Refusal.step_after_end(e.transaction)
  }

  @change_to(changed) catch :bad_write(write) {
    fail Refusal.bad_write(BadWrite { ..write, row: change.row_before(write.row) })
  }

  @move_to(row, column)
}

// Every edit comes through here, so that it can be undone.
fn App.change_to(edit self, example: Example) fails Refusal {
  claim if fails { identical(self, old self) }

  if example == @example() { return }
  changed = analysis.analyze(example) catch write { fail Refusal.bad_write(write) }
  @undoable.push(@version())
  @redoable.clear()
  @display(changed)
}

fn App.version(self) -> Frozen<Version> {
  Frozen.of(Version {
    example: @example(),
    example_number: @example_number,
    row: @row,
    column: @column,
  })
}

fn App.restore(edit self, version: Version) {
  @display(analysis.analyze(version.example) catch _ { panic("it has been shown before") })
  @example_number = version.example_number
  @move_to(version.row, version.column)
}

fn App.display(edit self, take analysis: Analysis) {
  @analysis = Frozen.of(analysis)
  @arrows = Frozen.of(arrows.assign_lanes(@analysis))
  @extents = Frozen.of(measure_columns(@analysis.outcome))
  @pan = 0
}
