// The state of the interface, and what the user can do to it.
import ./analysis { Analysis }
import ./example { Action, Example, Row, Step, StepAfterEnd, Transaction }
import ./notation { NotationError }

// What the line of text that's being typed is for.
pub type Prompt = read | write

pub type Notice = done(Text) | refused(Text)

pub type App {
  pub readonly analysis: Frozen<Analysis>,
  // The cursor. The grid has one spare row and one spare column, which is how it grows.
  pub readonly row: Row = 0,
  pub readonly column: Transaction = 0,
  pub readonly prompt: Prompt? = none,
  pub typed: Text = "",
  pub notice: Notice? = none,
}

pub fn App.new(example: Example) -> App {
  App { analysis: Frozen.of(analysis.analyze(example)), row: example.steps.size }
}

pub fn App.example(self) -> read Example { @analysis.outcome.example }

// An empty grid has two columns, to show what it's for.
pub fn App.column_count(self) -> Size { max(@example().transaction_count() + 1, 2) }

// Moves the cursor as near to this cell as the grid allows.
pub fn App.move_to(edit self, row: Int, column: Int) {
  @row = row.clamp(0, @example().steps.size)
  @column = column.clamp(0, @column_count() - 1)
}

pub fn App.toggle_isolation(edit self) {
  var changed = copy @example()
  changed.isolation = match changed.isolation {
    :latest_committed => :snapshot
    :snapshot => :latest_committed
  }

  @change_to(changed)
}

// Places a commit or an abort. If the cursor is on one, it's replaced.
pub fn App.end_transaction(edit self, action: Action) {
  var steps = copy @example().steps
  if steps.get(@row) is some(step) and step.transaction == @column and step.action.is_end() {
    _ = steps.remove(@row)
  }

  @insert_into(steps, action)
}

// Asks for the rest of a read or a write, unless there can't be one here.
pub fn App.begin_step(edit self, prompt: Prompt) {
  if @example().steps[..@row].any(step => step.transaction == @column and step.action.is_end()) {
    return @refuse_step(@column)
  }

  @ask(prompt, "")
}

fn App.ask(edit self, prompt: Prompt, text: Str) {
  @prompt = prompt
  @typed = text
}

pub fn App.cancel_prompt(edit self) { @prompt = none }

// After a mistake the prompt stays open, so that it can be corrected.
pub fn App.submit_prompt(edit self) {
  prompt = @prompt else return
  @act_on(prompt, @typed) catch problem {
    @notice = :refused(problem.message)
    return
  }

  @prompt = none
}

fn App.act_on(edit self, prompt: Prompt, text: Str) fails NotationError {
  match prompt {
    :read => @insert_into(@example().steps, :read(notation.parse_item(text)))
    :write => {
      (item, value) = notation.parse_assignment(text)
      @insert_into(@example().steps, :write(item, value))
    }
  }
}

// Puts a step at the cursor, pushing the rows from there down, and moves below it.
fn App.insert_into(edit self, take steps: List<Step>, action: Action) {
  steps.insert(@row, Step { transaction: @column, action })
  @change_steps(steps, @row + 1, @column)
}

// Changes the steps and then moves the cursor, or else says why it can't.
fn App.change_steps(edit self, take steps: List<Step>, row: Row, column: Transaction) {
  var changed = copy @example()
  changed.set_steps(steps) catch StepAfterEnd { transaction } { return @refuse_step(transaction) }
  @change_to(changed)
  @move_to(row, column)
}

fn App.refuse_step(edit self, transaction: Transaction) {
  name = notation.transaction_name(transaction)
  @notice = :refused("{name} can't have a step below its commit or abort.")
}

fn App.change_to(edit self, example: Example) { @analysis = Frozen.of(analysis.analyze(example)) }
