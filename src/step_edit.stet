// The edits that change the grid's steps, and how each one moves the rows.
import ./example { Action, Row, Step, Transaction }

pub type StepEdit =
  // It pushes the rows from there down.
  | insert(row: Row, step: Step)
  | replace(row: Row, action: Action)
  | delete(row: Row)
  // It gives the step to this transaction, and swaps it with the one in row `to`.
  | move(from: Row, to: Row, transaction: Transaction)

pub fn StepEdit.applied_to(self, take steps: List<Step>) -> List<Step> {
  match self {
    :insert(row, step) => steps.insert(row, step)
    :replace(row, action) => steps[row].action = action
    :delete(row) => _ = steps.remove(row)
    :move(from, to, transaction) => {
      steps[from].transaction = transaction
      steps.swap(from, to)
    }
  }

  steps
}

// Where the step that the edit leaves in `row` was before it. A new step keeps its row.
pub fn StepEdit.row_before(self, row: Row) -> Row {
  match self {
    :insert(added, _) => if row > added { row - 1 } else { row }
    :replace(_, _) => row
    :delete(removed) => if row >= removed { row + 1 } else { row }
    :move(from, to, _) => if row == to { from } else if row == from { to } else { row }
  }
}
