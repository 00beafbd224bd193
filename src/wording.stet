// The words that the screen and the export share.
import ./example { Row, Status, Transaction }
import ./notation { transaction_name }
import ./outcome { Outcome }

pub fn column_title(transaction: Transaction, status: Status?) -> Text {
  name = transaction_name(transaction)
  match status {
    some(:open) => "{name} (open)"
    some(:aborted) => "{name} (aborted)"
    some(:committed) | none => name
  }
}

// A step, with the value that it saw if it's a read.
pub fn cell_text(outcome: Outcome, row: Row) -> Text {
  text = notation.action_text(outcome.example.steps[row].action)
  if outcome.reads.get(row) is some(seen) { "{text} → {seen.value}" } else { text }
}
