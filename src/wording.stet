// The words that the screen and the export share.
import ./analysis { Analysis, Cycle, Verdict }
import ./dependency { Link }
import ./example { Row, Status, Transaction }
import ./notation { row_name, transaction_name }
import ./outcome { BadWrite, Outcome }
import ./runs { Run }
import ./serial { Comparison }

pub fn column_title(transaction: Transaction, status: Status?) -> Text {
  name = transaction_name(transaction)
  match status {
    some(:open) => "{name} (open)"
    some(:aborted) => "{name} (aborted)"
    some(:committed) | none => name
  }
}

// A step, with the value that it saw if it's a read, or its result if it has a formula.
pub fn cell_text(outcome: Outcome, row: Row) -> Text {
  action = outcome.example.steps[row].action
  text = notation.action_text(action)
  if action is :read(_) or action.has_formula() { "{text} → {outcome.values[row]}" } else { text }
}

// Says where the value of a read came from. Returns none for any other row.
pub fn origin(outcome: Outcome, row: Row) -> Text? {
  reader = try outcome.example.steps.get(row)
  if reader.action is not :read(_) { return none }
  source = outcome.sources.get(row) else return "Row {row + 1} sees the initial value."
  writer = outcome.example.steps[source].transaction
  is_own = writer == reader.transaction
  owner = if is_own { "its transaction's own" } else { "{transaction_name(writer)}'s committed" }
  "Row {row + 1} sees {owner} write in {row_name(source)}."
}

pub fn headline(verdict: Verdict) -> Text {
  match verdict {
    :serializable([]) => "Nothing has committed yet."
    :serializable(order) | :serializable_despite(order, _) => {
      "Serializable, in the order {order.map(transaction_name).join(", ")}."
    }
    :not_serializable(_) => "Not serializable: no one-at-a-time order matches."
    :undecided(_) => "Undecided: there are too many orders to try."
  }
}

// The sentence below the headline. If there's a cycle, its links follow.
pub fn explanation(verdict: Verdict) -> Text {
  match verdict {
    :serializable([]) => "Only committed transactions are put in order."
    :serializable(_) => "That order gives every committed read and the final values."
    :serializable_despite(_, cycle) =>
      "The values match in that order, despite the cycle {path(cycle)}:"
    :not_serializable(cycle) => "The offending cycle is {path(cycle)}:"
    :undecided(cycle) => "An order could only match despite the cycle {path(cycle)}:"
  }
}

fn path(cycle: Cycle) -> Text {
  names = cycle.map(link => transaction_name(link.from.transaction))
  "{names.join(" → ")} → {names[0]}"
}

// Returns text such as "T2 -rw→ T1: row 2 reads x = 0, and row 3 replaces it with 1".
pub fn link_text(outcome: Outcome, link: Link) -> Text {
  from = transaction_name(link.from.transaction)
  to = transaction_name(link.to.transaction)
  verb = if link.kind is :read_write { "reads" } else { "writes" }
  cause = "{row_name(link.from.row)} {verb} {link.item} = {outcome.values[link.from.row]}"
  effect = match link.kind {
    :write_read => "reads it"
    :write_write | :read_write => "replaces it with {outcome.values[link.to.row]}"
  }

  "{from} -{link.kind.label}→ {to}: {cause}, and {row_name(link.to.row)} {effect}"
}

// What has to be said above the runs, if they aren't every order.
pub fn runs_note(analysis: Analysis) -> Str? {
  first = analysis.runs.first() else return "Nothing has committed yet."
  if first.order.size <= runs.max_reordered { return none }
  "With more than four committed transactions, only the order of commits is listed."
}

// Returns text such as "T1, T2: x = 130; row 2 would read 110, not 100".
pub fn run_text(outcome: Outcome, run: Run) -> Text {
  order = run.order.map(transaction_name).join(", ")
  match run.ending {
    :overflow(row) => "{order}: {row_name(row)} would overflow"
    :finished(values, comparison) => {
      ends = if values.is_empty() { "" } else { "{notation.values_text(values)}; " }
      "{order}: {ends}{comparison_text(outcome, comparison)}"
    }
  }
}

fn comparison_text(outcome: Outcome, comparison: Comparison) -> Text {
  match comparison {
    :wrong_read(read) =>
      "{row_name(read.row)} would read {read.value}, not {outcome.values[read.row]}"
    :wrong_final_values => "the final values differ"
    :matches => "matches"
  }
}

// Returns text such as "x = 120 (130 one at a time), y = 5".
pub fn final_values_text(analysis: Analysis) -> Text {
  parts = analysis.outcome.final_values.map((item, value) => {
    if runs.agreed_value(analysis.runs, item) is some(agreed) and agreed != value {
      "{item} = {value} ({agreed} one at a time)"
    } else {
      "{item} = {value}"
    }
  })

  parts.join(", ")
}

pub fn step_after_end(transaction: Transaction) -> Text {
  "{transaction_name(transaction)} can't have a step below its commit or abort."
}

// The rest of a sentence that begins by saying which write it is.
pub fn write_problem(write: BadWrite) -> Text {
  name = write.unknown_name else return "would overflow 64 bits."
  "would use {name} before {transaction_name(write.transaction)} has read or written it."
}
