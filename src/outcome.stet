// Runs the steps as they're interleaved: what each read sees, and what's left at the end.
import ./example { Example, Item, Row, Step, Transaction }
import ./formula { ignores_order }

pub data CommittedWrite { item: Item, row: Row, commit_row: Row }

// The write in this row has no value. Its formula has a name that the transaction hasn't read or
// written above it or, if there's no such name, it leaves 64 bits.
pub data BadWrite { row: Row, transaction: Transaction, unknown_name: Item? }

pub type Outcome {
  pub readonly example: Example,
  // What each row read or wrote. A commit or an abort has 0.
  pub readonly values: List<Int>,
  // The row of the write that each read saw, by the read's row. A read of the initial value has
  // none.
  pub readonly sources: Map<Row, Row>,
  // In the order in which they took effect, which is by commit and then by row.
  pub readonly writes: List<CommittedWrite>,
  pub readonly initial_values: Map<Item, Int>,
  pub readonly final_values: Map<Item, Int>,
}
  claim @values.size == @example.steps.size
  // Each step has the value that it should. `has_right_value` says what that is.
  claim every row in 0..@example.steps.size { has_right_value(@example, @values, @sources, row) }

  // The harm: no read sees what another transaction hasn't committed by then.
  claim every row, step in @example.steps {
    if step.action is :read(item) and @sources.get(row) is some(source) {
      is_own_write(@example.steps, source, item, row)
        or any commit in 0..row { is_committed_write(@example.steps, source, item, commit) }
    }
  }

  // Nothing but a read has a source.
  claim every row, _ in @sources {
    row < @example.steps.size and @example.steps[row].action is :read(_)
  }

  claim lists_committed_writes(@example.steps, @writes, @example.steps.size, 0)

  // Just the items that the example names have an initial value, which is 0 unless it's given.
  claim every item: Item { @initial_values.has(item) == @example.names(item) }
  claim every item, value in @initial_values { value == (@example.initial_values.get(item) else 0) }

  // Just the items that the example names have a final value, which is the latest one committed.
  claim every item: Item { @final_values.has(item) == @example.names(item) }
  claim every item, value in @final_values { is_final_value(@example, @values, item, value) }

// Fails at the topmost write that has no value.
pub fn run(example: Example) -> Outcome {
  claim if succeeds { identical(result.example, example) }
  claim if fails BadWrite(write) { is_bad_write(example, write.row) }

  writes = committed_writes(example.steps)
  var values = List<Int>(), sources = Map<Row, Row>()
  var known_to = Map<Transaction, Map<Item, Int>>()
  for row, step in example.steps {
    invariant values.size == row and every above, _ in sources { above < row }
    invariant every above in 0..row { has_right_value(example, values, sources, above) }
    invariant every transaction: Transaction {
      every item: Item {
        known_to.get(transaction)?.get(item)
          == last_known(example.steps[..row], values, transaction).get(item)
      }
    }

    edit known = known_to.get_or_insert(step.transaction, Map())
    value = match step.action {
      :read(item) => {
        source = source_of(example, writes, row, item)
        if source is some(write) { sources[row] = write }
        prove sources.get(row) == source
        value_from(example, values, item, source)
      }
      :write(_, formula) => {
        proof ignores_order(
          formula,
          known,
          last_known(example.steps[..row], values, step.transaction),
        )
        formula.work_out(known) else fail BadWrite {
          row,
          transaction: step.transaction,
          unknown_name: formula.unknown_name(known),
        }
      }
      :commit | :abort => 0
    }

    values.push(value)
    if step.action.item() is some(item) { known[item] = value }
  }

  Outcome {
    example,
    values,
    sources,
    writes,
    initial_values: Map.of(example.items(), item => (item, example.initial_value(item))),
    final_values: final_values_of(example, values, writes),
  }
}

fn final_values_of(example: Example, values: [Int], writes: [CommittedWrite]) -> Map<Item, Int> {
  proved require lists_committed_writes(example.steps, writes, example.steps.size, 0)
  claim every item: Item { result.has(item) == example.names(item) }
  claim every item, value in result { is_final_value(example, values, item, value) }

  Map.of(example.items(), item => {
    source = latest_committed(example, writes, item, example.steps.size)
    (item, value_from(example, values, item, source))
  })
}

fn value_from(example: Example, values: [Int], item: Item, source: Row?) -> Int {
  if source is some(row) { values[row] } else { example.initial_value(item) }
}

fn committed_writes(steps: [Step]) -> List<CommittedWrite> {
  claim lists_committed_writes(steps, result, steps.size, 0)

  var writes = List<CommittedWrite>()
  for commit_row, commit in steps {
    if commit.action is not :commit { continue }
    for row in 0..commit_row {
      invariant lists_committed_writes(steps, writes, commit_row, row)

      if steps[row].transaction == commit.transaction and steps[row].action is :write(item, _) {
        writes.push(CommittedWrite { item, row, commit_row })
      }
    }
  }

  writes
}

// The row of the write that a read sees, or none for the initial value.
fn source_of(example: Example, writes: [CommittedWrite], row: Row, item: Item) -> Row? {
  require row < example.steps.size
  proved require lists_committed_writes(example.steps, writes, example.steps.size, 0)
  claim is_right_source(example, row, item, result)

  reader = example.steps[row].transaction
  for above in reverse 0..row {
    step = example.steps[above]
    if step.transaction == reader and step.action is :write(written, _) and written == item {
      return above
    }
  }

  horizon = match example.isolation {
    :latest_committed => row
    :snapshot => example.start_row(reader) else panic("a reader has at least this step")
  }

  latest_committed(example, writes, item, horizon)
}

// Only the commits above row `horizon` count.
fn latest_committed(example: Example, writes: [CommittedWrite], item: Item, horizon: Row) -> Row? {
  require horizon <= example.steps.size
  proved require lists_committed_writes(example.steps, writes, example.steps.size, 0)
  claim is_latest_committed(example, item, horizon, result)

  writes.last_where(write => write.commit_row < horizon and write.item == item)?.row
}

// What the claims mean.

// A read sees its transaction's own latest write or, failing that, the right committed value. A
// write has its formula, worked out from what its own transaction last read or wrote.
spec fn has_right_value(example: Example, values: [Int], sources: Map<Row, Row>, row: Int) -> Bool {
  0 <= row < min(example.steps.size, values.size) and match example.steps[row].action {
    :read(item) => is_right_source(example, row, item, sources.get(row))
      and is_value_from(example, values, item, sources.get(row), values[row])
    :write(_, formula) => {
      known = last_known(example.steps[..row], values[..row], example.steps[row].transaction)
      formula.comes_to(known) == values[row]
    }
    :commit | :abort => true
  }
}

// Whether the row's formula has no value, once every row above it has the right one.
spec fn is_bad_write(example: Example, row: Int) -> Bool {
  any values: List<Int> {
    any sources: Map<Row, Row> {
      values.size == row
        and (every above in 0..row { has_right_value(example, values, sources, above) })
        and example.steps.get(row) is some(step)
        and step.action is :write(_, formula)
        and formula.comes_to(last_known(example.steps[..row], values, step.transaction)) is none
    }
  }
}

// What the transaction last read or wrote for each item, in these steps, which have these values.
pub spec fn last_known(
  steps: [Step],
  values: [Int],
  transaction: Transaction,
) -> SpecMap<Item, Int> {
  (some(last), some(value)) = (steps.last(), values.last()) else return SpecMap<Item, Int>()
  known = last_known(steps[..steps.size - 1], values[..values.size - 1], transaction)
  if last.transaction == transaction and last.action is :read(item) | :write(item, _) {
    known.with_entry(item, value)
  } else {
    known
  }
}

spec fn is_right_source(example: Example, row: Int, item: Item, seen: Row?) -> Bool {
  steps = example.steps
  if any own in 0..row { is_own_write(steps, own, item, row) } {
    seen is some(source)
      and is_own_write(steps, source, item, row)
      and every later in source + 1..row { not is_own_write(steps, later, item, row) }
  } else if example.isolation is :snapshot {
    any start in 0..=row {
      is_start(steps, start, row) and is_latest_committed(example, item, start, seen)
    }
  } else {
    is_latest_committed(example, item, row, seen)
  }
}

spec fn is_final_value(example: Example, values: [Int], item: Item, value: Int) -> Bool {
  any source: Row? {
    is_latest_committed(example, item, example.steps.size, source)
      and is_value_from(example, values, item, source, value)
  }
}

// Whether it's the value of the write in row `source` or, if there's none, the initial value.
spec fn is_value_from(
  example: Example,
  values: [Int],
  item: Item,
  source: Row?,
  value: Int,
) -> Bool {
  if source is some(row) {
    values.get(row) == value
  } else {
    value == (example.initial_values.get(item) else 0)
  }
}

// Whether `seen` is the last write of the item by the last of its writers to commit above
// `horizon`, or none if there's no such write.
spec fn is_latest_committed(example: Example, item: Item, horizon: Int, seen: Row?) -> Bool {
  steps = example.steps
  if seen is some(source) {
    any commit in 0..horizon {
      is_committed_write(steps, source, item, commit) and every other_commit in 0..horizon {
        every other in 0..other_commit {
          if is_committed_write(steps, other, item, other_commit) {
            not takes_effect_before(commit, source, other_commit, other)
          }
        }
      }
    }
  } else {
    every commit in 0..horizon {
      every row in 0..commit { not is_committed_write(steps, row, item, commit) }
    }
  }
}

// Whether `writes` has just the committed writes that take effect before the given one, in order.
spec fn lists_committed_writes(
  steps: [Step],
  writes: [CommittedWrite],
  end_commit: Int,
  end_row: Int,
) -> Bool {
  (every write in writes {
    is_committed_write(steps, write.row, write.item, write.commit_row)
      and takes_effect_before(write.commit_row, write.row, end_commit, end_row)
  })
    and (every j, later in writes {
      every i in 0..j {
        takes_effect_before(writes[i].commit_row, writes[i].row, later.commit_row, later.row)
      }
    })
    and every commit in 0..steps.size {
      every row in 0..commit {
        if steps[row].action is :write(item, _)
            and is_committed_write(steps, row, item, commit)
            and takes_effect_before(commit, row, end_commit, end_row) {
          any write in writes { write.row == row and write.commit_row == commit }
        }
      }
    }
}

spec fn takes_effect_before(commit: Int, row: Int, other_commit: Int, other_row: Int) -> Bool {
  commit < other_commit or (commit == other_commit and row < other_row)
}

pub spec fn is_own_write(steps: [Step], row: Int, item: Item, reader: Int) -> Bool {
  0 <= row < reader < steps.size
    and steps[row].transaction == steps[reader].transaction
    and steps[row].action is :write(written, _)
    and written == item
}

pub spec fn is_committed_write(steps: [Step], row: Int, item: Item, commit: Int) -> Bool {
  is_own_write(steps, row, item, commit) and steps[commit].action is :commit
}

// Whether `start` is the first step of the transaction that has `row`.
spec fn is_start(steps: [Step], start: Int, row: Int) -> Bool {
  0 <= start <= row < steps.size
    and steps[start].transaction == steps[row].transaction
    and every above in 0..start { steps[above].transaction != steps[row].transaction }
}
