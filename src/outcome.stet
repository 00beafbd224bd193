// Runs the steps as they're interleaved: what each read sees, and what's left at the end.
import ./example { Example, Item, Row, Step }

// `source` is the row of the write that was seen, or none for the initial value.
pub data Seen { value: Int, source: Row? }

pub data CommittedWrite { item: Item, value: Int, row: Row, commit_row: Row }

pub type Outcome {
  pub readonly example: Example,
  // What each read saw, by its row.
  pub readonly reads: Map<Row, Seen>,
  // In the order in which they took effect, which is by commit and then by row.
  pub readonly writes: List<CommittedWrite>,
  pub readonly final_values: Map<Item, Int>,
}
  // Every read sees its transaction's own latest write or, failing that, the right committed value.
  claim every row, step in @example.steps {
    if step.action is :read(item) {
      @reads.get(row) is some(seen) and is_right_read(@example, row, item, seen)
    }
  }

  // The harm: no read sees what another transaction hasn't committed by then.
  claim every row, step in @example.steps {
    if step.action is :read(item) and @reads.get(row)?.source is some(source) {
      is_own_write(@example.steps, source, item, row)
        or any commit in 0..row { is_committed_write(@example.steps, source, item, commit) }
    }
  }

  // Nothing but a read is shown with a value.
  claim every row, _ in @reads {
    row < @example.steps.size and @example.steps[row].action is :read(_)
  }

  claim lists_committed_writes(@example.steps, @writes, @example.steps.size, 0)

  // Just the items that the example names have a final value, which is the latest one committed.
  claim every item: Item { @final_values.has(item) == @example.names(item) }
  claim every item, value in @final_values { is_final_value(@example, item, value) }

pub fn run(example: Example) -> Outcome {
  claim identical(result.example, example)

  writes = committed_writes(example.steps)
  Outcome {
    example,
    reads: reads_of(example, writes),
    writes,
    final_values: final_values_of(example, writes),
  }
}

fn reads_of(example: Example, writes: [CommittedWrite]) -> Map<Row, Seen> {
  proved require lists_committed_writes(example.steps, writes, example.steps.size, 0)
  claim every row, step in example.steps {
    if step.action is :read(item) {
      result.get(row) is some(seen) and is_right_read(example, row, item, seen)
    }
  }

  claim every row, _ in result {
    row < example.steps.size and example.steps[row].action is :read(_)
  }

  var reads = Map<Row, Seen>()
  for row, step in example.steps {
    if step.action is :read(item) { reads[row] = seen_by(example, writes, row, item) }
  }

  reads
}

fn final_values_of(example: Example, writes: [CommittedWrite]) -> Map<Item, Int> {
  proved require lists_committed_writes(example.steps, writes, example.steps.size, 0)
  claim every item: Item { result.has(item) == example.names(item) }
  claim every item, value in result { is_final_value(example, item, value) }

  Map.of(example.items(), item => {
    (item, latest_committed(example, writes, item, example.steps.size).value)
  })
}

fn committed_writes(steps: [Step]) -> List<CommittedWrite> {
  claim lists_committed_writes(steps, result, steps.size, 0)

  var writes = List<CommittedWrite>()
  for commit_row, commit in steps {
    if commit.action is not :commit { continue }
    for row in 0..commit_row {
      invariant lists_committed_writes(steps, writes, commit_row, row)

      if steps[row].transaction == commit.transaction and steps[row].action is :write(item, value) {
        writes.push(CommittedWrite { item, value, row, commit_row })
      }
    }
  }

  writes
}

fn seen_by(example: Example, writes: [CommittedWrite], row: Row, item: Item) -> Seen {
  require row < example.steps.size
  proved require lists_committed_writes(example.steps, writes, example.steps.size, 0)
  claim is_right_read(example, row, item, result)

  reader = example.steps[row].transaction
  for above in reverse 0..row {
    step = example.steps[above]
    if step.transaction == reader and step.action is :write(written, value) and written == item {
      return Seen { value, source: above }
    }
  }

  horizon = match example.isolation {
    :latest_committed => row
    :snapshot => example.start_row(reader) else panic("a reader has at least this step")
  }

  latest_committed(example, writes, item, horizon)
}

// Only the commits above row `horizon` count.
fn latest_committed(example: Example, writes: [CommittedWrite], item: Item, horizon: Row) -> Seen {
  require horizon <= example.steps.size
  proved require lists_committed_writes(example.steps, writes, example.steps.size, 0)
  claim is_latest_committed(example, item, horizon, result)

  write = writes.last_where(write => write.commit_row < horizon and write.item == item)
    else return Seen { value: example.initial_value(item), source: none }

  Seen { value: write.value, source: write.row }
}

// What the claims mean.

spec fn is_right_read(example: Example, row: Int, item: Item, seen: Seen) -> Bool {
  steps = example.steps
  if any own in 0..row { is_own_write(steps, own, item, row) } {
    seen.source is some(source)
      and is_own_write(steps, source, item, row)
      and writes_value(steps, source, seen.value)
      and every later in source + 1..row { not is_own_write(steps, later, item, row) }
  } else if example.isolation is :snapshot {
    any start in 0..=row {
      is_start(steps, start, row) and is_latest_committed(example, item, start, seen)
    }
  } else {
    is_latest_committed(example, item, row, seen)
  }
}

spec fn is_final_value(example: Example, item: Item, value: Int) -> Bool {
  any seen: Seen {
    seen.value == value and is_latest_committed(example, item, example.steps.size, seen)
  }
}

// Whether `seen` is the last write of the item by the last of its writers to commit above
// `horizon`, or else the initial value.
spec fn is_latest_committed(example: Example, item: Item, horizon: Int, seen: Seen) -> Bool {
  steps = example.steps
  if seen.source is some(source) {
    writes_value(steps, source, seen.value) and any commit in 0..horizon {
      is_committed_write(steps, source, item, commit) and every other_commit in 0..horizon {
        every other in 0..other_commit {
          if is_committed_write(steps, other, item, other_commit) {
            not takes_effect_before(commit, source, other_commit, other)
          }
        }
      }
    }
  } else {
    seen.value == (example.initial_values.get(item) else 0) and every commit in 0..horizon {
      every row in 0..commit { not is_committed_write(steps, row, item, commit) }
    }
  }
}

// Whether `writes` has just the committed writes that take effect before the given one, in order.
spec fn lists_committed_writes(
  steps: [Step],
  writes: [CommittedWrite],
  end_commit: Int,
  end_row: Int,
) -> Bool {
  (every write in writes {
    is_committed_write(steps, write.row, write.item, write.commit_row)
      and writes_value(steps, write.row, write.value)
      and takes_effect_before(write.commit_row, write.row, end_commit, end_row)
  })
    and (every j, later in writes {
      every i in 0..j {
        takes_effect_before(writes[i].commit_row, writes[i].row, later.commit_row, later.row)
      }
    })
    and every commit in 0..steps.size {
      every row in 0..commit {
        if steps[row].action is :write(item, _)
            and is_committed_write(steps, row, item, commit)
            and takes_effect_before(commit, row, end_commit, end_row) {
          any write in writes { write.row == row and write.commit_row == commit }
        }
      }
    }
}

spec fn takes_effect_before(commit: Int, row: Int, other_commit: Int, other_row: Int) -> Bool {
  commit < other_commit or (commit == other_commit and row < other_row)
}

pub spec fn is_own_write(steps: [Step], row: Int, item: Item, reader: Int) -> Bool {
  0 <= row < reader < steps.size
    and steps[row].transaction == steps[reader].transaction
    and steps[row].action is :write(written, _)
    and written == item
}

pub spec fn is_committed_write(steps: [Step], row: Int, item: Item, commit: Int) -> Bool {
  is_own_write(steps, row, item, commit) and steps[commit].action is :commit
}

spec fn writes_value(steps: [Step], row: Int, value: Int) -> Bool {
  0 <= row < steps.size and steps[row].action is :write(_, written) and written == value
}

// Whether `start` is the first step of the transaction that has `row`.
spec fn is_start(steps: [Step], start: Int, row: Int) -> Bool {
  0 <= start <= row < steps.size
    and steps[start].transaction == steps[row].transaction
    and every above in 0..start { steps[above].transaction != steps[row].transaction }
}
