// The dependencies between committed transactions, as in Adya's direct serialization graph. An
// item's versions are ordered by commit, and a transaction's version is its last write of the item.
import ./example { Item, Row, Step, Transaction }
import ./outcome { CommittedWrite, Outcome, is_committed_write, is_own_write }

pub table Kind | label: Str {
  write_read   | "wr"  // `to` reads what `from` wrote
  write_write  | "ww"  // `to` replaces what `from` wrote
  read_write   | "rw"  // `to` replaces what `from` read
}

pub data Cell { row: Row, transaction: Transaction }

// Says that `from`'s transaction has to come before `to`'s.
pub data Link { kind: Kind, item: Item, from: Cell, to: Cell }

// Whether the link joins two cells of the grid that do what it says they do, in that direction.
pub spec fn is_actual(outcome: Outcome, link: Link) -> Bool {
  steps = outcome.example.steps
  (from, to) = (link.from.row, link.to.row)
  is_committed_cell(steps, link.from)
    and is_committed_cell(steps, link.to)
    and link.from.transaction != link.to.transaction
    and match link.kind {
      :write_read => is_write_read(outcome, link.item, from, to)
      :write_write => is_write_write(steps, link.item, from, to)
      :read_write => is_read_write(outcome, link.item, from, to)
    }
}

// Whether row `to` is a read of the item that saw the write in row `from`.
spec fn is_write_read(outcome: Outcome, item: Item, from: Int, to: Int) -> Bool {
  steps = outcome.example.steps
  is_write(steps, from, item) and is_read(steps, to, item) and outcome.sources.get(to) == from
}

// Whether row `from` is a version of the item, and row `to` is the next.
spec fn is_write_write(steps: [Step], item: Item, from: Int, to: Int) -> Bool {
  any commit in 0..steps.size {
    is_version(steps, from, item, commit) and is_first_version(steps, to, item, commit + 1)
  }
}

// Whether row `from` is a read of the item, and row `to` is the version after the one that it saw.
// A read of its transaction's own write is the same in any order, so it has no link.
spec fn is_read_write(outcome: Outcome, item: Item, from: Int, to: Int) -> Bool {
  steps = outcome.example.steps
  is_read(steps, from, item) and match outcome.sources.get(from) {
    none => is_first_version(steps, to, item, 0)
    some(source) =>
      not is_own_write(steps, source, item, from) and is_write_write(steps, item, source, to)
  }
}

// Whether `row` is the item's first version that's committed at row `start` or below it.
spec fn is_first_version(steps: [Step], row: Int, item: Item, start: Int) -> Bool {
  any commit in start..steps.size {
    is_version(steps, row, item, commit) and has_no_version(steps, item, start, commit)
  }
}

spec fn has_no_version(steps: [Step], item: Item, start: Int, end: Int) -> Bool {
  every commit in start..end {
    every row in 0..commit { not is_committed_write(steps, row, item, commit) }
  }
}

// Whether `row` is the last write of the item by the transaction that commits at `commit`.
spec fn is_version(steps: [Step], row: Int, item: Item, commit: Int) -> Bool {
  is_committed_write(steps, row, item, commit)
    and every later in row + 1..commit { not is_committed_write(steps, later, item, commit) }
}

spec fn is_read(steps: [Step], row: Int, item: Item) -> Bool {
  0 <= row < steps.size and steps[row].action is :read(named) and named == item
}

spec fn is_write(steps: [Step], row: Int, item: Item) -> Bool {
  0 <= row < steps.size and steps[row].action is :write(named, _) and named == item
}

spec fn is_committed_cell(steps: [Step], cell: Cell) -> Bool {
  cell.row < steps.size and steps[cell.row].transaction == cell.transaction and any step in steps {
    step.transaction == cell.transaction and step.action is :commit
  }
}

// The harm: no link points backward in time. This doesn't rely on what a version is.
pub proof fn points_forward(outcome: Outcome, link: Link, from_commit: Row, to_commit: Row) {
  require is_actual(outcome, link)
  require is_commit_of(outcome.example.steps, from_commit, link.from.transaction)
  require is_commit_of(outcome.example.steps, to_commit, link.to.transaction)
  claim match link.kind {
    :write_read => from_commit < link.to.row
    :write_write => from_commit < to_commit
    // The write was committed after the read or, with snapshots, after the reader's start.
    :read_write => link.from.row < to_commit
      or (outcome.example.isolation is :snapshot
        and any step in outcome.example.steps[..to_commit] {
          step.transaction == link.from.transaction
        })
  }
}

spec fn is_commit_of(steps: [Step], row: Row, transaction: Transaction) -> Bool {
  row < steps.size and steps[row].transaction == transaction and steps[row].action is :commit
}

// Returns the links in the order of their rows.
pub fn find_links(outcome: Outcome) -> List<Link> {
  claim every link in result { is_actual(outcome, link) }
  claim every link: Link {
    if is_actual(outcome, link) { result.has(link) }
  }

  var links = List<Link>()
  for row in 0..outcome.example.steps.size {
    invariant every link: Link {
      if is_actual(outcome, link) and link.read_row() is some(read) and read < row {
        links.has(link)
      }
    }

    if write_read_link(outcome, row) is some(link) { links.push(link) }
    if read_write_link(outcome, row) is some(link) { links.push(link) }
  }

  for at, write in outcome.writes {
    invariant every link: Link {
      if is_actual(outcome, link)
          and (link.kind is not :write_write
            or any done in 0..at { outcome.writes[done].row == link.from.row }) {
        links.has(link)
      }
    }

    if write_write_link(outcome, write) is some(link) { links.push(link) }
  }

  links.sorted_by(link => (link.from.row, link.to.row))
}

// The row of the read that the link has at one end.
pub fn Link.read_row(self) -> Row? {
  match @kind {
    :write_read => @to.row
    :read_write => @from.row
    :write_write => none
  }
}

fn write_read_link(outcome: Outcome, row: Row) -> Link? {
  require row < outcome.example.steps.size
  claim if result is some(link) { is_actual(outcome, link) }
  claim every link: Link {
    if is_actual(outcome, link) and link.kind is :write_read and link.to.row == row {
      result == link
    }
  }

  :read(item) = outcome.example.steps[row].action else return none
  source = try outcome.sources.get(row)
  link_between(outcome, :write_read, item, source, row)
}

fn read_write_link(outcome: Outcome, row: Row) -> Link? {
  require row < outcome.example.steps.size
  claim if result is some(link) { is_actual(outcome, link) }
  claim every link: Link {
    if is_actual(outcome, link) and link.kind is :read_write and link.from.row == row {
      result == link
    }
  }

  :read(item) = outcome.example.steps[row].action else return none
  var replaced_from = 0
  if outcome.sources.get(row) is some(source) {
    // A transaction's read of its own write is the same in any order.
    writer = outcome.example.steps[source].transaction
    if writer == outcome.example.steps[row].transaction { return none }
    replaced_from =
      (outcome.example.commit_row(writer) else panic("a write was seen uncommitted")) + 1
  }

  next = try first_version(outcome, item, replaced_from)
  link_between(outcome, :read_write, item, row, next.row)
}

fn write_write_link(outcome: Outcome, write: CommittedWrite) -> Link? {
  proved require outcome.writes.has(write)
  claim if result is some(link) { is_actual(outcome, link) }
  claim every link: Link {
    if is_actual(outcome, link) and link.kind is :write_write and link.from.row == write.row {
      result == link
    }
  }

  if first_version(outcome, write.item, write.commit_row) != write { return none }
  next = try first_version(outcome, write.item, write.commit_row + 1)
  link_between(outcome, :write_write, write.item, write.row, next.row)
}

// Returns the item's first version that's committed at row `from` or below it.
fn first_version(outcome: Outcome, item: Item, from: Int) -> CommittedWrite? {
  claim if result is some(write) {
    outcome.writes.has(write)
      and write.item == item
      and write.commit_row >= from
      and is_version(outcome.example.steps, write.row, item, write.commit_row)
      and has_no_version(outcome.example.steps, item, from, write.commit_row)
  } else {
    has_no_version(outcome.example.steps, item, from, outcome.example.steps.size)
  }

  first = try outcome.writes.first_where(write => write.commit_row >= from and write.item == item)
  outcome.writes.last_where(write => write.commit_row == first.commit_row and write.item == item)
}

// Returns none unless the rows belong to two different committed transactions.
fn link_between(outcome: Outcome, kind: Kind, item: Item, from_row: Row, to_row: Row) -> Link? {
  from = Cell { row: from_row, transaction: outcome.example.steps[from_row].transaction }
  to = Cell { row: to_row, transaction: outcome.example.steps[to_row].transaction }
  if from.transaction == to.transaction { return none }
  if [from, to].any(cell => outcome.example.commit_row(cell.transaction) is none) { return none }
  Link { kind, item, from, to }
}
