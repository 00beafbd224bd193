// The dependencies between committed transactions, as in Adya's direct serialization graph. An
// item's versions are ordered by commit, and a transaction's version is its last write of the item.
import ./example { Item, Row, Step, Transaction }
import ./outcome { CommittedWrite, Outcome }

pub table Kind | label: Str {
  write_read   | "wr"  // `to` reads what `from` wrote
  write_write  | "ww"  // `to` replaces what `from` wrote
  read_write   | "rw"  // `to` replaces what `from` read
}

pub data Cell { row: Row, transaction: Transaction }

// Says that `from`'s transaction has to come before `to`'s.
pub data Link { kind: Kind, item: Item, from: Cell, to: Cell }

// Whether the link joins two cells of the grid that do what it says they do.
pub spec fn is_actual(outcome: Outcome, link: Link) -> Bool {
  steps = outcome.example.steps
  is_committed_cell(steps, link.from)
    and is_committed_cell(steps, link.to)
    and link.from.transaction != link.to.transaction
    and match (link.kind, steps[link.from.row].action, steps[link.to.row].action) {
      (:write_read, :write(first, _), :read(second)) => first == link.item
        and second == link.item
        and outcome.reads.get(link.to.row)?.source == link.from.row
      (:write_write, :write(first, _), :write(second, _))
        | (:read_write, :read(first), :write(second, _)) =>
          first == link.item and second == link.item
      else => false
    }
}

spec fn is_committed_cell(steps: [Step], cell: Cell) -> Bool {
  cell.row < steps.size and steps[cell.row].transaction == cell.transaction and any step in steps {
    step.transaction == cell.transaction and step.action is :commit
  }
}

// Returns the links in the order of their rows.
pub fn find_links(outcome: Outcome) -> List<Link> {
  claim every link in result { is_actual(outcome, link) }

  var links = List<Link>()
  for row in 0..outcome.example.steps.size {
    if write_read_link(outcome, row) is some(link) { links.push(link) }
    if read_write_link(outcome, row) is some(link) { links.push(link) }
  }

  for write in outcome.writes {
    if write_write_link(outcome, write) is some(link) { links.push(link) }
  }

  links.sorted_by(link => (link.from.row, link.to.row))
}

fn write_read_link(outcome: Outcome, row: Row) -> Link? {
  require row < outcome.example.steps.size
  claim if result is some(link) { is_actual(outcome, link) }

  :read(item) = outcome.example.steps[row].action else return none
  source = try outcome.reads[row].source
  link_between(outcome, :write_read, item, source, row)
}

fn read_write_link(outcome: Outcome, row: Row) -> Link? {
  require row < outcome.example.steps.size
  claim if result is some(link) { is_actual(outcome, link) }

  :read(item) = outcome.example.steps[row].action else return none
  var replaced_from = 0
  if outcome.reads[row].source is some(source) {
    // A transaction's read of its own write is the same in any order.
    writer = outcome.example.steps[source].transaction
    if writer == outcome.example.steps[row].transaction { return none }
    replaced_from =
      (outcome.example.commit_row(writer) else panic("a write was seen uncommitted")) + 1
  }

  next = try first_version(outcome, item, replaced_from)
  link_between(outcome, :read_write, item, row, next.row)
}

fn write_write_link(outcome: Outcome, write: CommittedWrite) -> Link? {
  proved require outcome.writes.has(write)
  claim if result is some(link) { is_actual(outcome, link) }

  if first_version(outcome, write.item, write.commit_row) != write { return none }
  next = try first_version(outcome, write.item, write.commit_row + 1)
  link_between(outcome, :write_write, write.item, write.row, next.row)
}

// Returns the item's first version that's committed at row `from` or below it.
fn first_version(outcome: Outcome, item: Item, from: Int) -> CommittedWrite? {
  claim if result is some(write) { outcome.writes.has(write) and write.item == item }

  first = try outcome.writes.first_where(write => write.commit_row >= from and write.item == item)
  outcome.writes.last_where(write => write.commit_row == first.commit_row and write.item == item)
}

// Returns none unless the rows belong to two different committed transactions.
fn link_between(outcome: Outcome, kind: Kind, item: Item, from_row: Row, to_row: Row) -> Link? {
  from = Cell { row: from_row, transaction: outcome.example.steps[from_row].transaction }
  to = Cell { row: to_row, transaction: outcome.example.steps[to_row].transaction }
  if from.transaction == to.transaction { return none }
  if [from, to].any(cell => outcome.example.commit_row(cell.transaction) is none) { return none }
  Link { kind, item, from, to }
}
