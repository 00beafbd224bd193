// What the user writes down: the steps in the grid, the initial values, and what reads see.
import ./formula { Formula }

// The name of a thing that's read and written, such as `x` or `balance`.
pub type Item = Text where is_item_name(it)

// A column of the grid, counted from 0.
pub type Transaction = Size

// A row of the grid, counted from 0. Each row holds one step, so a row also names a cell.
pub type Row = Size

pub type Action = read(Item) | write(Item, Frozen<Formula>) | commit | abort
pub data Step { transaction: Transaction, action: Action }

pub table Isolation | title: Str {
  latest_committed  | "the latest committed values"
  snapshot          | "a snapshot from the transaction's start"
}

pub type Status = open | committed | aborted

// An edit was refused, since it would leave this row below its transaction's commit or abort.
pub data StepAfterEnd { row: Row, transaction: Transaction }

pub type Example {
  pub readonly steps: List<Step> = [],
  pub isolation: Isolation = :latest_committed,
  // An item that isn't here starts at 0.
  pub readonly initial_values: Map<Item, Int> = Map(),
}
  // A transaction does nothing after its commit or abort.
  claim stops_at_ends(@steps)

pub Example is Equal

spec fn stops_at_ends(steps: [Step]) -> Bool {
  every later in 0..steps.size {
    every earlier in 0..later {
      if steps[earlier].action is :commit | :abort {
        steps[earlier].transaction != steps[later].transaction
      }
    }
  }
}

// A name that began with _ could be taken for emphasis in Markdown.
fn is_item_name(name: Str) -> Bool {
  name.get(0) is some(first)
    and first.is_letter()
    and name.bytes.all(byte => byte.is_letter() or byte.is_digit() or byte == '_')
}

pub fn Action.is_end(self) -> Bool { self is :commit | :abort }

pub fn Action.item(self) -> Item? {
  match self {
    :read(item) | :write(item, _) => item
    :commit | :abort => none
  }
}

// Whether it's a write of anything but a lone number.
pub fn Action.has_formula(self) -> Bool { self is :write(_, formula) and not formula.is_plain() }

pub fn Example.new() -> Example { Example {} }

// Every change to the steps comes through here.
pub fn Example.set_steps(edit self, take steps: List<Step>) {
  claim succeeds == stops_at_ends(old steps)
  claim @steps == if succeeds { old steps } else { old @steps }

  for row, step in steps {
    if steps[..row].any(above => above.transaction == step.transaction and above.action.is_end()) {
      fail StepAfterEnd { row, transaction: step.transaction }
    }
  }

  @steps = steps
}

// Zeros aren't stored, so an item is forgotten once no step names it.
pub fn Example.set_initial_values(edit self, take values: Map<Item, Int>) {
  values.retain((_, value) => value != 0)
  @initial_values = values
}

// Whether there's nothing here to lose. The choice of what reads see doesn't count.
pub fn Example.is_blank(self) -> Bool { @steps.is_empty() and @initial_values.is_empty() }

// The number of columns up to the last one that has a step.
pub fn Example.transaction_count(self) -> Size {
  last = @steps.max_by(step => step.transaction) else return 0
  last.transaction + 1
}

// A transaction starts at its first step.
pub fn Example.start_row(self, transaction: Transaction) -> Row? {
  @steps.find_where(step => step.transaction == transaction)
}

pub fn Example.commit_row(self, transaction: Transaction) -> Row? {
  @steps.find_where(step => step.transaction == transaction and step.action is :commit)
}

// Returns none for an empty column.
pub fn Example.status(self, transaction: Transaction) -> Status? {
  last = try @steps.last_where(step => step.transaction == transaction)
  match last.action {
    :commit => :committed
    :abort => :aborted
    :read(_) | :write(_, _) => :open
  }
}

pub spec fn Example.commits(self, transaction: Transaction) -> Bool {
  any step in @steps { step.transaction == transaction and step.action is :commit }
}

// The committed transactions, in the order of their commits.
pub fn Example.committed(self) -> List<Transaction> {
  claim every transaction: Transaction {
    result.count_of(transaction) == if @commits(transaction) { 1 } else { 0 }
  }

  @steps.filter(step => step.action is :commit).map(step => step.transaction)
}

pub fn Example.initial_value(self, item: Item) -> Int { @initial_values.get(item) else 0 }

// Whether a read, a write or an initial value names the item.
pub spec fn Example.names(self, item: Item) -> Bool {
  @initial_values.has(item) or any step in @steps {
    step.action is :read(named) | :write(named, _) and named == item
  }
}

// Every item that a step or an initial value names, in alphabetical order.
pub fn Example.items(self) -> List<Item> {
  claim every item: Item { result.has(item) == @names(item) }

  var items = Set.of(@initial_values.keys())
  items.extend(@steps.filter_map(step => step.action.item()))
  items.keys().sorted()
}
