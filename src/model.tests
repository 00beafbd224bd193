// A slow, plain database, written from the spec's words. It uses the program's types, and none of
// its logic.
import ./dependency { Cell, Kind, Link }
import ./example { Action, Example, Item, Row, Transaction }
import ./formula { Formula }

// The only items that it stores.
pub const items: List<Item> = ["x", "y", "z"]

// The values that were read and written, by row, and the final value of each item.
pub data Observed { reads: Map<Row, Int>, written: Map<Row, Int>, values: Map<Item, Int> }

// The formula in this row has an unknown name, or overflows.
pub data NoValue { row: Row }

// Runs these rows of the example, in this order.
pub fn run_rows(example: Example, rows: [Row]) -> Observed {
  var stored = Map.of(items, item => (item, example.initial_values.get(item) else 0))
  var snapshots = Map<Transaction, Map<Item, Int>>(), pending = Map<Transaction, Map<Item, Int>>()
  var variables = Map<Transaction, Map<Item, Int>>()
  var reads = Map<Row, Int>(), written = Map<Row, Int>()
  for row in rows {
    step = example.steps[row]
    snapshot = copy snapshots.get_or_insert(step.transaction, stored)
    edit own = pending.get_or_insert(step.transaction, Map())
    edit known = variables.get_or_insert(step.transaction, Map())
    match step.action {
      :read(item) => {
        reads[row] = own.get(item) else {
          if example.isolation is :snapshot { snapshot[item] } else { stored[item] }
        }

        known[item] = reads[row]
      }
      :write(item, formula) => {
        written[row] = work_out(formula.text, known) else fail NoValue { row }
        own[item] = written[row]
        known[item] = written[row]
      }
      :commit => for item, value in own { stored[item] = value }
      :abort => {}
    }
  }

  Observed { reads, written, values: stored }
}

pub fn plain_write(item: Item, value: Int) -> Action { :write(item, Frozen.of(Formula.of(value))) }

pub fn run_interleaved(example: Example) -> Observed {
  run_rows(example, List.filled_by(example.steps.size, row => row))
}

// The same grid, with each result typed as a number.
pub fn with_results(example: Example) -> Example {
  var typed = copy example, steps = copy example.steps
  for row, value in run_interleaved(example).written {
    if steps[row].action is :write(item, _) { steps[row].action = plain_write(item, value) }
  }

  typed.set_steps(steps)
  typed
}

// Every order of the committed transactions that gives the same reads and final values.
pub fn matching_orders(example: Example) -> List<List<Transaction>> {
  actual = run_interleaved(example)
  permutations(committed_in(example)).filter(order => {
    serial = run_in_order(example, order) catch NoValue(_) { return false }
    serial.values == actual.values and serial.reads.all((row, value) => actual.reads[row] == value)
  })
}

fn run_in_order(example: Example, order: [Transaction]) -> Observed {
  var rows = List<Row>()
  for transaction in order {
    for row, step in example.steps {
      if step.transaction == transaction { rows.push(row) }
    }
  }

  run_rows(example, rows)
}

// The lines that `o` lists.
pub fn one_at_a_time(example: Example) -> List<Text> {
  actual = run_interleaved(example)
  named = named_items(example)
  committed = committed_in(example)
  orders = if committed.size > 4 { [committed] } else { permutations(committed).sorted() }
  orders.filter(order => not order.is_empty()).map(order => {
    names = order.map(transaction => "T{transaction + 1}").join(", ")
    serial = run_in_order(example, order) catch NoValue(bad) {
      return "{names}: row {bad.row + 1} would overflow"
    }

    wrong_rows = serial.reads.keys().filter(row => serial.reads[row] != actual.reads[row])
    remark = if wrong_rows.min() is some(row) {
      "row {row + 1} would read {serial.reads[row]}, not {actual.reads[row]}"
    } else if serial.values != actual.values {
      "the final values differ"
    } else {
      "matches"
    }

    values = named.map(item => "{item} = {serial.values[item]}").join(", ")
    if named.is_empty() { "{names}: {remark}" } else { "{names}: {values}; {remark}" }
  })
}

// What the screen's Final line shows.
pub fn final_line(example: Example) -> Text {
  committed = committed_in(example)
  parts = named_items(example).map(item => {
    value = run_interleaved(example).values[item]
    ends: List<Int?> = permutations(committed).map(order => {
      serial = run_in_order(example, order) catch NoValue(_) { return none }
      serial.values[item]
    })

    if committed.size <= 4 and Set.of(ends).keys() is [some(only)] and only != value {
      "{item} = {value} ({only} one at a time)"
    } else {
      "{item} = {value}"
    }
  })

  parts.join(", ")
}

fn named_items(example: Example) -> List<Item> {
  items.filter(item => {
    example.initial_values.has(item) or example.steps.any(step => step.action.item() == item)
  })
}

// A value that an order gets wrong: that of the read in this row, or else the item's final one.
pub data Miss { item: Item, row: Row? }

// What the nearest orders get wrong. An order is nearest if no other misses just a part of that.
pub fn near_misses(example: Example) -> List<Set<Miss>> {
  actual = run_interleaved(example)
  var all = List<Set<Miss>>()
  for order in permutations(committed_in(example)) {
    serial = run_in_order(example, order)
    var misses = Set<Miss>()
    for item, value in serial.values {
      if actual.values[item] != value { misses.add(Miss { item, row: none }) }
    }

    for row, value in serial.reads {
      if example.steps[row].action is :read(item) and actual.reads[row] != value {
        misses.add(Miss { item, row })
      }
    }

    all.push_unique(misses)
  }

  all.filter(misses => not all.any(other => other != misses and misses.has_all(other)))
}

// Like `matching_orders`, but quick enough for eight transactions, since it stops at the first
// order that matches, and doesn't carry on with one in which a read has already gone wrong.
pub fn has_matching_order(example: Example) -> Bool {
  stored = run_rows(example, []).values
  can_finish(example, run_interleaved(example), stored, committed_in(example))
}

fn can_finish(
  example: Example,
  actual: Observed,
  stored: Map<Item, Int>,
  left: [Transaction],
) -> Bool {
  if left.is_empty() { return stored == actual.values }
  left.any(next => {
    var values = copy stored
    for row, step in example.steps {
      if step.transaction != next { continue }
      if step.action is :write(item, formula) {
        values[item] = work_out(formula.text, values) else return false
      }

      if step.action is :read(item) and values[item] != actual.reads[row] { return false }
    }

    can_finish(example, actual, values, left.filter(other => other != next))
  })
}

pub fn permutations(transactions: [Transaction]) -> List<List<Transaction>> {
  if transactions.is_empty() { return [[]] }
  var orders = List<List<Transaction>>()
  for last in transactions {
    for order in permutations(transactions.filter(other => other != last)) {
      orders.push(order + [last])
    }
  }

  orders
}

// Every link, from a history of each item that grows at each commit.
pub fn links(example: Example) -> List<Link> {
  var found = List<(Kind, Item, Row, Row)>()
  for item in items {
    var history = List<Row>(), pending = Map<Transaction, Row>()

    // How long the history was at each transaction's start, and as each read saw it.
    var started = Map<Transaction, Size>(), seen = Map<Row, Size>()
    for row, step in example.steps {
      at_start = copy started.get_or_insert(step.transaction, history.size)
      match step.action {
        :read(named) if named == item and not pending.has(step.transaction) => {
          seen[row] = if example.isolation is :snapshot { at_start } else { history.size }
        }
        :write(named, _) if named == item => pending[step.transaction] = row
        :commit => if pending.get(step.transaction) is some(write) { history.push(write) }
        else => {}
      }
    }

    for at in 1..history.size {
      found.push((:write_write, item, history[at - 1], history[at]))
    }

    for row, size in seen {
      if history.get(size - 1) is some(write) { found.push((:write_read, item, write, row)) }
      if history.get(size) is some(write) { found.push((:read_write, item, row, write)) }
    }
  }

  committed = committed_in(example)
  all = found.map(((kind, item, from, to)) => {
    Link { kind, item, from: cell_at(example, from), to: cell_at(example, to) }
  })

  all.filter(link => {
    (from, to) = (link.from.transaction, link.to.transaction)
    from != to and committed.has(from) and committed.has(to)
  })
}

fn cell_at(example: Example, row: Row) -> Cell {
  Cell { row, transaction: example.steps[row].transaction }
}

fn committed_in(example: Example) -> List<Transaction> {
  example.steps.filter(step => step.action is :commit).map(step => step.transaction)
}

// The transactions that a chain of links joins to `first`, whichever way the links point.
pub fn group_of(example: Example, first: Transaction) -> Set<Transaction> {
  all = links(example)
  var group = Set.of([first])
  for _ in committed_in(example) {
    for link in all {
      ends = [link.from.transaction, link.to.transaction]
      if ends.any(end => group.has(end)) { group.extend(ends) }
    }
  }

  group
}

// The example without the steps of any other transaction.
pub fn only(example: Example, group: Set<Transaction>) -> Example {
  var part = copy example
  part.set_steps(example.steps.filter(step => group.has(step.transaction)))
  part
}

// The fewest edges in a walk that ends where it began, or none if there's no cycle.
pub fn shortest_cycle_size(edges: [(Transaction, Transaction)]) -> Int? {
  var walks = Set.of(edges)
  for size in 1..=edges.size {
    if walks.any(((start, end)) => start == end) { return size }
    var longer = Set<(Transaction, Transaction)>()
    for (start, end) in walks {
      for (from, to) in edges {
        if from == end { longer.add((start, to)) }
      }
    }

    walks = longer
  }

  none
}

// Every walk of this many links that ends where it began.
pub fn cycles_of(all: [Link], size: Int) -> List<List<Link>> {
  var walks: List<List<Link>> = all.map(link => [link])
  for _ in 1..size {
    walks = walks.flat_map(walk => {
      end = walk[walk.size - 1].to.transaction
      all.filter(link => link.from.transaction == end).map(link => walk + [link])
    })
  }

  walks.filter(walk => walk[size - 1].to.transaction == walk[0].from.transaction)
}

// Whether no order matches on the cycle's items, counting only its transactions' reads, and yet
// one does as soon as any item or read of the cycle is left out.
pub fn is_whole_anomaly(example: Example, cycle: [Link]) -> Bool {
  orders = near_misses(example).map(misses => misses.filter(miss => {
    reader = miss.row.map(row => example.steps[row].transaction)
    cycle.any(link => link.item == miss.item)
      and (reader is none or cycle.any(link => link.from.transaction == reader))
  }))

  orders.all(misses => not misses.is_empty()) and cycle.all(link => {
    orders.any(misses => misses.all(miss => is_about(miss, link)))
  })
}

// Whether it's the link's read that's missed or, if the link has no read, any value of its item.
pub fn is_about(miss: Miss, link: Link) -> Bool {
  match link.kind {
    :read_write => miss.row == link.from.row
    :write_read => miss.row == link.to.row
    :write_write => miss.item == link.item
  }
}

// Works a formula out from its text, by cutting it at the last of its loosest operators. Returns
// none if a name isn't known, or a value is outside 64 bits.
pub fn work_out(formula: Str, known: Map<Item, Int>) -> Int? {
  text = formula.replace(" ", "")
  if text.to_int() is some(number) { return number }
  if (last_operator(text, "+-") else last_operator(text, "*")) is some(at) {
    left = i128(try work_out(text[..at], known))
    right = i128(try work_out(text[at + 1..], known))
    return Int.of(match text[at] {
      '+' => left + right
      '-' => left - right
      else => left * right
    })
  }

  if text.starts_with("-") { return Int.of(-i128(try work_out(text[1..], known))) }
  if text.starts_with("(") { return work_out(text[1..text.size - 1], known) }
  known.get(try Item.of(text))
}

// Where the last of these symbols is that stands between two terms, outside any parentheses.
fn last_operator(text: Str, symbols: Str) -> Size? {
  var depth = 0
  for at in reverse 1..text.size {
    if text[at] == ')' { depth += 1 }
    if text[at] == '(' { depth -= 1 }
    if depth == 0 and symbols.bytes.has(text[at]) and not "+-*(".bytes.has(text[at - 1]) {
      return at
    }
  }

  none
}
