// Random examples and formulas, on the items of the plain database in model.tests. The formulas are
// read by the program's own parser.
import random
import ./example { Action, Example, Item, Step, Transaction }
import ./model { NoValue, items, plain_write, run_interleaved }
import ./notation

// Up to five transactions on up to three items. Most commit, and half of the examples draw on so
// few values that they often repeat.
pub fn random_example(seed: u64) -> Example {
  var rng = random.new(seed)
  item_count = 1 + rng.below(3)
  value_count = if rng.below(2) == 0 { 2 } else { 1000 }
  var running: List<Transaction> = List.filled_by(2 + rng.below(4), column => column)
  var steps = List<Step>()
  while not running.is_empty() {
    at = rng.below(running.size)
    transaction = running[at]
    item = items[rng.below(item_count)]
    action: Action? = match rng.below(30) {
      0 => none  // It's left open.
      1 => :abort
      2..=8 => :commit
      9..=18 => :read(item)
      else => plain_write(item, rng.below(value_count))
    }

    if action is some(chosen) { steps.push(Step { transaction, action: chosen }) }
    if action is none or action is some(:commit | :abort) { _ = running.remove(at) }
  }

  var example = Example.new()
  example.set_steps(steps)
  example.isolation = if rng.below(2) == 0 { :snapshot } else { :latest_committed }
  if rng.below(2) == 0 {
    example.set_initial_values(Map.of_pairs([(items[0], rng.below(value_count))]))
  }

  example
}

// This many short transactions, which all commit. Few of them run at once, and they draw on few
// values, so that an order often matches in spite of a cycle.
pub fn crowded_example(seed: u64, transaction_count: Size) -> Example {
  var rng = random.new(seed)
  item_count = 2 + rng.below(2)
  value_count = 2 + rng.below(3)
  at_once = 2 + rng.below(3)
  var scripts = List<List<Step>>()
  for transaction in 0..transaction_count {
    var script = List<Step>()
    for _ in 0..1 + rng.below(3) {
      item = items[rng.below(item_count)]
      action: Action = if rng.below(2) == 0 {
        :read(item)
      } else {
        plain_write(item, rng.below(value_count))
      }

      script.push(Step { transaction, action })
    }

    script.push(Step { transaction, action: :commit })
    scripts.push(script)
  }

  rng.shuffle(edit scripts)
  var steps = List<Step>()
  while not scripts.is_empty() {
    at = rng.below(min(scripts.size, at_once))
    steps.push(scripts[at].remove(0))
    if scripts[at].is_empty() { _ = scripts.remove(at) }
  }

  var example = Example.new()
  example.set_steps(steps)
  example.isolation = if rng.below(2) == 0 { :snapshot } else { :latest_committed }
  example.set_initial_values(Map.of_pairs([(items[0], rng.below(value_count))]))
  example
}

// Usually one of a few small numbers, and now and then one that's near the limits.
pub fn random_number(edit rng: random.Rng, value_count: Int) -> Int {
  extremes = [Int.min_value(), Int.max_value(), 1 << 62, -(1 << 62), 1 << 32]
  if rng.below(12) == 0 { extremes[rng.below(extremes.size)] } else { rng.below(value_count) }
}

// A formula as it might be typed, with no spaces.
pub fn random_formula(edit rng: random.Rng, names: [Item], value_count: Int, depth: Int) -> Text {
  if depth == 0 or rng.below(4) == 0 {
    if names.is_empty() or rng.below(3) == 0 { return "{random_number(edit rng, value_count)}" }
    return names[rng.below(names.size)]
  }

  first = random_formula(edit rng, names, value_count, depth - 1)
  match rng.below(6) {
    0 => "-({first})"
    1 => "({first})"
    else => {
      symbol = ["+", "+", "-", "*", "*-", "--"][rng.below(6)]
      "{first}{symbol}{random_formula(edit rng, names, value_count, depth - 1)}"
    }
  }
}

// A random example in which most writes have a formula. One may overflow, and a few have a name
// that their transaction may not know.
pub fn wild_example(seed: u64) -> Example {
  var example = random_example(seed), rng = random.new(seed +% 1)
  var steps = copy example.steps
  value_count = 2 + rng.below(4)
  for row, step in example.steps {
    :write(item, _) = step.action else continue
    above = example.steps[..row].filter(other => other.transaction == step.transaction)
    names = if rng.below(30) == 0 { items } else { above.filter_map(other => other.action.item()) }
    text = random_formula(edit rng, names, value_count, depth: 2)
    steps[row].action = notation.parse_write("{item}={text}")
  }

  example.set_steps(steps)
  example
}

// A wild example in which every write has a value.
pub fn formula_example(seed: u64) -> Example {
  var rng = random.new(seed)
  loop {
    example = wild_example(u64(rng.below(1 << 40)))
    _ = run_interleaved(example) catch NoValue(_) { continue }
    return example
  }
}
