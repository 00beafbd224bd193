// What a write stores: a lone number, or a formula such as `balance + 10`.
import scan
import ./example { Item }
import ./numerals { is_whole_number }

const word_chars = ascii_set_where(byte => byte.is_letter() or byte.is_digit() or byte == '_')

table Operator | symbol: Str | binding: Int {
  plus         | "+"         | 1
  minus        | "-"         | 1
  times        | "*"         | 2
}

// A leading minus binds tighter than any operator.
const negation_binding = 3

// An operation's two sides are earlier nodes, and the last node is the whole formula. A flat list
// needs no recursion, so no formula is too long or too deep.
type Node = number(Int) | too_large | name(Item) | operation(Size, Operator, Size)

pub type Formula { pub readonly text: Text, nodes: List<Node> }

pub Formula is Equal

pub fn Formula.of(number: Int) -> Formula { Formula { text: "{number}", nodes: [:number(number)] } }

// Whether it's a lone number.
pub fn Formula.is_plain(self) -> Bool { @text.to_int() is not none }

// The leftmost name that has no value in `known`.
pub fn Formula.unknown_name(self, known: Map<Item, Int>) -> Item? {
  for node in @nodes {
    if node is :name(item) and not known.has(item) { return item }
  }

  none
}

// Returns none if a name has no value in `known`, or any value on the way is outside 64 bits.
pub fn Formula.work_out(self, known: Map<Item, Int>) -> Int? {
  claim result == @comes_to(SpecMap.of(known))

  var values = List<Int?>()
  for node in @nodes {
    invariant every at, value in values { value == node_value(@nodes, at, SpecMap.of(known)) }

    values.push(match node {
      :number(number) => number
      :too_large => none
      :name(item) => known.get(item)
      :operation(left, operator, right) => operator.apply(values[left], values[right])
    })
  }

  values[values.size - 1]
}

fn Operator.apply(self, left: Int?, right: Int?) -> Int? {
  match self {
    :plus => (try left).checked_add(try right)
    :minus => (try left).checked_sub(try right)
    :times => (try left).checked_mul(try right)
  }
}

// What a formula comes to, in exact arithmetic, if every value on the way fits in 64 bits.
pub spec fn Formula.comes_to(self, known: SpecMap<Item, Int>) -> Int? {
  node_value(@nodes, @nodes.size - 1, known)
}

spec fn node_value(nodes: [Node], at: Int, known: SpecMap<Item, Int>) -> Int? {
  decreases max(at, 0)

  match try nodes.get(at) {
    :number(number) => number
    :too_large => none
    :name(item) => known.get(item)
    :operation(left, operator, right) => {
      if left >= at or right >= at { return none }
      first = try node_value(nodes, left, known)
      second = try node_value(nodes, right, known)
      exact = match operator {
        :plus => first + second
        :minus => first - second
        :times => first * second
      }

      if Int.min_value() <= exact <= Int.max_value() { exact } else { none }
    }
  }
}

// Items that a formula doesn't need make no difference to it.
pub proof fn ignores_other_items(
  formula: Formula,
  known: SpecMap<Item, Int>,
  more: SpecMap<Item, Int>,
) {
  require every item: Item {
    if known.has(item) { more.get(item) == known.get(item) }
  }

  claim if formula.comes_to(known) is some(value) { formula.comes_to(more) == value }

  node_ignores_other_items(formula.nodes, formula.nodes.size - 1, known, more)
}

pub spec fn has_same_entries(known: Map<Item, Int>, expected: SpecMap<Item, Int>) -> Bool {
  every item: Item { known.get(item) == expected.get(item) }
}

// Nor does the order of the items.
pub proof fn ignores_order(formula: Formula, known: Map<Item, Int>, expected: SpecMap<Item, Int>) {
  require has_same_entries(known, expected)
  claim formula.comes_to(SpecMap.of(known)) == formula.comes_to(expected)

  ignores_other_items(formula, SpecMap.of(known), expected)
}

proof fn node_ignores_other_items(
  nodes: [Node],
  at: Int,
  known: SpecMap<Item, Int>,
  more: SpecMap<Item, Int>,
) {
  require every item: Item {
    if known.has(item) { more.get(item) == known.get(item) }
  }

  claim if node_value(nodes, at, known) is some(value) { node_value(nodes, at, more) == value }
  decreases max(at, 0)

  if nodes.get(at) is some(:operation(left, _, right)) and left < at and right < at {
    node_ignores_other_items(nodes, left, known, more)
    node_ignores_other_items(nodes, right, known, more)
  }
}

// What waits for the term to its right: a "(", or an operator with the node to its left.
type Pending = parenthesis | operation(left: Size, operator: Operator, binding: Int)

data Parser { text: Text = "", nodes: List<Node> = [], pending: List<Pending> = [] }

// Returns none if it isn't a formula, or is a lone number that's outside 64 bits.
pub fn parse(text: Str) -> Formula? {
  if text.trim().to_int() is some(number) { return Formula.of(number) }

  var input = scan.new(text), parser = Parser {}
  loop {
    if not parser.read_term(edit input) { return none }
    if input.skip_to_token() is none { break }
    operator = try Operator.all.first_where(operator => input.rest.starts_with(operator.symbol))
    _ = input.eat(operator.symbol)
    parser.text.add(" {operator.symbol} ")
    parser.finish_operations(operator.binding)
    parser.begin_operation(operator, operator.binding)
  }

  parser.finish_operations(0)
  if not parser.pending.is_empty() { return none }

  // "- 5" is shown as "-5", so it has to be the same plain write.
  if is_whole_number(parser.text, may_have_plus: false) {
    return Formula.of(try parser.text.to_int())
  }

  Formula { text: parser.text, nodes: parser.nodes }
}

// Reads a number or a name, with any "-" and "(" before it and any ")" after it.
fn Parser.read_term(edit self, edit input: scan.Scanner) -> Bool {
  var sign = ""
  loop {
    if input.eat_token("(") {
      @text.add("(")
      @pending.push(:parenthesis)
    } else if not input.eat_token("-") {
      break
    } else if input.skip_to_token() is some('0'..='9') {
      sign = "-"  // It's part of the number, since the lowest one has no positive to negate.
    } else {
      @text.add("-")
      @nodes.push(:number(0))
      @begin_operation(:minus, negation_binding)
    }
  }

  word = sign + input.eat_word(word_chars)
  @text.add(word)
  if is_whole_number(word, may_have_plus: false) {
    @nodes.push(if word.to_int() is some(number) { :number(number) } else { :too_large })
  } else {
    @nodes.push(:name(Item.of(word) else return false))
  }

  while input.eat_token(")") {
    @text.add(")")
    @finish_operations(0)
    if @pending.pop() is none { return false }
  }

  true
}

fn Parser.begin_operation(edit self, operator: Operator, binding: Int) {
  @pending.push(:operation(@nodes.size - 1, operator, binding))
}

// Ends the operations since the last "(" that bind at least this tightly.
fn Parser.finish_operations(edit self, least_binding: Int) {
  while @pending.last() is some(:operation(left, operator, binding)) and binding >= least_binding {
    @nodes.push(:operation(left, operator, @nodes.size - 1))
    _ = @pending.pop()
  }
}
