// How steps and values are written, on the screen, at a prompt and in a file.
import ./example { Action, Item, Row, Transaction }
import ./formula
import ./numerals { is_whole_number }

const word_ends = ascii_set_where(byte => not byte.is_letter())

pub table NotationError | message: Str {
  bad_name              | "A name is letters, digits and _, and begins with a letter."
  no_value              | "Give a name and a value, as in x = 5."
  bad_value             | "A value is a whole number that fits in 64 bits."
  bad_formula           | "Write a whole number, or a formula of numbers, names, +, -, * and ( )."
  bad_action            | "A cell holds read, write, commit or abort."
}

pub fn transaction_name(transaction: Transaction) -> Text { "T{transaction + 1}" }
pub fn row_name(row: Row) -> Text { "row {row + 1}" }

pub fn action_text(action: Action) -> Text {
  match action {
    :read(item) => "read {item}"
    :write(item, formula) => "write {item} = {formula.text}"
    :commit => "commit"
    :abort => "abort"
  }
}

// Returns text such as "x = 1, y = 2".
pub fn values_text(values: Map<Item, Int>) -> Text {
  values.map((item, value) => "{item} = {value}").join(", ")
}

pub fn parse_item(text: Str) -> Item { Item.of(text.trim()) else fail NotationError.bad_name }

fn parse_assignment(text: Str) -> (Item, Int) {
  (name, some(digits)) = text.cut('=') else fail NotationError.no_value
  item = parse_item(name)
  value = digits.trim().to_int() else fail NotationError.bad_value
  (item, value)
}

// Reads text such as "x = 5" or "x = x + 1".
pub fn parse_write(text: Str) -> Action {
  (name, some(rest)) = text.cut('=') else fail NotationError.no_value
  item = parse_item(name)
  written = formula.parse(rest) else {
    fail if is_whole_number(rest.trim(), may_have_plus: false) {
      NotationError.bad_value
    } else {
      NotationError.bad_formula
    }
  }

  :write(item, Frozen.of(written))
}

pub fn parse_action(text: Str) -> Action {
  match text.trim().cut(' ') {
    ("read", some(rest)) => :read(parse_item(rest))
    ("write", some(rest)) => parse_write(rest)
    ("commit", none) => :commit
    ("abort", none) => :abort
    else => fail NotationError.bad_action
  }
}

// Whether it looks like a step, though it may have a mistake, or more after it.
pub fn begins_with_action(text: Str) -> Bool {
  word = text.split_in(word_ends).first()
  word is some("read" | "write" | "commit" | "abort")
}

// If an item is given twice, the later value counts.
pub fn parse_values(text: Str) -> Map<Item, Int> {
  Map.of_pairs(text.split(',').filter(part => not part.is_blank()).map(parse_assignment))
}

test "an action reads back as it was written" (value: Int) {
  action: Action = each(:read("x"), parse_write("on_call_2={value}"), :commit, :abort)
  expect parse_action(action_text(action)) == action
}

test "spaces around a name or a value don't matter" {
  expect values_text(parse_values(" x=1 ,y =  -2, ")) == "x = 1, y = -2"
  expect parse_values("").is_empty()
}

test "an item that's given twice takes the later value" {
  expect values_text(parse_values("x = 1, y = 1, y = 0")) == "x = 1, y = 0"
}

test "each mistake has its own message" {
  expect parse_item(each("", "2x", "_x", "a b", "a|b", "é")) fails :bad_name
  expect parse_assignment("x") fails :no_value
  expect parse_assignment(each("x=", "x=1.5", "x=9223372036854775808")) fails :bad_value
  expect parse_write("x") fails :no_value
  expect parse_write(each("x=", "x=1.5", "x=x+")) fails :bad_formula
  expect parse_write("x = 9223372036854775808") fails :bad_value
  expect parse_action(each("", "read", "commit x", "delete x")) fails :bad_action
}
