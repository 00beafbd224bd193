import random
import ./model
import ./notation
import ./random_examples { random_formula, random_number }

fn parsed(text: Str) -> Formula { parse(text) else panic("it isn't a formula") }

fn result_of(text: Str, known: Str = "x=7, y=23") -> Int? {
  parsed(text).work_out(notation.parse_values(known))
}

test "a formula is shown with spaces around its operators, and with its parentheses" {
  (typed, shown, result) = each(
    ("2+x*3", "2 + x * 3", 23),
    ("(y-x)*-2", "(y - x) * -2", -32),
    ("x-2-1", "x - 2 - 1", 4),
    ("x-(2-1)", "x - (2 - 1)", 6),
    ("x -1", "x - 1", 6),
    (" - x + 1 ", "-x + 1", -6),
    ("x--x", "x - -x", 14),
    ("-( (x)+y )", "-((x) + y)", -30),
    ("(5)", "(5)", 5),
    ("--0", "--0", 0),
  )

  expect parsed(typed).text == shown and not parsed(typed).is_plain()
  expect result_of(typed) == result
}

test "a lone number is plain, however it's written" {
  (typed, number) = each(("-5", -5), (" - 5", -5), ("+5", 5), ("007", 7), ("- 0", 0))
  expect parsed(typed) == Formula.of(number) and parsed(typed).is_plain()
}

test "what isn't a formula is refused" {
  expect parse(each("", "-", "x+", "x/2", "(x", "x)", "()", "2x", "-2x", "x y", "1 2")) is none
  expect parse(each("2(x)", "(x)2", "+x", "x++1", "x**2", "1.5", "_x", "é", "x // 2")) is none
  expect parse(each("9223372036854775808", "- 9223372036854775809")) is none
}

test "every value on the way has to fit in 64 bits" {
  limits = "max={Int.max_value()}, min={Int.min_value()}, half=4611686018427387904"
  expect result_of(each("max+1-1", "-min", "min*-1", "half*2*0", "-(half*2)"), limits) is none
  expect result_of("9223372036854775808 - 1") is none
  expect result_of("max-1+1", limits) == Int.max_value()
  expect result_of(each("-half*2", "-max-1", "0 + -9223372036854775808"), limits) == Int.min_value()
}

test "a name with no value gives no result" {
  expect result_of("x + 0 * z") is none
  expect parsed("x + b * a").unknown_name(notation.parse_values("x=1")) == "b"
  expect parsed("x + 1").unknown_name(notation.parse_values("x=0")) is none
}

test "no formula is too long or too deep" {
  count = 100_000
  expect result_of("(".repeat(count) + "x" + "+1)".repeat(count)) == 7 + count
  expect result_of("-".repeat(count) + "x") == 7
}

test "a formula comes to what the model says, and reads back as it's shown" (seed: u64) {
  var rng = random.new(seed)
  for _ in 0..50 {
    known: Map<Item, Int> = Map.of(["x", "y"], item => (item, random_number(edit rng, 9)))
    text = random_formula(edit rng, known.keys(), 9, depth: 4)
    expect parsed(text).work_out(known) == model.work_out(text, known)
    expect parsed(text).text.replace(" ", "") == text
    expect parsed(parsed(text).text) == parsed(text)
  }
}

test "whatever is accepted reads back as it's shown" (choices: [u8]) {
  pieces = ["x", "0", "1", "-", "-", "+", "*", "(", ")", " "]
  for size in 0..=min(choices.size, 12) {
    formula = parse(choices[..size].map(at => pieces[at % pieces.size]).join("")) else continue
    expect parse(formula.text) == formula
  }
}
