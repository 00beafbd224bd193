import ./analysis
import ./plain_wrapping
import ./random_examples { formula_example }
import ./wording

test "each line takes as much as fits, counting its indent" {
  text = "write balance = balance + 10 → 110"
  expect lines(text, 34) == [text]
  expect lines(text, each(28, 33)) == ["write balance = balance + 10", "→ 110"]
  expect lines(text, 27) == ["write balance = balance", "+ 10 → 110"]
  expect lines(text, 16) == ["write balance", "= balance + 10", "→ 110"]
  expect lines(text, 15) == ["write balance", "= balance", "+ 10 → 110"]
}

test "a sign stays with what follows it" {
  expect lines("write y = (-x - -2) * -(x + 1) → -5", 0)
    == ["write", "y", "= (-x", "- -2)", "* -(x", "+ 1)", "→ -5"]
}

test "any cell is wrapped as the plain model wraps it" (seed: u64) {
  outcome = analysis.analyze(formula_example(seed)).outcome
  for row in 0..outcome.example.steps.size {
    text = wording.cell_text(outcome, row)
    for width in 0..=text.size {
      wrapped = lines(text, width)
      expect wrapped.join(" ") == text
      expect wrapped.join("\n  ") == plain_wrapping.wrap(text, width).join("\n")
    }
  }
}

test "a column keeps room for its widest piece, with its indent" {
  var extent = Extent {}
  extent.make_room_for("read x → 9223372036854775807")
  extent.make_room_for("commit")
  expect extent == Extent { whole: 28, least: 23 }
}

test "the widest columns are narrowed to one width, as far as 16" {
  extents = [34, 20, 30, 2].map(whole => Extent { whole, least: 2 })
  expect widths(extents, each(86, 500)) == [34, 20, 30, 2]
  expect widths(extents, 85) == [33, 20, 30, 2]
  expect widths(extents, each(78, 79)) == [28, 20, 28, 2]
  expect widths(extents, 59) == [19, 19, 19, 2]
  expect widths(extents, each(52, 50, 0, -9)) == [16, 16, 16, 2]
}

test "a piece that can't be broken takes its room from the other columns" {
  extents = [Extent { whole: 40, least: 30 }, Extent { whole: 40, least: 9 }]
  expect widths(extents, 50) == [30, 20]
  expect widths(extents, 40) == [30, 16]
}
