// Reads files that were edited at random. main.tests has particular files, and their messages.
import random
import ./example { Action }
import ./hand_files {
  HandGrid, Slip, file_of, pick, plain_lines, random_block, steps_written, table_of_notes,
}
import ./markdown
import ./random_examples { formula_example, random_example }
import ./samples { example_of, lost_update, shipped_names, shipped_text }

fn export_of(example: Example) -> Text { markdown.write(analysis.analyze(example)) }

fn example_in(text: Str) -> Example { parse(text).outcome.example }

fn steps_in(example: Example) -> List<(Int, Action)> {
  example.steps.map(step => (Int(step.transaction), step.action))
}

// Exports.

test "an export reads back as the same example" (seed: u64) {
  example = each(random_example(seed), formula_example(seed))
  expect example_in(export_of(example)) == example
}

test "so do empty columns, extreme values and names that are keywords" {
  extreme = "3 write commit={Int.min_value()}; 3 read Row; 3 commit"
  example = example_of(each("", extreme), initial: each("", "unused={Int.max_value()}"))
  expect example_in(export_of(example)) == example
}

test "each file in examples/ is just what exporting it would write" {
  expect not shipped_names().is_empty()
  for name in shipped_names() {
    expect export_of(example_in(shipped_text(name))) == shipped_text(name)
  }
}

// Mistakes and damage.

test "a mistake in a file is reported with its line" {
  (right, wrong, line_number) = each(
    ("latest committed", "dirty", 3),
    ("values: x = 0", "values: x", 4),
    ("| --- | ----------- | ----------- |\n", "", 7),
    ("| 2   |             |", "| 2 | read y |", 10),
    ("write x = 1 |", "|", 11),
    ("write x = 2 |", "erase x |", 12),
    ("write x = 1 |", "abort |", 13),
    ("| T1 ", "| T99999999999999999999 ", 7),
    ("| T2 ", "| T0 (open) ", 7),
    ("→ 0", "→ -", 9),
    ("→ 0", "→ 1.5", 9),
    ("→ 0", "→ 0 → 0", 9),
    ("| commit ", "| commit → ", 13),
    ("| 1   |", "\n| 1 |", 10),
    ("| 6   |", "\n6 |", 15),
    ("| 6   |", "\ncommit |", 15),
    ("| 6   |", "| read y, commit |", 14),
    ("## Verdict", "  | Notes |", 16),
  )

  text = export_of(example_of(lost_update)).replace(right, wrong)
  _ = example_in(text) catch e {
    expect e.line_number == line_number
    return
  }

  panic("it was accepted")
}

test "damage to a file never causes a panic" (at: u16, size: u8, text: Text) {
  chars = export_of(example_of(lost_update)).char_list()
  var damaged = ""
  for index, char in chars {
    if index == at % chars.size { damaged.add(text) }
    if not 0 <= index - at % chars.size < size { damaged.push_char(char) }
  }

  _ = export_of(example_in(damaged) catch Unreadable(_) { return })
}

// A grid that was edited by hand.

test "notes, line endings and wrong values in a file don't change the example" {
  example = example_of(lost_update)
  edited = "Some notes.\n\n" + export_of(example).replace("→ 0", "→ 99").replace("\n", "\r\n")
  expect example_in(edited) == example
}

test "a grid that's edited only where that's allowed opens with the same steps" (seed: u64) {
  var rng = random.new(seed), hand = HandGrid.tidy(random_example(seed))
  hand.edit_harmlessly(edit rng)
  expect steps_in(example_in(hand.file(below: table_of_notes(edit rng))))
    == steps_written(hand.lines())
}

test "a grid opens with every step that it holds, under its own title, or is refused" {
  slip = each(Slip.all)
  for seed in 0..300 {
    var rng = random.new(u64(seed)), hand = HandGrid.tidy(random_example(u64(seed)))
    hand.make(slip, edit rng)
    if seed % 3 == 0 { hand.make(Slip.all[rng.below(Slip.all.size)], edit rng) }
    opened = example_in(hand.file()) catch Unreadable(problem) {
      expect problem.line_number is not none
      continue
    }

    expect steps_in(opened) == steps_written(hand.lines())
  }
}

test "a file opens with every step that's written as a row, or names the topmost that's left out" {
  seed = u64(each(0..500))
  var rng = random.new(seed), example = formula_example(seed)
  var lines = plain_lines(export_of(example).cut_text("\n| Row").0)
  lines.append(HandGrid.untidy(example.steps, edit rng).lines())

  // From the bottom up, so that no block lands in another. Titles and their dashes stay together.
  for at in reverse 0..=lines.size {
    if rng.below(10) == 0 and lines.get(at - 1)?.is_titles != true {
      lines = lines[..at] + random_block(edit rng) + lines[at..]
    }
  }

  // The grid is the first table titled Row, and ends at a blank line.
  first = lines.find_where(line => line.is_titles) else panic("it has no grid")
  size = lines[first..].find_where(line => line.text().is_empty()) else (lines.size - first)
  var left_out = List<Int>()
  for at, line in lines {
    if not line.steps().is_empty() and not first <= at < first + size { left_out.push(at + 1) }
  }

  opened = example_in(file_of(lines)) catch Unreadable(problem) {
    expect not left_out.is_empty() and problem.line_number == left_out[0]
    expect problem.reason.contains("lines {first + 1} to {first + size}")
    return
  }

  expect steps_in(opened) == steps_written(lines)
}

// Settings that were edited by hand.

test "a file opens with the only mode and initial values that it gives, or names the second" {
  seed = u64(each(0..200))
  var rng = random.new(seed), example = random_example(seed)
  var lines = plain_lines(export_of(example))

  // The line is another example's, or else the same again. It goes beside any blank line.
  label = each("- Reads see:", "- Initial values:")
  other = export_of(random_example(seed + u64(rng.below(2))))
  setting = other.lines().first_where(line => line.starts_with(label)) else panic("it has none")
  added = pick(edit rng, [
    setting,
    "<!--\n{setting}\n\n-->",
    "```\n{setting}\n\n```",
    "{label} what?",
    "Try {setting}",
    "> {setting}",
  ])

  gaps = List.filled_by(lines.size, at => at).filter(at => lines[at].text().is_empty())
  gap = gaps[rng.below(gaps.size)]
  lines = lines[..gap] + plain_lines("\n{added}") + lines[gap..]
  given = List
    .filled_by(lines.size, at => at + 1)
    .filter(number => { lines[number - 1].text().starts_with(label) })

  opened = example_in(file_of(lines)) catch Unreadable(problem) {
    expect given.size == 2 and problem.line_number == given[1]
    expect problem.reason.starts_with("Line {given[0]} ")
    return
  }

  expect given.size == 1 and opened == example
}

test "a file opens with all its initial values, however they're wrapped, or is refused at them" {
  var rng = random.new(u64(each(0..300))), example = example_of(lost_update)
  values = Map.of_pairs(List.filled_by(1 + rng.below(5), at => (Item("k{at}"), rng.below(19) - 9)))
  example.set_initial_values(values)

  // Any space may become a line's end, and now and then a comma or another word goes missing.
  var words = notation.values_text(values).replace(",", " ,").split(' ').list()
  is_damaged = rng.below(4) == 0
  if is_damaged { _ = words.remove(rng.below(words.size)) }
  var setting = "- Initial values:"
  for word in words {
    setting.add(pick(edit rng, [" ", " ", " ", "\n", "\n  ", " \r\n\t"]) + word)
  }

  grid = export_of(example).cut_text("\n\n| Row").1 else panic("it has no grid")
  ending = pick(edit rng, ["", "\nx = 5\n", " \t\nx = 5\n", "- Try x = 5\nx = 6\n", "#Grid\n"])
  text = "- Reads see: the latest committed values\n{setting}\n{ending}| Row{grid}"
  opened = example_in(text) catch Unreadable(problem) {
    expect is_damaged and problem.line_number == 2
    return
  }

  expect not is_damaged and opened == example
}
