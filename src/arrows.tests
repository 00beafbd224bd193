import ./random_examples { random_example }

test "every link has an arrow, and no two in a lane share a row" (seed: u64) {
  analysis = analysis.analyze(random_example(seed))
  arrows = assign_lanes(analysis)
  expect arrows.size == analysis.links.size
  expect Set.of(arrows.map(arrow => arrow.link)) == Set.of(analysis.links)

  var used = Set<(Size, Row)>()
  for arrow in arrows {
    (from, to) = (arrow.link.from.row, arrow.link.to.row)
    for row in min(from, to)..=max(from, to) {
      expect not used.has((arrow.lane, row))
      used.add((arrow.lane, row))
    }
  }
}

test "an arrow is drawn from its label to its head, whether it points up or down" (seed: u64) {
  analysis = analysis.analyze(random_example(seed))
  arrows = assign_lanes(analysis)
  for arrow in arrows {
    label_at = 1 + arrow.lane * lane_width
    expect drawn_at(arrows, arrow.link.from.row, label_at, 2) == arrow.link.kind.label
    expect drawn_at(arrows, arrow.link.to.row, label_at, 2) == "─◀"
  }
}

// Draws one row of the arrows, and returns `count` of its characters from `left` on.
fn drawn_at(arrows: [Arrow], row: Row, left: Int, count: Int) -> Text {
  var frame = Frame.new((width(arrows), 1))
  draw_row(edit frame, arrows, row, Place { line: 0, text_end: -1, lanes_left: 0 }, 0, Style {})
  frame.text().char_list()[left..left + count].map(char => "{char}").join("")
}
