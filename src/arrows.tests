import ./model

test "every link has an arrow, and no two in a lane share a row" (seed: u64) {
  analysis = analysis.analyze(model.random_example(seed))
  arrows = lay_out(analysis)
  expect arrows.size == analysis.links.size
  expect Set.of(arrows.map(arrow => arrow.link)) == Set.of(analysis.links)

  var used = Set<(Size, Row)>()
  for arrow in arrows {
    (from, to) = (arrow.link.from.row, arrow.link.to.row)
    for row in min(from, to)..=max(from, to) {
      expect not used.has((arrow.lane, row))
      used.add((arrow.lane, row))
    }
  }
}
