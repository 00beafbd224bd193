import ./samples { steps_of }

test "each step is traced back to the row that it had" {
  before = steps_of("1 read a; 1 read b; 1 read c; 1 read d")
  (row, other) = (each(0..4), each(0..4))
  added = Step { transaction: 0, action: :read("added") }
  change: StepEdit =
    each(:insert(row, added), :replace(row, added.action), :delete(row), :move(row, other, 1))

  for at, step in change.applied_to(before) {
    expect change.row_before(at) == (before.find_where(had => had.action == step.action) else row)
  }
}
