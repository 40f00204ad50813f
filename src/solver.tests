import ./model { all_bricks, brick_at, choices, is_basis, level_for, numbers_in }

test "every set of clues for up to five rows is solved and labeled as the model says" {
  rows: Rows = each(3, 4, 5)
  bottom = [3, 8, 1, 20, 6][..rows]
  for shown in choices(all_bricks(rows), rows) {
    if solve(rows, numbers_in(shown, bottom)) is some(solution) {
      expect is_basis(rows, shown)
      expect solution.numbers == numbers_in(all_bricks(rows), bottom)
      expect solution.level().name == level_for(rows, shown)
    } else {
      expect level_for(rows, shown) == "unknown"
    }
  }
}

test "too few clues have no solution" {
  for shown in choices(all_bricks(4), each(0..4)) {
    expect solve(4, numbers_in(shown, [3, 8, 1, 20])) is none
  }
}

test "the unknown is the brick with the shortest working" {
  // Calling the third brick of the bottom row x would work too, but takes one more line.
  shown = [brick_at(0, 0), brick_at(0, 1), brick_at(1, 2), brick_at(3, 0)]
  solution = solve(4, numbers_in(shown, [3, 8, 1, 20])) else panic("one unknown is enough")
  expect solution.opening.map(step => step.brick) == [brick_at(1, 0)]
  expect solution.algebra?.unknown == brick_at(1, 1)
}
