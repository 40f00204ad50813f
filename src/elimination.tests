import random
import ./model { all_bricks, brick_at, choices, is_basis, number_in }

test "a brick's weights are a row of Pascal's triangle" {
  expect weights(5, brick_at(4, 0)) == [1, 4, 6, 4, 1]
  expect weights(5, brick_at(2, 1)) == [0, 1, 2, 1, 0]
  expect weights(3, brick_at(0, 2)) == [0, 0, 1]
}

test "a brick that follows from earlier ones is skipped" {
  clues = pick_clues(3, [brick_at(0, 0), brick_at(1, 0), brick_at(0, 1), brick_at(2, 0)])
  expect clues.map(clue => clue.brick) == [brick_at(0, 0), brick_at(1, 0), brick_at(2, 0)]
}

test "a set of bricks is kept whole just when its determinant isn't zero" {
  rows: Rows = each(3, 4, 5)
  for shown in choices(all_bricks(rows), rows) {
    expect (pick_clues(rows, shown).size == rows) == is_basis(rows, shown)
  }
}

test "each nudge changes its own clue alone, and is in lowest terms" (rows: Rows, seed: Int) {
  var candidates = all_bricks(rows), rng = random.new(seed)
  rng.shuffle(edit candidates)
  clues = pick_clues(rows, candidates)
  expect clues.size == rows
  for clue in clues {
    for other in clues {
      expect (number_in(other.brick, clue.nudge) != 0) == (other.brick == clue.brick)
    }

    var divisor = 0
    for change in clue.nudge { divisor = divisor.gcd(change) }
    expect divisor == 1
  }
}
