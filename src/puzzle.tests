import ./elimination { pick_clues }
import ./model { all_bricks, all_rows, brick_at, choices, is_basis, needs_every_clue, numbers_in }

fn reveal_in(bottom: [Int], shown: [Brick]) -> Puzzle? {
  pyramid = Pyramid.on(bottom) else panic("the row is positive")
  Puzzle.new(pyramid, pick_clues(pyramid.rows, shown))
}

test "a puzzle shows the picked bricks' numbers" {
  shown = [brick_at(2, 0), brick_at(0, 0), brick_at(0, 2)]
  puzzle = reveal_in([3, 5, 4], shown) else panic("it's fair")
  expect puzzle.clues == Map.of_pairs([(shown[0], 17), (shown[1], 3), (shown[2], 4)])
  expect puzzle.solution.level() == :unknown
}

test "a clue that's forced because bricks are positive is refused" {
  // A 2 can only rest on two 1s, so the 1 beneath it tells a pupil nothing.
  shown = [brick_at(1, 0), brick_at(0, 0), brick_at(0, 2)]
  expect reveal_in([1, 1, 9], shown) is none
  expect reveal_in([1, 2, 9], shown) is not none
}

test "too few clues are refused" {
  expect reveal_in([3, 5, 4], [brick_at(2, 0), brick_at(0, 0)]) is none
}

test "a spare clue is refused, whatever nudge comes with it" (nudge: [i8; 3]) {
  pyramid = Pyramid.on([3, 5, 4]) else panic("the row is positive")
  spare = Clue { brick: brick_at(2, 0), nudge: nudge.map(change => Int(change)) }
  expect Puzzle.new(pyramid, pick_clues(3, all_bricks(3)) + [spare]) is none
}

test "small puzzles are accepted just when a search of all pyramids needs every clue" {
  // No nudge on three rows moves a brick by more than 2, so the search covers every rival.
  rivals = all_rows(3, 8)
  for shown in choices(all_bricks(3), 3).filter(bricks => is_basis(3, bricks)) {
    for bottom in all_rows(3, 4) {
      expect (reveal_in(bottom, shown) is not none)
        == needs_every_clue(numbers_in(shown, bottom), rivals)
    }
  }
}
