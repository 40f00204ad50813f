import ./elimination { pick_clues }
import ./model { all_bricks, choices }
import ./pyramid { max_rows, min_rows }

test "the tight patterns are fair and earn their labels, with any top that's accepted" (
  rows: Rows,
  level: Level,
  top: Top,
  seed: Int,
) {
  var rng = random.new(seed)
  for accepted in [smallest_top(rows), max(top, smallest_top(rows))] {
    check_puzzle(tight_puzzle(edit rng, rows, accepted, level), rows, accepted, level)
  }
}

test "the unknown puzzle never takes the only pyramid of a tight backward puzzle" {
  // The search would go on forever if it did. Five and seven rows have more than one pyramid, and
  // eight have too many patterns to try here.
  rows: Rows = each(3, 4, 6)
  pyramid = Pyramid.on(Family.tight(rows, :backward).least_bottom) else panic("it's positive")
  expect pyramid.top() == smallest_top(rows)
  for lower in choices(all_bricks(rows).filter(brick => brick != top_brick(rows)), rows - 1) {
    puzzle = Puzzle.new(pyramid, pick_clues(rows, [top_brick(rows)] + lower)) else continue
    expect puzzle.solution.level() == :backward
  }
}

// A higher top has at least as many, since raising the last number keeps a puzzle fair.
test "with no luck at all, each level has 43 pyramids at the roomy top of every height" {
  rows: Rows = each(min_rows..=max_rows)
  top: Top = each(roomy_top(rows), roomy_top(rows) + 1, max_top)
  level = each(Level.all)
  var taken = List<Pyramid>()
  for _ in 0..43 {
    puzzle = first_free_puzzle(rows, top, level, taken)
    if taken.size is 0 | 39 | 42 { check_puzzle(puzzle, rows, top, level) }
    taken.push(puzzle.pyramid)
  }

  expect Set.of(taken.map(pyramid => copy pyramid.bottom())).size == 43
}
