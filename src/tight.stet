// Patterns of clues that are fair with the smallest tops, where a random search seldom finds any.
part of patterns

// Returns the pattern, and a bottom row on which it's fair. Raising any of those numbers keeps it
// fair, since that only leaves more room for other pyramids.
fn tight_pattern(rows: Rows, level: Level) -> (Pattern, List<Int>) {
  match level {
    :adding => (bottom_row(rows), List.filled(rows, 1))
    :backward => {
      least_bottom = List.filled(rows - 1, 1) + [backward_corner(rows)]
      ([top_brick(rows)] + bottom_row(rows)[..rows - 1], least_bottom)
    }
    :unknown => {
      (places, least_bottom) = unknown_pattern(rows)
      ([top_brick(rows)] + places.map(((row, place)) => Brick { row, place }), least_bottom)
    }
  }
}

// The hidden corner has to stay positive when any other brick of its row grows by one. So it's one
// more than the most times that a brick counts toward the top.
table backward_corner(rows: Rows) -> Int {
  3 => 3
  4 => 4
  5 => 7
  6 => 11
  7 => 21
  8 => 36
}

// The row and place of each clue below the top, and the least bottom row. No pattern that needs
// an unknown has a lower top.
table unknown_pattern(rows: Rows) -> (List<(Size, Size)>, List<Int>) {
  3 => ([(0, 0), (0, 2)], [1, 2, 1])
  4 => ([(0, 0), (0, 1), (0, 3)], [1, 1, 2, 1])
  5 => ([(0, 0), (0, 1), (0, 3), (2, 1)], [1, 1, 2, 1, 3])
  6 => ([(0, 0), (0, 1), (0, 2), (0, 3), (0, 5)], [1, 1, 1, 1, 3, 1])
  7 => ([(0, 1), (0, 2), (0, 3), (0, 4), (1, 0), (1, 5)], [2, 1, 1, 1, 1, 5, 1])
  8 => ([(0, 0), (0, 1), (0, 2), (0, 3), (0, 4), (0, 5), (0, 7)], [1, 1, 1, 1, 1, 1, 6, 1])
}
