// The ways to find a fair puzzle for a top and a level. Every sheet starts with random_puzzles. If
// none of those will do, a lesson falls back on tight_puzzle, and a class on first_free_puzzle.
// Printed seeds depend on which is used where, and on the order of their draws: see maker.stet.
part of maker

const max_attempts = 50_000

// Fair puzzles on random pyramids and patterns. With a small top, it may find few or none. Two may
// have the same pyramid, unless they `must_differ`.
fn random_puzzles(
  edit rng: random.Rng,
  rows: Rows,
  top: Top,
  level: Level,
  wanted: Int,
  must_differ: Bool = false,
) -> List<Puzzle> {
  require top >= smallest_top(rows)
  claim every puzzle in result { is_made_for(puzzle, rows, top, level) }

  ones = List.filled(rows, 1)
  var found = List<Puzzle>(), ruled_out = Set<List<Int>>()
  for _ in 0..max_attempts {
    if found.size >= wanted { break }
    pyramid = random_pyramid(edit rng, rows, ones, top)
    if ruled_out.has(pyramid.bottom()) { continue }
    puzzle = Puzzle.at_level(level, pyramid, random_clues(edit rng, rows, level)) else continue
    found.push(puzzle)
    if must_differ { ruled_out.add(pyramid.bottom()) }
  }

  found
}

// A random puzzle from the tight family.
fn tight_puzzle(edit rng: random.Rng, rows: Rows, top: Top, level: Level) -> Puzzle {
  require top >= smallest_top(rows)
  claim is_made_for(result, rows, top, level)

  family = Family.tight(rows, level)
  pyramid = random_pyramid(edit rng, rows, family.least_bottom, top)
  family.puzzle_on(pyramid) else panic("the tight pattern is fair, and at this level")
}

// A class can use most of the pyramids that a top has, so this tries the tight pattern on them in
// order, and leaves nothing to luck. Varying the first two numbers and the last is enough: with a
// roomy top, that gives each level `max_sheets` of them, so the others can't have taken them all.
fn first_free_puzzle(rows: Rows, top: Top, level: Level, taken: [Pyramid]) -> Puzzle {
  require top >= roomy_top(rows) and taken.size < max_sheets
  claim is_made_for(result, rows, top, level) and not taken.has(result.pyramid)

  family = Family.tight(rows, level)
  counts = weights(rows, top_brick(rows))
  for second in 1..top {
    for first in 1..top {
      var bottom = copy family.least_bottom
      bottom[0] = first
      bottom[1] = second
      bottom[rows - 1] += top - weighted_sum(counts, bottom)
      pyramid = Pyramid.on(bottom) else break
      if taken.has(pyramid) { continue }
      if pyramid.top() != top { panic("the weights give the top") }
      if family.puzzle_on(pyramid) is some(puzzle) { return puzzle }
    }
  }

  panic("a roomy top has a pyramid for every sheet")
}

// Starts from the least bottom row, and shares out the rest of the top in random proportions.
fn random_pyramid(edit rng: random.Rng, rows: Rows, least: [Int], top: Top) -> Pyramid {
  require least.size == rows
  claim result.rows == rows and result.top() == top

  counts = weights(rows, top_brick(rows))
  shares = List.filled_by(rows, _ => rng.between(1, 1000))
  spare = top - weighted_sum(counts, least)
  if spare < 0 { panic("the top leaves room for the least row") }
  total_shares = weighted_sum(counts, shares)
  var bottom = List.filled_by(rows, at => least[at] + spare * shares[at] / total_shares)

  // Rounding down leaves a little over. The corners count once each, so it can always be placed.
  var left_over = top - weighted_sum(counts, bottom)
  while left_over > 0 {
    at = rng.below(rows)
    if counts[at] > left_over { continue }
    bottom[at] += 1
    left_over -= counts[at]
  }

  pyramid = Pyramid.on(bottom) else panic("the row only grew")
  if pyramid.top() != top { panic("the weights give the top") }
  pyramid
}
