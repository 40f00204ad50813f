// Which bricks a puzzle may reveal. Adding can't find a brick of the bottom row, so that level
// reveals the whole row. The others reveal the top, and bricks below it.
//
// Printed seeds depend on the order of the bricks and patterns here: see maker.stet.
part tight

import random
import ./elimination { Clue, pick_clues }
import ./puzzle { Puzzle }
import ./pyramid { Brick, Pyramid, Rows, bricks, top_brick }
import ./solver { Level }

// The bricks that are revealed.
pub type Pattern = List<Brick>

fn bottom_row(rows: Rows) -> List<Brick> { List.filled_by(rows, place => Brick { row: 0, place }) }

fn below_top(rows: Rows) -> List<Brick> { bricks(rows).filter(brick => brick != top_brick(rows)) }

pub fn random_clues(edit rng: random.Rng, rows: Rows, level: Level) -> List<Clue> {
  if level is :adding { return pick_clues(rows, bottom_row(rows)) }
  var lower = below_top(rows)
  rng.shuffle(edit lower)
  pick_clues(rows, [top_brick(rows)] + lower)
}

fn all_patterns(rows: Rows, level: Level) -> List<Pattern> {
  if level is :adding { return [bottom_row(rows)] }
  var patterns: List<Pattern> = [[top_brick(rows)]]
  for brick in below_top(rows) {
    patterns += patterns.filter(pattern => pattern.size < rows).map(pattern => pattern + [brick])
  }

  patterns.filter(pattern => pattern.size == rows)
}

// Where to look for puzzles at one level: some patterns, on the pyramids that stand on
// `least_bottom` or on larger numbers.
pub type Family {
  pub readonly rows: Rows,
  pub readonly level: Level,
  pub readonly least_bottom: List<Int>,
  clue_sets: List<List<Clue>>,  // for each pattern
}

// One pattern, which is fair on every pyramid of the family.
pub fn Family.tight(rows: Rows, level: Level) -> Family {
  (pattern, least_bottom) = tight_pattern(rows, level)
  Family { rows, level, least_bottom, clue_sets: [pick_clues(rows, pattern)] }
}

// Every pattern, on every pyramid.
pub fn Family.whole(rows: Rows, level: Level) -> Family {
  clue_sets = all_patterns(rows, level).map(pattern => pick_clues(rows, pattern))
  Family { rows, level, least_bottom: List.filled(rows, 1), clue_sets }
}

pub fn Family.shuffle_patterns(edit self, edit rng: random.Rng) { rng.shuffle(edit @clue_sets) }

// Uses the first pattern that gives a fair puzzle at the family's level, if any does.
pub fn Family.puzzle_on(self, pyramid: Pyramid) -> Puzzle? {
  claim if result is some(puzzle) {
    puzzle.pyramid == pyramid and puzzle.solution.level() == @level
  }

  for clues in @clue_sets {
    if Puzzle.at_level(@level, pyramid, clues) is some(puzzle) { return puzzle }
  }

  none
}
