// A pyramid with gaps. Only a fair one can be built.
import ./algebra
import ./arithmetic { Step, ends_at, stays_inside, stays_right }
import ./elimination { Clue }
import ./pyramid { Brick, Numbers, Pyramid, fits }
import ./solver { Level, Solution, is_honest, is_worked_from, opens_fully, solve, solves }

// The rival agrees with every clue but this one, so this one can't follow from the others.
pub spec fn differs_only_at(rival: Pyramid, clues: Numbers, brick: Brick) -> Bool {
  every shown, number in clues {
    shown.is_within(rival.rows) and (rival.at(shown) == number) == (shown != brick)
  }
}

pub spec fn is_needed(rows: Int, clues: Numbers, brick: Brick) -> Bool {
  any rival: Pyramid { rival.rows == rows and differs_only_at(rival, clues, brick) }
}

pub type Puzzle {
  pub readonly pyramid: Pyramid,
  pub readonly clues: Numbers,
  pub readonly solution: Solution,
}
  claim fits(@pyramid, @clues)
  // The revealed bricks determine every other brick.
  claim every other: Pyramid {
    if other.rows == @pyramid.rows and fits(other, @clues) {
      every brick: Brick {
        if brick.is_within(other.rows) { other.at(brick) == @pyramid.at(brick) }
      }
    }
  }
  // No revealed brick follows from the others.
  claim every brick, _ in @clues { is_needed(@pyramid.rows, @clues, brick) }
  // The key is right.
  claim solves(@solution, @pyramid)
  // Each line of the key uses only what's revealed or already worked out.
  claim is_worked_from(@solution, @pyramid.rows, @clues)
  claim opens_fully(@solution, @pyramid.rows, @clues)
  // Its level is the easiest that finishes it, so it needs an unknown only when adding and
  // subtracting get stuck.
  claim is_honest(@solution.level(), @pyramid.rows, @clues)

// All that a pupil is given: the clues and, if they'll get stuck, the brick that the key calls x.
pub data Question { clues: Numbers, unknown: Brick? }

pub fn Puzzle.question(self) -> Question {
  Question { clues: @clues, unknown: @solution.algebra?.unknown }
}

// A pupil who adds and subtracts until stuck, in whatever order, finds the marked brick still
// empty, and has every number that's needed to add up from it to the key's equation.
pub proof fn advice_leads_to_the_key(puzzle: Puzzle, steps: [Step], reached: Numbers) {
  require ends_at(steps, puzzle.pyramid.rows, puzzle.question().clues, reached)
  claim if puzzle.solution.algebra is some(working) {
    puzzle.question().unknown == working.unknown
      and algebra.can_follow(working, puzzle.pyramid.rows, SpecMap.of(reached))
  }

  Puzzle { pyramid, clues, solution } = puzzle
  rows = pyramid.rows
  key = solution.algebra else return
  prove every opened: Numbers {
    if ends_at(solution.opening, rows, clues, opened) {
      algebra.can_follow(key, rows, SpecMap.of(reached))
    }
  } by {
    // Neither the pupil nor the key gets beyond where the other stops.
    stays_right(steps, pyramid, clues)
    stays_right(solution.opening, pyramid, clues)
    stays_inside(steps, rows, clues, opened)
    stays_inside(solution.opening, rows, clues, reached)
    algebra.adds_alike(key.sums, rows, SpecMap.of(opened), SpecMap.of(reached), key.unknown)
  }
}

// Reveals the picked bricks. Returns none if they don't lead to a solution, or if one of them
// follows from the others.
pub fn Puzzle.new(pyramid: Pyramid, picked: [Clue]) -> Puzzle? {
  require every clue in picked { clue.brick.is_within(pyramid.rows) }
  claim if result is some(puzzle) { puzzle.pyramid == pyramid }

  var clues = Numbers()
  for clue in picked {
    invariant every brick, _ in clues { picked.any(each_clue => each_clue.brick == brick) }

    clues[clue.brick] = pyramid.at(clue.brick)
  }

  for clue in picked {
    if not has_rival(pyramid, clues, clue) { return none }
  }

  solution = try solve(pyramid.rows, clues)
  Puzzle { pyramid, clues, solution }
}

// Like `Puzzle.new`, but also returns none if the clues call for another level.
pub fn Puzzle.at_level(level: Level, pyramid: Pyramid, picked: [Clue]) -> Puzzle? {
  puzzle = try Puzzle.new(pyramid, picked)
  if puzzle.solution.level() == level { puzzle } else { none }
}

// Elimination shows that no clue is a combination of the others. But the others may still force
// it, by leaving no room for another positive whole number. So this looks for a second pyramid, one
// nudge away in either direction. If neither is positive, none that's further away is.
fn has_rival(pyramid: Pyramid, clues: Numbers, clue: Clue) -> Bool {
  claim if result { is_needed(pyramid.rows, clues, clue.brick) }

  for direction in [1, -1] {
    bottom = List.filled_by(pyramid.rows, at => pyramid.bottom()[at] + direction * clue.nudge[at])
    rival = Pyramid.on(bottom) else continue
    if clues.all(
      (shown, number) => shown.is_within(rival.rows)
        and (rival.at(shown) == number) == (shown != clue.brick)
    ) {
      return true
    }
  }

  false
}
