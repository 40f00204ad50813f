// Works a puzzle from its clues alone, by the simplest means that do the job.
import ./algebra { Algebra }
import ./arithmetic { Step, after, can_follow, ends_at, fill_in, is_complete }
import ./arithmetic { adding_will_do, arithmetic_will_do }
import ./pyramid { Brick, Numbers, Pyramid, Rows, bricks, fits }

// What a puzzle asks of a pupil.
pub type Level = adding | backward | unknown

pub data Solution {
  opening: List<Step>,  // as far as adding and subtracting go
  algebra: Algebra?,    // none if that's all the way
  closing: List<Step>,  // the rest, once x is known
  numbers: Numbers,     // every brick
}

pub fn Solution.level(self) -> Level {
  if @algebra is not none {
    :unknown
  } else if @opening.any(step => step.operation is :subtract) {
    :backward
  } else {
    :adding
  }
}

// The solution gives every brick of this pyramid, and each line of its working is true.
pub spec fn solves(solution: Solution, pyramid: Pyramid) -> Bool {
  fits(pyramid, solution.numbers)
    and (every brick: Brick {
      if brick.is_within(pyramid.rows) { solution.numbers.has(brick) }
    })
    and (every step in solution.opening { arithmetic.is_true_of(step, pyramid) })
    and (if solution.algebra is some(working) { algebra.is_true_of(working, pyramid) })
    and (every step in solution.closing { arithmetic.is_true_of(step, pyramid) })
}

// A pupil who has only the clues can follow the working. Each line uses only what's revealed or
// already worked out, and the lines lead to just the solution's numbers.
pub spec fn is_worked_from(solution: Solution, rows: Rows, clues: Numbers) -> Bool {
  opened = after(solution.opening, SpecMap.of(clues))
  resumed = if solution.algebra is some(working) {
    opened.with_entry(working.unknown, working.x)
  } else {
    opened
  }

  can_follow(solution.opening, rows, SpecMap.of(clues))
    and (if solution.algebra is some(working) { algebra.can_follow(working, rows, opened) })
    and can_follow(solution.closing, rows, resumed)
    and identical(SpecMap.of(solution.numbers), after(solution.closing, resumed))
}

// The key adds and subtracts as far as that goes, before it turns to any unknown.
pub spec fn opens_fully(solution: Solution, rows: Rows, clues: Numbers) -> Bool {
  any reached: Numbers { ends_at(solution.opening, rows, clues, reached) }
}

// What each level's label promises a teacher.
pub spec fn is_honest(level: Level, rows: Rows, clues: Numbers) -> Bool {
  match level {
    :adding => adding_will_do(rows, clues)
    :backward => arithmetic_will_do(rows, clues) and not adding_will_do(rows, clues)
    :unknown => not arithmetic_will_do(rows, clues)
  }
}

// Returns none unless adding, subtracting and at most one unknown find every brick.
pub fn solve(rows: Rows, clues: Numbers) -> Solution? {
  claim if result is some(solution) {
    every pyramid: Pyramid {
      if pyramid.rows == rows and fits(pyramid, clues) { solves(solution, pyramid) }
    }
  }

  claim if result is some(solution) { is_worked_from(solution, rows, clues) }
  claim if result is some(solution) { opens_fully(solution, rows, clues) }
  claim if result is some(solution) { is_honest(solution.level(), rows, clues) }

  // Clues that don't get a pupil stuck are always solved, and with no unknown.
  claim if arithmetic_will_do(rows, clues) { result is some(solution) and solution.algebra is none }

  var known = copy clues
  opening = fill_in(rows, edit known)
  if is_complete(rows, known) {
    prove arithmetic.finishes(opening, rows, clues)  // The key itself shows that it can be done.
    return Solution { opening, algebra: none, closing: [], numbers: known }
  }

  // This is where a pupil gets stuck.
  working = try shortest_algebra(rows, known)
  spec opened = SpecMap.of(known)
  known[working.unknown] = working.x
  prove identical(SpecMap.of(known), opened.with_entry(working.unknown, working.x))
  closing = fill_in(rows, edit known)
  if not is_complete(rows, known) { return none }
  Solution { opening, algebra: working, closing, numbers: known }
}

// Tries each empty brick as the unknown, and keeps the one that takes the fewest lines.
fn shortest_algebra(rows: Rows, known: Numbers) -> Algebra? {
  claim if result is some(working) { algebra.can_follow(working, rows, SpecMap.of(known)) }
  claim if result is some(working) {
    every pyramid: Pyramid {
      if pyramid.rows == rows and fits(pyramid, known) { algebra.is_true_of(working, pyramid) }
    }
  }

  var best: Algebra? = none
  for brick in bricks(rows) {
    if known.has(brick) { continue }
    working = algebra.solve_for(rows, known, brick) else continue
    if best is some(shortest) and shortest.sums.size <= working.sums.size { continue }
    best = working
  }

  best
}
