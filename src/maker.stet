// Chooses different puzzles that share a top number. It only proposes pyramids and clues:
// Puzzle.new decides whether they're fair, and the solver decides their level.
//
// A printed seed depends on the order of the random draws. One generator serves this file and its
// parts, so adding, dropping or moving a draw changes every puzzle after it, and so does reordering
// a list that's shuffled or searched. printed_seeds.tests pins some runs, to catch that.
part searches, stock

import random
import ./class_list { max_pupils }
import ./elimination { weighted_sum, weights }
import ./patterns { Family, Pattern, random_clues }
import ./puzzle { Puzzle }
import ./pyramid { Pyramid, Rows, bricks, top_brick }
import ./solver { Level }

// A longer number wouldn't be legible on a brick of the tallest pyramid.
pub const max_top = 1_000_000

// The search picks the best of this many fair puzzles, unless it runs out of attempts first.
pub const shortlist_size = 20

// A full class, and a spare at each level.
pub const max_sheets = max_pupils + Level.all.size

pub type Top = Int where 1 <= it <= max_top

pub spec fn is_made_for(puzzle: Puzzle, rows: Rows, top: Top, level: Level) -> Bool {
  puzzle.pyramid.rows == rows and puzzle.pyramid.top() == top and puzzle.solution.level() == level
}

// There's a puzzle for each sheet, with this top and that sheet's level. Each has a pyramid that no
// other has, and that isn't among those already `given` out.
pub spec fn is_question_for(
  puzzles: [Puzzle],
  rows: Rows,
  top: Top,
  levels: [Level],
  given: [Pyramid],
) -> Bool {
  puzzles.size == levels.size and every sheet, puzzle in puzzles {
    is_made_for(puzzle, rows, top, levels[sheet])
      and not given.has(puzzle.pyramid)
      and every other in 0..sheet { puzzles[other].pyramid != puzzle.pyramid }
  }
}

pub type TopTooSmall { pub top: Top, pub rows: Rows }

// No smaller top has a fair puzzle that shows it and needs an unknown. slow/smallest_tops.stet
// checks that, by trying every pattern of clues.
pub table smallest_top(rows: Rows) -> Top {
  3 => 6
  4 => 11
  5 => 24
  6 => 42
  7 => 89
  8 => 163
}

// From here up, fair puzzles are common and varied.
pub fn roomy_top(rows: Rows) -> Top {
  // This is the README's table.
  claim result == [16, 32, 64, 128, 256, 512][rows - 3]

  1 << (rows + 1)
}

// It remembers what it has made, so as not to repeat itself.
pub type Maker {
  pub readonly rows: Rows,
  rng: random.Rng,
  used_bottoms: Set<List<Int>> = Set(),
  used_patterns: Set<Pattern> = Set(),
}

pub fn Maker.new(rows: Rows, seed: Int) -> Maker { Maker { rows, rng: random.new(seed) } }

// Different tops, in rising order, for a teacher who didn't name any.
pub fn Maker.any_tops(edit self, count: Size) -> List<Top> {
  claim result.size == min(count, 2 * roomy_top(@rows))
  claim every at in 1..result.size { result[at - 1] < result[at] }
  claim every top in result { roomy_top(@rows) <= top <= 3 * roomy_top(@rows) }

  lowest = roomy_top(@rows)
  choices: List<Top> = List.filled_by(2 * lowest, at => lowest + at)
  @rng.sample(choices, count).sorted()
}

// One question for a lesson: a puzzle at each level, in the order of `Level.all`.
pub fn Maker.for_lesson(edit self, top: Top) -> List<Puzzle> {
  claim if succeeds { is_question_for(result, @rows, top, Level.all, []) }
  claim @rows == old @rows

  // A top is refused only if it has no fair puzzles, and never by bad luck.
  claim fails == (top < smallest_top(@rows))

  if top < smallest_top(@rows) { fail TopTooSmall { top, rows: @rows } }

  // The scarcest kind goes first, while it has every bottom row to choose from.
  unknown = @lesson_puzzle(top, :unknown, [])
  backward = @lesson_puzzle(top, :backward, [unknown.pyramid])
  adding = @lesson_puzzle(top, :adding, [unknown.pyramid, backward.pyramid])
  [adding, backward, unknown]
}

// One question for a class: a puzzle for each sheet, at that sheet's level. `given` are the
// pyramids that others in the class already have for it.
pub fn Maker.for_class(edit self, top: Top, levels: [Level], given: [Pyramid]) -> List<Puzzle> {
  require top >= roomy_top(@rows) and given.size + levels.size <= max_sheets
  claim is_question_for(result, @rows, top, levels, given) and @rows == old @rows

  var puzzles = List<Puzzle>()
  for level in levels {
    taken = given + puzzles.map(puzzle => puzzle.pyramid)
    var shortlist = random_puzzles(edit @rng, @rows, top, level, shortlist_size)
    shortlist.retain(puzzle => not taken.has(puzzle.pyramid))
    if shortlist.is_empty() { shortlist.push(first_free_puzzle(@rows, top, level, taken)) }
    puzzles.push(@pick_best(shortlist))
  }

  puzzles
}

// `neighbors` are the pyramids that the other levels have for this question.
fn Maker.lesson_puzzle(edit self, top: Top, level: Level, neighbors: [Pyramid]) -> Puzzle {
  require top >= smallest_top(@rows)
  claim is_made_for(result, @rows, top, level) and not neighbors.has(result.pyramid)
  claim @rows == old @rows

  var shortlist = random_puzzles(edit @rng, @rows, top, level, shortlist_size)
  loop {
    invariant every puzzle in shortlist { is_made_for(puzzle, @rows, top, level) }

    shortlist.retain(puzzle => not neighbors.has(puzzle.pyramid))
    if not shortlist.is_empty() { break }

    // Even on the smallest top, some of these differ from the neighbors, so the loop ends.
    shortlist = List.filled_by(shortlist_size, _ => tight_puzzle(edit @rng, @rows, top, level))
  }

  @pick_best(shortlist)
}

pub fn Maker.pick_best(edit self, shortlist: [Puzzle]) -> Puzzle {
  claim any puzzle in shortlist { identical(puzzle, result) }
  claim @rows == old @rows

  best = shortlist.min_by(puzzle => @dullness(puzzle)) else panic("it isn't empty")
  @used_bottoms.add(best.pyramid.bottom())
  @used_patterns.add(pattern_of(best))
  best
}

// Ranks fair puzzles, with the worst fault first.
fn Maker.dullness(self, puzzle: Puzzle) -> (Bool, Bool, Bool, Int) {
  numbers = puzzle.solution.numbers.values()
  steps = puzzle.solution.opening
  is_mostly_adding = puzzle.solution.level() is :backward
    and 2 * steps.count(step => step.operation is :add) > steps.size
  (
    @used_bottoms.has(puzzle.pyramid.bottom()),
    is_mostly_adding,
    @used_patterns.has(pattern_of(puzzle)),
    numbers.size - Set.of(numbers).size,
  )
}

// The bricks are in a fixed order, so that equal patterns compare as equal.
fn pattern_of(puzzle: Puzzle) -> Pattern {
  bricks(puzzle.pyramid.rows).filter(brick => puzzle.clues.has(brick))
}
