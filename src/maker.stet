// Searches for different puzzles that share a top number. It only proposes pyramids and clues:
// Puzzle.new decides whether they're fair, and the solver decides their label.
part stock

import random
import ./class_list { max_pupils }
import ./elimination { Clue, pick_clues, weighted_sum, weights }
import ./puzzle { Puzzle }
import ./pyramid { Brick, Pyramid, Rows, bricks, top_brick }
import ./solver { Level }
import ./tight

// A longer number wouldn't be legible on a brick of the tallest pyramid.
pub const max_top = 1_000_000

// The search picks the best of this many fair puzzles, unless it runs out of attempts first.
pub const shortlist_size = 20
const max_attempts = 50_000

// A full class, and a spare at each level.
pub const max_sheets = max_pupils + Level.all.size

pub type Top = Int where 1 <= it <= max_top

pub spec fn is_made_for(puzzle: Puzzle, rows: Rows, top: Top, level: Level) -> Bool {
  puzzle.pyramid.rows == rows and puzzle.pyramid.top() == top and puzzle.solution.level() == level
}

// There's a puzzle for each sheet, with this top and that sheet's level. Each has a pyramid that no
// other has, and that isn't among those already `given` out.
pub spec fn is_question_for(
  puzzles: [Puzzle],
  rows: Rows,
  top: Top,
  levels: [Level],
  given: [Pyramid],
) -> Bool {
  puzzles.size == levels.size and every sheet, puzzle in puzzles {
    is_made_for(puzzle, rows, top, levels[sheet])
      and not given.has(puzzle.pyramid)
      and every other in 0..sheet { puzzles[other].pyramid != puzzle.pyramid }
  }
}

pub type TopTooSmall { pub top: Top, pub rows: Rows }

// No smaller top has a fair puzzle that shows it and needs an unknown. slow/smallest_tops.stet
// checks that, by trying every pattern of clues.
pub table smallest_top(rows: Rows) -> Top {
  3 => 6
  4 => 11
  5 => 24
  6 => 42
  7 => 89
  8 => 163
}

// From here up, fair puzzles are common and varied.
pub fn roomy_top(rows: Rows) -> Top {
  // This is the README's table.
  claim result == [16, 32, 64, 128, 256, 512][rows - 3]

  1 << (rows + 1)
}

// It remembers what it has made, so as not to repeat itself.
pub type Maker {
  pub readonly rows: Rows,
  rng: random.Rng,
  used_bottoms: Set<List<Int>> = Set(),
  used_layouts: Set<List<Bool>> = Set(),
}

pub fn Maker.new(rows: Rows, seed: Int) -> Maker { Maker { rows, rng: random.new(seed) } }

// Different tops, in rising order, for a teacher who didn't name any.
pub fn Maker.any_tops(edit self, count: Size) -> List<Top> {
  claim result.size == min(count, 2 * roomy_top(@rows))
  claim every at in 1..result.size { result[at - 1] < result[at] }
  claim every top in result { roomy_top(@rows) <= top <= 3 * roomy_top(@rows) }

  lowest = roomy_top(@rows)
  choices: List<Top> = List.filled_by(2 * lowest, at => lowest + at)
  @rng.sample(choices, count).sorted()
}

// One question for a lesson: a puzzle at each level, in the order of `Level.all`.
pub fn Maker.for_lesson(edit self, top: Top) -> List<Puzzle> {
  claim if succeeds { is_question_for(result, @rows, top, Level.all, []) }
  claim @rows == old @rows

  // A top is refused only if it has no fair puzzles, and never by bad luck.
  claim fails == (top < smallest_top(@rows))

  if top < smallest_top(@rows) { fail TopTooSmall { top, rows: @rows } }

  // The scarcest kind goes first, while it has every bottom row to choose from.
  unknown = @search(top, :unknown, [])
  backward = @search(top, :backward, [unknown.pyramid])
  adding = @search(top, :adding, [unknown.pyramid, backward.pyramid])
  [adding, backward, unknown]
}

// One question for a class: a puzzle for each sheet, at that sheet's level. `given` are the
// pyramids that others in the class already have for it.
pub fn Maker.for_class(edit self, top: Top, levels: [Level], given: [Pyramid]) -> List<Puzzle> {
  require top >= roomy_top(@rows) and given.size + levels.size <= max_sheets
  claim is_question_for(result, @rows, top, levels, given) and @rows == old @rows

  var puzzles = List<Puzzle>()
  for level in levels {
    taken = given + puzzles.map(puzzle => puzzle.pyramid)
    var shortlist = random_puzzles(edit @rng, @rows, top, level)
    shortlist.retain(puzzle => not taken.has(puzzle.pyramid))
    if shortlist.is_empty() { shortlist.push(first_free_puzzle(@rows, top, level, taken)) }
    puzzles.push(@pick_best(shortlist))
  }

  puzzles
}

// `neighbors` are the pyramids that the other levels have for this question.
fn Maker.search(edit self, top: Top, level: Level, neighbors: [Pyramid]) -> Puzzle {
  require top >= smallest_top(@rows)
  claim is_made_for(result, @rows, top, level) and not neighbors.has(result.pyramid)
  claim @rows == old @rows

  var shortlist = random_puzzles(edit @rng, @rows, top, level)
  loop {
    invariant every puzzle in shortlist { is_made_for(puzzle, @rows, top, level) }

    shortlist.retain(puzzle => not neighbors.has(puzzle.pyramid))
    if not shortlist.is_empty() { break }

    // Even on the smallest top, some of these differ from the neighbors, so the loop ends.
    shortlist = List.filled_by(shortlist_size, _ => tight_puzzle(edit @rng, @rows, top, level))
  }

  @pick_best(shortlist)
}

pub fn Maker.pick_best(edit self, shortlist: [Puzzle]) -> Puzzle {
  claim any puzzle in shortlist { identical(puzzle, result) }
  claim @rows == old @rows

  best = shortlist.min_by(puzzle => @dullness(puzzle)) else panic("it isn't empty")
  @used_bottoms.add(best.pyramid.bottom())
  @used_layouts.add(layout(best))
  best
}

// Fair puzzles on random patterns of clues. With a small top, it may find few or none.
fn random_puzzles(edit rng: random.Rng, rows: Rows, top: Top, level: Level) -> List<Puzzle> {
  require top >= smallest_top(rows)
  claim every puzzle in result { is_made_for(puzzle, rows, top, level) }

  ones = List.filled(rows, 1)
  var found = List<Puzzle>()
  for _ in 0..max_attempts {
    pyramid = random_pyramid(edit rng, rows, ones, top)
    clues = pick_clues(rows, candidates(edit rng, rows, level))
    if fair_puzzle(pyramid, clues, level) is some(puzzle) { found.push(puzzle) }
    if found.size == shortlist_size { break }
  }

  found
}

// Returns none unless the clues are fair, and call for this level.
fn fair_puzzle(pyramid: Pyramid, clues: [Clue], level: Level) -> Puzzle? {
  puzzle = try Puzzle.new(pyramid, clues)
  if puzzle.solution.level() == level { puzzle } else { none }
}

// A puzzle on a pattern that's known to be fair, for when the random ones won't do.
fn tight_puzzle(edit rng: random.Rng, rows: Rows, top: Top, level: Level) -> Puzzle {
  require top >= smallest_top(rows)
  claim is_made_for(result, rows, top, level)

  pattern = tight.pattern(rows, level)
  pyramid = random_pyramid(edit rng, rows, pattern.least_bottom, top)
  puzzle = Puzzle.new(pyramid, pick_clues(rows, pattern.shown)) else panic("the pattern is fair")
  if puzzle.solution.level() != level { panic("the pattern calls for this level") }
  puzzle
}

// A class can use most of the pyramids that a top has, so this goes through them in order, and
// leaves nothing to luck. Varying the first two numbers and the last is enough: with a roomy top,
// that gives each level `max_sheets` of them, so the others can't have taken them all.
fn first_free_puzzle(rows: Rows, top: Top, level: Level, taken: [Pyramid]) -> Puzzle {
  require top >= roomy_top(rows) and taken.size < max_sheets
  claim is_made_for(result, rows, top, level) and not taken.has(result.pyramid)

  pattern = tight.pattern(rows, level)
  clues = pick_clues(rows, pattern.shown)
  counts = weights(rows, top_brick(rows))
  for second in 1..top {
    for first in 1..top {
      var bottom = copy pattern.least_bottom
      bottom[0] = first
      bottom[1] = second
      bottom[rows - 1] += top - weighted_sum(counts, bottom)
      pyramid = Pyramid.on(bottom) else break
      if taken.has(pyramid) { continue }
      puzzle = Puzzle.new(pyramid, clues) else continue
      if pyramid.top() != top { panic("the weights give the top") }
      if puzzle.solution.level() != level { panic("the pattern calls for this level") }
      return puzzle
    }
  }

  panic("a roomy top has a pyramid for every sheet")
}

// Ranks fair puzzles, with the worst fault first.
fn Maker.dullness(self, puzzle: Puzzle) -> (Bool, Bool, Bool, Int) {
  numbers = puzzle.solution.numbers.values()
  steps = puzzle.solution.opening
  is_mostly_adding = puzzle.solution.level() is :backward
    and 2 * steps.count(step => step.operation is :add) > steps.size
  (
    @used_bottoms.has(puzzle.pyramid.bottom()),
    is_mostly_adding,
    @used_layouts.has(layout(puzzle)),
    numbers.size - Set.of(numbers).size,
  )
}

// Which bricks are revealed.
fn layout(puzzle: Puzzle) -> List<Bool> {
  bricks(puzzle.pyramid.rows).map(brick => puzzle.clues.has(brick))
}

// The bricks to offer as clues, in order. Adding can't find a brick of the bottom row, so that
// level has no choice. The others start from the top.
fn candidates(edit rng: random.Rng, rows: Rows, level: Level) -> List<Brick> {
  if level is :adding { return bricks(rows).filter(brick => brick.row == 0) }
  var lower = bricks(rows).filter(brick => brick != top_brick(rows))
  rng.shuffle(edit lower)
  [top_brick(rows)] + lower
}

// Starts from the least bottom row, and shares out the rest of the top in random proportions.
fn random_pyramid(edit rng: random.Rng, rows: Rows, least: [Int], top: Top) -> Pyramid {
  require least.size == rows
  claim result.rows == rows and result.top() == top

  counts = weights(rows, top_brick(rows))
  shares = List.filled_by(rows, _ => rng.between(1, 1000))
  spare = top - weighted_sum(counts, least)
  if spare < 0 { panic("the top leaves room for the least row") }
  total_shares = weighted_sum(counts, shares)
  var bottom = List.filled_by(rows, at => least[at] + spare * shares[at] / total_shares)

  // Rounding down leaves a little over. The corners count once each, so it can always be placed.
  var left_over = top - weighted_sum(counts, bottom)
  while left_over > 0 {
    at = rng.below(rows)
    if counts[at] > left_over { continue }
    bottom[at] += 1
    left_over -= counts[at]
  }

  pyramid = Pyramid.on(bottom) else panic("the row only grew")
  if pyramid.top() != top { panic("the weights give the top") }
  pyramid
}
