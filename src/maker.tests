import ./elimination { pick_clues }
import ./model { all_bricks, all_rows, brick_at, choices, is_basis, level_for, needs_every_clue }
import ./model { number_in, numbers_in }
import ./pyramid { Brick, max_rows, min_rows }

// Makes a lesson's next question, and returns its puzzle at this level.
pub fn next_puzzle(edit maker: Maker, top: Top, level: Level) -> Puzzle {
  maker.for_lesson(top)[Int(level)]
}

fn check_puzzle(puzzle: Puzzle, rows: Rows, top: Top, level: Level) {
  shown = puzzle.clues.keys()
  expect number_in(top_brick(rows), puzzle.pyramid.bottom()) == top
  expect puzzle.clues == numbers_in(shown, puzzle.pyramid.bottom())
  expect is_basis(rows, shown)
  expect level_for(rows, shown) == level.name
  expect shown.has(top_brick(rows)) == (level != :adding)
}

fn check_question(puzzles: [Puzzle], rows: Rows, top: Top, levels: [Level]) {
  expect puzzles.size == levels.size
  for at, puzzle in puzzles { check_puzzle(puzzle, rows, top, levels[at]) }
  expect Set.of(puzzles.map(puzzle => copy puzzle.pyramid.bottom())).size == levels.size
}

fn check_lesson(rows: Rows, top: Top, seed: Int) {
  var maker = Maker.new(rows, seed)
  check_question(maker.for_lesson(top), rows, top, Level.all)
}

// Whether any fair puzzle with this top shows it, and calls for this level.
fn is_possible(rows: Rows, top: Top, level: Level) -> Bool {
  bottoms = all_rows(rows, top)
  with_top = bottoms.filter(bottom => number_in(top_brick(rows), bottom) == top)
  choices(all_bricks(rows), rows).any(
    shown => shown.has(top_brick(rows))
      and is_basis(rows, shown)
      and level_for(rows, shown) == level.name
      and with_top.any(bottom => needs_every_clue(numbers_in(shown, bottom), bottoms))
  )
}

fn four_rows(bottom: [Int], shown: [Brick]) -> Puzzle {
  pyramid = Pyramid.on(bottom) else panic("the row is positive")
  Puzzle.new(pyramid, pick_clues(4, shown)) else panic("it's fair")
}

fn subtractions_in(puzzle: Puzzle) -> Int {
  puzzle.solution.opening.count(step => step.operation is :subtract)
}

// What can be wrong with a backward puzzle, in the order that NOTES.md gives.
type Fault = used_bottom | mostly_adding | used_pattern | repeated_number

// How the search ranks a puzzle that has just these faults.
fn rank_with(faults: [Fault]) -> (Bool, Bool, Bool, Int) {
  bottom = if faults.has(:repeated_number) { [3, 8, 3, 20] } else { [3, 8, 2, 20] }
  puzzle = four_rows(
    bottom,
    if faults.has(:mostly_adding) { two_subtractions } else { three_subtractions },
  )
  var maker = Maker.new(4, seed: 1)
  if faults.has(:used_bottom) { maker.used_bottoms.add(bottom.list()) }
  if faults.has(:used_pattern) { maker.used_patterns.add(pattern_of(puzzle)) }
  maker.dullness(puzzle)
}

// Six bricks are empty, so three subtractions are just enough.
const two_subtractions = [brick_at(2, 1), brick_at(0, 0), brick_at(0, 1), brick_at(0, 2)]
const three_subtractions = [brick_at(3, 0), brick_at(0, 0), brick_at(0, 1), brick_at(0, 2)]

type Levels = List<Level> where it.size <= 4

// A lesson's questions

test "a lesson's three puzzles share the top, differ beneath it, and earn their labels" (
  rows: Rows,
  top: Top,
  seed: Int,
) {
  check_lesson(rows, max(top, roomy_top(rows)), seed)
}

test "a lesson's three pyramids differ, even once a run has used every bottom row" {
  // A top of 10 on three rows has 16 bottom rows. Seed 2 once put 5 2 1 on two sheets' fifth place.
  var maker = Maker.new(3, seed: each(0..10))
  for _ in 0..12 {
    expect Set.of(maker.for_lesson(10).map(puzzle => copy puzzle.pyramid.bottom())).size == 3
  }
}

test "a lesson's three pyramids differ where the search finds very few fair puzzles" {
  check_lesson(rows: 6, top: 47, seed: 49)
}

// A class's questions

test "each pupil gets a pyramid of their own, at their level" (
  rows: Rows,
  top: Top,
  levels: Levels,
  seed: Int,
) {
  var maker = Maker.new(rows, seed)
  roomy = max(top, roomy_top(rows))
  check_question(maker.for_class(roomy, levels, []), rows, roomy, levels)
}

test "a full class of any mix gets 40 different pyramids, where there are only 49" (
  levels: [Level; 40],
  seed: Int,
) {
  var maker = Maker.new(3, seed)
  check_question(maker.for_class(16, levels, []), 3, 16, levels)
}

test "a full class that's all at one level gets 40 different pyramids, time after time" {
  rows: Rows = each(3, 4)
  levels = List.filled(40, each(Level.all))
  var maker = Maker.new(rows, seed: 1)
  for _ in 0..3 {
    check_question(maker.for_class(roomy_top(rows), levels, []), rows, roomy_top(rows), levels)
  }
}

test "three spares get pyramids of their own, after a full class has taken 40 of the 49" (
  mix: [Level; 40],
  only_level: Level?,
  seed: Int,
) {
  levels = mix.map(level => only_level else level)
  var maker = Maker.new(3, seed)
  puzzles = maker.for_class(16, levels, [])
  more = maker.for_class(16, Level.all, puzzles.map(puzzle => puzzle.pyramid))
  check_question(puzzles + more, 3, 16, levels + Level.all)
}

// Tops

test "the smallest roomy top and the largest top work at every height" {
  rows: Rows = each(min_rows..=max_rows)
  check_lesson(rows, each(roomy_top(rows), max_top), seed: 1)
}

test "the smallest top in the README works at every height, and the one below it is refused" {
  rows: Rows = each(min_rows..=max_rows)
  smallest: Top = [6, 11, 24, 42, 89, 163][rows - min_rows]
  check_lesson(rows, smallest, seed: 1)
  var maker = Maker.new(rows, seed: 1)
  expect maker.for_lesson(smallest - 1) fails TopTooSmall { .. }
}

test "on three rows, a top is refused only if it has no fair puzzles" {
  top: Top = each(1..12)
  var maker = Maker.new(3, seed: 1)
  if is_possible(3, top, :backward) and is_possible(3, top, :unknown) {
    expect next_puzzle(edit maker, top, :adding).pyramid.top() == top
  } else {
    expect maker.for_lesson(top) fails TopTooSmall { .. }
  }
}

test "asked for more tops than there are, the maker gives its whole range in order" {
  var maker = Maker.new(3, seed: 1)
  tops: List<Top> = List.filled_by(32, at => 16 + at)
  expect maker.any_tops(100) == tops
}

// Preferences

test "each fault counts against a puzzle, by more than all the later ones together" {
  expect subtractions_in(four_rows([3, 8, 2, 20], two_subtractions)) == 2
  expect subtractions_in(four_rows([3, 8, 2, 20], three_subtractions)) == 3
  at = each(0..Fault.all.size)
  expect rank_with(Fault.all[at + 1..]) < rank_with([Fault.all[at]])
}

test "the same top twice gives new pyramids and new patterns of clues" {
  var maker = Maker.new(4, seed: 1)
  [adding, backward, unknown] = maker.for_lesson(100) else panic("it has three")
  [next_adding, next_backward, next_unknown] = maker.for_lesson(100) else panic("it has three")
  expect adding.pyramid != next_adding.pyramid
  expect pattern_of(backward) != pattern_of(next_backward)
  expect pattern_of(unknown) != pattern_of(next_unknown)
}

test "with room to choose, backward is at least half subtraction, and no number repeats" {
  rows: Rows = each(3, 4, 5)
  var maker = Maker.new(rows, seed: each(0..5))
  for top in [300, 400] {
    puzzles = maker.for_lesson(top)
    expect 2 * subtractions_in(puzzles[Int(Level.backward)]) >= all_bricks(rows).size - rows
    for puzzle in puzzles {
      expect Set.of(puzzle.solution.numbers.values()).size == all_bricks(rows).size
    }
  }
}

test "a run uses no bottom row twice while there are plenty" {
  // A top of 20 on three rows has 81, so 18 picked at random would seldom all differ.
  var maker = Maker.new(3, seed: each(0..5)), bottoms = Set<List<Int>>()
  for _ in 0..6 {
    for puzzle in maker.for_lesson(20) { bottoms.add(puzzle.pyramid.bottom()) }
  }

  expect bottoms.size == 18
}

test "a run uses no pattern of clues twice while there are plenty" {
  // Four rows have 48 backward patterns that show the top.
  var maker = Maker.new(4, seed: each(0..5))
  patterns = List.filled_by(12, _ => pattern_of(next_puzzle(edit maker, 500, :backward)))
  expect Set.of(patterns).size == 12
}

test "on three rows, only the corners need an unknown" {
  patterns = choices(all_bricks(3), 3).filter(shown => is_basis(3, shown))
  expect patterns.filter(shown => level_for(3, shown) == "unknown")
    == [[brick_at(2, 0), brick_at(0, 2), brick_at(0, 0)].list()]
}
