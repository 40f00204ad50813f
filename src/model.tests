// A slow, plain model of pyramids, written from the spec. It calls none of the program's code.
import ./pyramid { Brick }

pub fn brick_at(row: Size, place: Size) -> Brick { Brick { row, place } }

pub fn all_bricks(rows: Int) -> List<Brick> {
  var all = List<Brick>()
  for row in 0..rows {
    for place in 0..rows - row { all.push(brick_at(row, place)) }
  }

  all
}

// The number in a brick of the pyramid that stands on this row.
pub fn number_in(brick: Brick, bottom: [Int]) -> Int {
  if brick.row == 0 { return bottom[brick.place] }
  number_in(brick_at(brick.row - 1, brick.place), bottom)
    + number_in(brick_at(brick.row - 1, brick.place + 1), bottom)
}

// Every way to choose this many of the bricks.
pub fn choices(bricks: [Brick], count: Int) -> List<List<Brick>> {
  if count == 0 { return [List<Brick>()] }
  if bricks.is_empty() { return [] }
  choices(bricks[1..], count - 1).map(rest => rest + [bricks[0]]) + choices(bricks[1..], count)
}

fn determinant(matrix: [List<Int>]) -> Int {
  if matrix.is_empty() { return 1 }
  var total = 0
  for column, entry in matrix[0] {
    if entry == 0 { continue }
    minor = matrix[1..].map(row => row[..column] + row[column + 1..])
    total += (if column % 2 == 0 { entry } else { -entry }) * determinant(minor)
  }

  total
}

// How many times each brick of the bottom row counts toward each of these.
fn equations(rows: Size, shown: [Brick]) -> List<List<Int>> {
  units = List.filled_by(rows, one => List.filled_by(rows, at => if at == one { 1 } else { 0 }))
  shown.map(brick => units.map(unit => number_in(brick, unit)))
}

// Whether these bricks' equations have just one solution, with no equation to spare.
pub fn is_basis(rows: Size, shown: [Brick]) -> Bool {
  shown.size == rows and determinant(equations(rows, shown)) != 0
}

pub fn numbers_in(shown: [Brick], bottom: [Int]) -> Map<Brick, Int> {
  Map.of(shown, brick => (brick, number_in(brick, bottom)))
}

// The bricks that a pupil can reach from these by adding, and by subtracting if that's allowed.
pub fn reach(rows: Int, shown: [Brick], may_subtract: Bool) -> Set<Brick> {
  var known = Set.of(shown)
  for _ in all_bricks(rows) {
    for above in all_bricks(rows).filter(brick => brick.row > 0) {
      left = brick_at(above.row - 1, above.place)
      right = brick_at(above.row - 1, above.place + 1)
      if known.has(left) and known.has(right) { known.add(above) }
      if may_subtract and known.has(above) and known.has(left) { known.add(right) }
      if may_subtract and known.has(above) and known.has(right) { known.add(left) }
    }
  }

  known
}

// The name of the level that these clues call for.
pub fn level_for(rows: Int, shown: [Brick]) -> Str {
  count = all_bricks(rows).size
  if reach(rows, shown, may_subtract: false).size == count { return "adding" }
  if reach(rows, shown, may_subtract: true).size == count { "backward" } else { "unknown" }
}

// Every row of this many numbers from 1 to `largest`.
pub fn all_rows(size: Int, largest: Int) -> List<List<Int>> {
  if size == 0 { return [List<Int>()] }
  all_rows(size - 1, largest).flat_map(row => List.filled_by(largest, at => row + [at + 1]))
}

// Whether, among the pyramids on these bottom rows, each clue can change while the others stay.
pub fn needs_every_clue(clues: Map<Brick, Int>, bottoms: [List<Int>]) -> Bool {
  var needed = Set<Brick>()
  for bottom in bottoms {
    changed = clues.keys().filter(brick => number_in(brick, bottom) != clues[brick])
    if changed is [brick] { needed.add(brick) }
  }

  needed.size == clues.size
}

// Every bottom row that adds up to this top.
fn bottoms_under(top: Int, rows: Size) -> List<List<Int>> {
  peak = brick_at(rows - 1, 0)
  var starts = [List<Int>()].list()
  for left in reverse 0..rows {
    longer = starts.flat_map(start => List.filled_by(top, at => start + [at + 1]))
    starts = longer.filter(start => number_in(peak, start + List.filled(left, 1)) <= top)
  }

  starts.filter(bottom => number_in(peak, bottom) == top)
}

// Every pattern of clues that a sheet at this level may have. Only adding hides the top.
fn patterns_for(rows: Size, level: Str) -> List<List<Brick>> {
  choices(all_bricks(rows), rows).filter(
    shown => shown.has(brick_at(rows - 1, 0)) == (level != "adding")
      and is_basis(rows, shown)
      and level_for(rows, shown) == level
  )
}

// Like `needs_every_clue`, with no search. By Cramer's rule, the changes to the bottom row that
// leave the other clues alone are the multiples of their minors, in lowest terms.
fn has_no_spare_clue(shown: [Brick], bottom: [Int]) -> Bool {
  shown.all(brick => {
    others = equations(bottom.size, shown.filter(other => other != brick))
    minors = List.filled_by(bottom.size, at => {
      (if at % 2 == 0 { 1 } else { -1 }) * determinant(others.map(row => row[..at] + row[at + 1..]))
    })

    var common = 0
    for minor in minors { common = common.gcd(minor) }
    [common, -common].any(divisor => {
      List
        .filled_by(bottom.size, at => bottom[at] + minors[at] / divisor)
        .all(number => number >= 1)
    })
  })
}

// The bottom row of every pyramid with this top that has a fair puzzle at this level.
pub fn fair_bottoms(rows: Size, top: Int, level: Str) -> List<List<Int>> {
  patterns = patterns_for(rows, level)
  bottoms_under(top, rows).filter(bottom => patterns.any(shown => has_no_spare_clue(shown, bottom)))
}
