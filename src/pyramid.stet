// A number pyramid, and the names of its bricks.

// Two rows never need an unknown, and the working for more than eight doesn't fit on a page.
pub const min_rows = 3
pub const max_rows = 8

pub type Rows = Int where min_rows <= it <= max_rows

// Level 0 is the bottom row, and place 0 is at the left of its row.
pub data Brick { level: Size, place: Size }

// The numbers that are known, by brick.
pub type Numbers = Map<Brick, Int>

pub fn Brick.is_within(self, rows: Int) -> Bool { @level + @place < rows }

// The two bricks that this one rests on.
pub fn Brick.left(self) -> Brick {
  require @level > 0

  Brick { level: @level - 1, place: @place }
}

pub fn Brick.right(self) -> Brick {
  require @level > 0

  Brick { level: @level - 1, place: @place + 1 }
}

pub fn top_brick(rows: Rows) -> Brick { Brick { level: rows - 1, place: 0 } }

// Lists a pyramid's bricks from the bottom row up, and from left to right.
pub fn bricks(rows: Rows) -> List<Brick> {
  claim every brick: Brick { result.has(brick) == brick.is_within(rows) }

  var all = List<Brick>()
  for level in 0..rows {
    for place in 0..rows - level {
      invariant every brick: Brick {
        all.has(brick) == (brick.is_within(rows) and (brick.level, brick.place) < (level, place))
      }

      all.push(Brick { level, place })
    }
  }

  all
}

pub type Pyramid { pub readonly rows: Rows, pub readonly levels: List<List<Int>> }
  claim @levels.size == @rows
  claim every level in 0..@rows { @levels[level].size == @rows - level }
  // Every brick is a positive whole number.
  claim every level in 0..@rows {
    every place in 0..@rows - level { @levels[level][place] >= 1 }
  }
  // Every brick is the sum of the two beneath it.
  claim every level in 1..@rows {
    every place in 0..@rows - level {
      @levels[level][place] == @levels[level - 1][place] + @levels[level - 1][place + 1]
    }
  }

// Builds the pyramid that stands on this row, or returns none unless its numbers are all positive.
pub fn Pyramid.on(bottom: [Int]) -> Pyramid? {
  require min_rows <= bottom.size <= max_rows
  claim (result is not none) == bottom.all(number => number >= 1)
  claim if result is some(pyramid) { pyramid.levels[0] == bottom }

  if bottom.any(number => number < 1) { return none }
  rows = bottom.size
  var levels: List<List<Int>> = [copy bottom]
  for level in 1..rows {
    above = List.filled_by(rows - level, at => levels[level - 1][at] + levels[level - 1][at + 1])
    levels.push(above)
  }

  Pyramid { rows, levels }
}

pub fn Pyramid.at(self, brick: Brick) -> Int { @levels[brick.level][brick.place] }

pub fn Pyramid.bottom(self) -> [Int] { @levels[0] }

pub fn Pyramid.top(self) -> Int {
  claim every brick: Brick {
    if brick.is_within(@rows) and brick.level == @rows - 1 { result == @at(brick) }
  }

  @levels[@rows - 1][0]
}

// Whether the pyramid has each of these numbers, in its brick.
pub spec fn fits(pyramid: Pyramid, numbers: Numbers) -> Bool {
  every brick, number in numbers {
    brick.is_within(pyramid.rows) and pyramid.at(brick) == number
  }
}
