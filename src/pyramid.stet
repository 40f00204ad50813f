// A number pyramid, and the names of its bricks.

// Two rows never need an unknown, and the working for more than eight doesn't fit on a page.
pub const min_rows = 3
pub const max_rows = 8

pub type Rows = Int where min_rows <= it <= max_rows

// Row 0 is the bottom, and place 0 is at the left of its row.
pub data Brick { row: Size, place: Size }

// The numbers that are known, by brick.
pub type Numbers = Map<Brick, Int>

pub fn Brick.is_within(self, rows: Int) -> Bool { @row + @place < rows }

// The two bricks that this one rests on.
pub fn Brick.left(self) -> Brick {
  require @row > 0

  Brick { row: @row - 1, place: @place }
}

pub fn Brick.right(self) -> Brick {
  require @row > 0

  Brick { row: @row - 1, place: @place + 1 }
}

pub fn top_brick(rows: Rows) -> Brick { Brick { row: rows - 1, place: 0 } }

// Lists a pyramid's bricks from the bottom row up, and from left to right.
pub fn bricks(rows: Rows) -> List<Brick> {
  claim every brick: Brick { result.has(brick) == brick.is_within(rows) }

  var all = List<Brick>()
  for row in 0..rows {
    for place in 0..rows - row {
      invariant every brick: Brick {
        all.has(brick) == (brick.is_within(rows) and (brick.row, brick.place) < (row, place))
      }

      all.push(Brick { row, place })
    }
  }

  all
}

pub type Pyramid { pub readonly rows: Rows, pub readonly by_row: List<List<Int>> }
  claim @by_row.size == @rows
  claim every row in 0..@rows { @by_row[row].size == @rows - row }
  // Every brick is a positive whole number.
  claim every row in 0..@rows {
    every place in 0..@rows - row { @by_row[row][place] >= 1 }
  }
  // Every brick is the sum of the two beneath it.
  claim every row in 1..@rows {
    every place in 0..@rows - row {
      @by_row[row][place] == @by_row[row - 1][place] + @by_row[row - 1][place + 1]
    }
  }

// Builds the pyramid that stands on this row, or returns none unless its numbers are all positive.
pub fn Pyramid.on(bottom: [Int]) -> Pyramid? {
  require min_rows <= bottom.size <= max_rows
  claim (result is not none) == bottom.all(number => number >= 1)
  claim if result is some(pyramid) { pyramid.by_row[0] == bottom }

  if bottom.any(number => number < 1) { return none }
  rows = bottom.size
  var by_row: List<List<Int>> = [copy bottom]
  for row in 1..rows {
    above = List.filled_by(rows - row, at => by_row[row - 1][at] + by_row[row - 1][at + 1])
    by_row.push(above)
  }

  Pyramid { rows, by_row }
}

pub fn Pyramid.at(self, brick: Brick) -> Int { @by_row[brick.row][brick.place] }

pub fn Pyramid.bottom(self) -> [Int] { @by_row[0] }

pub fn Pyramid.top(self) -> Int {
  claim every brick: Brick {
    if brick.is_within(@rows) and brick.row == @rows - 1 { result == @at(brick) }
  }

  @by_row[@rows - 1][0]
}

// Whether the pyramid has each of these numbers, in its brick.
pub spec fn fits(pyramid: Pyramid, numbers: Numbers) -> Bool {
  every brick, number in numbers {
    brick.is_within(pyramid.rows) and pyramid.at(brick) == number
  }
}
