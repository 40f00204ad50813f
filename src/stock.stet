// Finds many different pyramids for one top and level, including those that a random search misses.
part of maker

// Taller pyramids have too many patterns of clues to try them all.
const max_exhaustive_rows = 4

// Fair puzzles, by their bottom rows.
pub type Stock = Map<List<Int>, Puzzle>

pub spec fn is_stock_of(stock: Stock, rows: Rows, top: Top, level: Level) -> Bool {
  every _, puzzle in stock { is_made_for(puzzle, rows, top, level) }
}

// If it has fewer pyramids than were wanted, then on up to four rows no other has a fair puzzle.
pub fn Maker.find_stock(edit self, top: Top, level: Level, wanted: Int) -> Stock {
  require top >= smallest_top(@rows)
  claim is_stock_of(result, @rows, top, level) and @rows == old @rows

  var stock = Stock()
  (least, layouts) = if @rows <= max_exhaustive_rows {
    (List.filled(@rows, 1), all_patterns(@rows, level))
  } else {
    stock = random_stock(edit @rng, @rows, top, level, wanted)
    pattern = tight.pattern(@rows, level)
    (pattern.least_bottom, [pattern.shown].list())
  }

  // This goes once around all the pyramids that stand on `least` or more, from a random start.
  var patterns = layouts.map(shown => pick_clues(@rows, shown))
  first = random_pyramid(edit @rng, @rows, least, top)
  var pyramid = copy first
  while stock.size < wanted {
    @rng.shuffle(edit patterns)
    for clues in patterns {
      stock[pyramid.bottom()] = fair_puzzle(pyramid, clues, level) else continue
      break
    }

    pyramid = next_pyramid(pyramid, least)
    if pyramid == first { break }
  }

  stock
}

fn random_stock(edit rng: random.Rng, rows: Rows, top: Top, level: Level, wanted: Int) -> Stock {
  claim is_stock_of(result, rows, top, level)

  ones = List.filled(rows, 1)
  var stock = Stock()
  for _ in 0..max_attempts {
    if stock.size >= wanted { break }
    pyramid = random_pyramid(edit rng, rows, ones, top)
    if stock.has(pyramid.bottom()) { continue }
    clues = pick_clues(rows, candidates(edit rng, rows, level))
    if fair_puzzle(pyramid, clues, level) is some(puzzle) { stock[pyramid.bottom()] = puzzle }
  }

  stock
}

// Every set of bricks that may be revealed: the bottom row for adding, or else the top and others.
fn all_patterns(rows: Rows, level: Level) -> List<List<Brick>> {
  if level is :adding { return [bricks(rows).filter(brick => brick.row == 0)] }
  var patterns: List<List<Brick>> = [[top_brick(rows)]]
  for brick in bricks(rows).filter(lower => lower != top_brick(rows)) {
    patterns += patterns.filter(shown => shown.size < rows).map(shown => shown + [brick])
  }

  patterns.filter(shown => shown.size == rows)
}

// Counts up from the least row like an odometer, and wraps around. The last brick holds what's left
// of the top.
fn next_pyramid(pyramid: Pyramid, least: [Int]) -> Pyramid {
  require least.size == pyramid.rows
  claim result.rows == pyramid.rows and result.top() == pyramid.top()

  counts = weights(pyramid.rows, top_brick(pyramid.rows))
  last = pyramid.rows - 1
  var bottom = copy pyramid.bottom()
  for at in 0..last {
    bottom[at] += 1
    bottom[last] -= counts[at]
    if bottom[last] >= least[last] { break }
    bottom[last] += (bottom[at] - least[at]) * counts[at]
    bottom[at] = least[at]
  }

  next = Pyramid.on(bottom) else panic("no brick is below the least row's")
  if next.top() != pyramid.top() { panic("the weights give the top") }
  next
}
