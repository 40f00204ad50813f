// Finds many different pyramids for one top and level, including those that a random search misses.
// Printed seeds depend on the order of its draws: see maker.stet.
part of maker

// Taller pyramids have too many patterns of clues to try them all.
const max_exhaustive_rows = 4

// Fair puzzles, by their bottom rows.
pub type Stock = Map<List<Int>, Puzzle>

pub spec fn is_stock_of(stock: Stock, rows: Rows, top: Top, level: Level) -> Bool {
  every _, puzzle in stock { is_made_for(puzzle, rows, top, level) }
}

// If it has fewer pyramids than were wanted, then on up to four rows no other has a fair puzzle.
pub fn Maker.find_stock(edit self, top: Top, level: Level, wanted: Int) -> Stock {
  require top >= smallest_top(@rows)
  claim is_stock_of(result, @rows, top, level) and @rows == old @rows

  if @rows <= max_exhaustive_rows {
    return top_up(edit @rng, Stock(), Family.whole(@rows, level), top, wanted)
  }

  found = random_puzzles(edit @rng, @rows, top, level, wanted, must_differ: true)
  stock = Map.of(found, puzzle => (copy puzzle.pyramid.bottom(), copy puzzle))
  top_up(edit @rng, stock, Family.tight(@rows, level), top, wanted)
}

// Goes once around the family's pyramids, from a random start, or until the stock is large enough.
fn top_up(
  edit rng: random.Rng,
  take stock: Stock,
  take family: Family,
  top: Top,
  wanted: Int,
) -> Stock {
  proved require is_stock_of(stock, family.rows, top, family.level)
  claim is_stock_of(result, old family.rows, top, old family.level)

  first = random_pyramid(edit rng, family.rows, family.least_bottom, top)
  var pyramid = copy first
  while stock.size < wanted {
    family.shuffle_patterns(edit rng)
    if family.puzzle_on(pyramid) is some(puzzle) { stock[pyramid.bottom()] = puzzle }
    pyramid = next_pyramid(pyramid, family.least_bottom)
    if pyramid == first { break }
  }

  stock
}

// Counts up from the least row like an odometer, and wraps around. The last brick holds what's left
// of the top.
fn next_pyramid(pyramid: Pyramid, least: [Int]) -> Pyramid {
  require least.size == pyramid.rows
  claim result.rows == pyramid.rows and result.top() == pyramid.top()

  counts = weights(pyramid.rows, top_brick(pyramid.rows))
  last = pyramid.rows - 1
  var bottom = copy pyramid.bottom()
  for at in 0..last {
    bottom[at] += 1
    bottom[last] -= counts[at]
    if bottom[last] >= least[last] { break }
    bottom[last] += (bottom[at] - least[at]) * counts[at]
    bottom[at] = least[at]
  }

  next = Pyramid.on(bottom) else panic("no brick is below the least row's")
  if next.top() != pyramid.top() { panic("the weights give the top") }
  next
}
