import ./model { fair_bottoms }

test "on three and four rows, a stock can hold every pyramid that has a fair puzzle" {
  rows: Rows = each(3, 4)
  top: Top = each(smallest_top(rows)..=roomy_top(rows))
  level = each(Level.all)
  var maker = Maker.new(rows, seed: top)
  stock = maker.find_stock(top, level, wanted: 1_000)
  expect stock.keys().sorted() == fair_bottoms(rows, top, level.name)
  expect stock.all((bottom, puzzle) => bottom == puzzle.pyramid.bottom())
}

test "with a roomy top, a stock has as many pyramids as were wanted" (
  rows: Rows,
  top: Top,
  level: Level,
  seed: Int,
) {
  var maker = Maker.new(rows, seed)
  roomy = max(top, roomy_top(rows))
  check_question(maker.find_stock(roomy, level, wanted: 3).values(), rows, roomy, [level; 3])
}

test "on eight rows, a stock has every pyramid that fits the tight pattern" {
  // Three more than the smallest top can go to the two corners in four ways.
  var maker = Maker.new(8, seed: 1)
  stock = maker.find_stock(166, :unknown, wanted: 50)
  for left in 1..=4 { expect stock.has([left, 1, 1, 1, 1, 1, 6, 5 - left]) }
}
