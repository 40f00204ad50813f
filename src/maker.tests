import ./pyramid { max_rows, min_rows }
import ./model { all_bricks, all_rows, choices, is_basis, method_for, needs_every_clue }
import ./model { number_in, numbers_in }

fn check_versions(rows: Rows, top: Top, seed: Int) {
  var maker = Maker.new(rows, seed)
  versions = maker.versions(top)
  for method in Method.all {
    puzzle = versions.by(method)
    shown = puzzle.clues.keys()
    expect number_in(top_brick(rows), puzzle.pyramid.bottom()) == top
    expect puzzle.clues == numbers_in(shown, puzzle.pyramid.bottom())
    expect is_basis(rows, shown)
    expect method_for(rows, shown) == method.name
    expect shown.has(top_brick(rows)) == (method != :adding)
  }

  expect Set.of(Method.all.map(method => copy versions.by(method).pyramid.bottom())).size == 3
}

test "the three versions share the top, differ beneath it, and earn their labels" (
  rows: Rows,
  top: Top,
  seed: Int,
) {
  check_versions(rows, max(top, roomy_top(rows)), seed)
}

test "the smallest roomy top and the largest top work at every height" {
  rows: Rows = each(min_rows..=max_rows)
  check_versions(rows, each(roomy_top(rows), max_top), seed: 1)
}

// Whether any fair puzzle with this top shows it, and calls for this method.
fn is_possible(rows: Rows, top: Top, method: Method) -> Bool {
  bottoms = all_rows(rows, top)
  with_top = bottoms.filter(bottom => number_in(top_brick(rows), bottom) == top)
  choices(all_bricks(rows), rows).any(
    shown => shown.has(top_brick(rows))
      and is_basis(rows, shown)
      and method_for(rows, shown) == method.name
      and with_top.any(bottom => needs_every_clue(numbers_in(shown, bottom), bottoms))
  )
}

test "on three rows, a top is refused only if it has no fair puzzles" {
  top: Top = each(1..12)
  var maker = Maker.new(3, seed: 1)
  if is_possible(3, top, :backward) and is_possible(3, top, :unknown) {
    expect maker.versions(top).adding.pyramid.top() == top
  } else {
    expect maker.versions(top) fails TopTooSmall { .. }
  }
}

test "the same top twice gives new pyramids and new gaps" {
  var maker = Maker.new(4, seed: 1)
  first = maker.versions(100)
  second = maker.versions(100)
  expect first.adding.pyramid != second.adding.pyramid
  expect layout(first.backward) != layout(second.backward)
  expect layout(first.unknown) != layout(second.unknown)
}

test "asked for more tops than there are, it gives its whole range in order" {
  var maker = Maker.new(3, seed: 1)
  tops: List<Top> = List.filled_by(32, at => 16 + at)
  expect maker.any_tops(100) == tops
}

test "the three versions differ beneath the top, even once a run has used every bottom row" {
  // A top of 10 on three rows has 16 bottom rows. Seed 2 once put 5 2 1 on two sheets' fifth place.
  var maker = Maker.new(3, seed: each(0..10))
  for _ in 0..12 {
    versions = maker.versions(10)
    expect Set.of(Method.all.map(method => copy versions.by(method).pyramid.bottom())).size == 3
  }
}
