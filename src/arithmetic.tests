import ./model { all_bricks, brick_at, choices, number_in, numbers_in, reach }

test "a full bottom row is added up, from the bottom" {
  var known = numbers_in(all_bricks(3)[..3], [3, 5, 4])
  expect fill_in(3, edit known) == [
    Step { brick: brick_at(1, 0), first: 3, operation: :add, second: 5 },
    Step { brick: brick_at(1, 1), first: 5, operation: :add, second: 4 },
    Step { brick: brick_at(2, 0), first: 8, operation: :add, second: 9 },
  ]
  expect is_complete(3, known)
}

test "an edge is worked backward, from the top" {
  var known = numbers_in([brick_at(0, 0), brick_at(1, 0), brick_at(2, 0)], [3, 5, 4])
  expect fill_in(3, edit known) == [
    Step { brick: brick_at(1, 1), first: 17, operation: :subtract, second: 8 },
    Step { brick: brick_at(0, 1), first: 8, operation: :subtract, second: 3 },
    Step { brick: brick_at(0, 2), first: 9, operation: :subtract, second: 5 },
  ]
}

test "the three corners get stuck at once" {
  var known = numbers_in([brick_at(0, 0), brick_at(0, 2), brick_at(2, 0)], [3, 5, 4])
  expect fill_in(3, edit known).is_empty()
  expect not is_complete(3, known)
}

test "any few bricks lead to just the bricks that the model reaches" {
  bottom = [3, 8, 1, 20]
  for shown in choices(all_bricks(4), each(0..=5)) {
    var known = numbers_in(shown, bottom)
    steps = fill_in(4, edit known)
    expect Set.of(known.keys()) == reach(4, shown, may_subtract: true)
    expect steps.size == known.size - shown.size
    expect steps.all(step => step.answer() == number_in(step.brick, bottom))
  }
}
