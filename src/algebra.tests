import ./model { brick_at, numbers_in }

const x = Term { xs: 1, units: 0 }

fn number(units: Int) -> Term { Term { xs: 0, units } }

const corners = [Brick { row: 0, place: 0 }, Brick { row: 0, place: 2 }, Brick { row: 2, place: 0 }]

test "the three corners lead to 2x + 7 = 17" {
  expect solve_for(3, numbers_in(corners, [3, 5, 4]), brick_at(0, 1)) == Algebra {
    unknown: brick_at(0, 1),
    sums: [
      Sum { brick: brick_at(1, 0), left: number(3), right: x },
      Sum { brick: brick_at(1, 1), left: x, right: number(4) },
    ],
    equation: Sum {
      brick: brick_at(2, 0),
      left: Term { xs: 1, units: 3 },
      right: Term { xs: 1, units: 4 },
    },
    total: 17,
    x: 5,
  }
}

test "an unknown that can't be added up to a known brick gives no equation" {
  expect solve_for(3, numbers_in(corners, [3, 5, 4]), brick_at(1, 0)) is none
}

test "an equation with no whole answer isn't rounded" {
  var known = numbers_in(corners, [3, 5, 4])
  known[brick_at(2, 0)] = 18
  expect solve_for(3, known, brick_at(0, 1)) is none
}

test "sums that the equation doesn't use are left out" {
  shown = [brick_at(0, 0), brick_at(0, 1), brick_at(0, 3), brick_at(1, 0), brick_at(2, 1)]
  algebra = solve_for(4, numbers_in(shown, [2, 3, 5, 4]), brick_at(0, 2)) else panic("it has one")
  expect algebra.sums.map(sum => sum.brick) == [brick_at(1, 1), brick_at(1, 2)]
  expect algebra.x == 5
}
