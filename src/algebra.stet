// Finds a brick by calling it x, and adding upward until the sum meets a known brick.
import ./pyramid { Brick, Numbers, Pyramid, Rows, bricks, fits }

// A number such as 2x + 7.
pub data Term { xs: Int, units: Int }

pub spec fn value_of(term: Term, x: Int) -> Int { term.xs * x + term.units }

// A brick, and the terms in the two beneath it.
pub data Sum { brick: Brick, left: Term, right: Term }

pub fn Sum.term(self) -> Term {
  Term { xs: @left.xs + @right.xs, units: @left.units + @right.units }
}

pub spec fn adds_up(sum: Sum, pyramid: Pyramid, x: Int) -> Bool {
  sum.brick.is_within(pyramid.rows)
    and pyramid.at(sum.brick) == value_of(sum.left, x) + value_of(sum.right, x)
}

pub data Algebra {
  unknown: Brick,
  sums: List<Sum>,  // the empty bricks on the way to the equation, from the bottom up
  equation: Sum,    // a brick that's already known to hold `total`
  total: Int,
  x: Int,
}

pub spec fn is_true_of(algebra: Algebra, pyramid: Pyramid) -> Bool {
  algebra.unknown.is_within(pyramid.rows)
    and pyramid.at(algebra.unknown) == algebra.x
    and (every sum in algebra.sums { adds_up(sum, pyramid, algebra.x) })
    and adds_up(algebra.equation, pyramid, algebra.x)
    and pyramid.at(algebra.equation.brick) == algebra.total
}

// Calls an empty brick x, and solves the lowest equation that adding leads to. Terms are never
// subtracted, so a pupil always meets the form ax + b = c. Returns none if there's no equation, or
// if x isn't whole.
pub fn solve_for(rows: Rows, known: Numbers, unknown: Brick) -> Algebra? {
  require unknown.is_within(rows)
  claim if result is some(algebra) {
    every pyramid: Pyramid {
      if pyramid.rows == rows and fits(pyramid, known) { is_true_of(algebra, pyramid) }
    }
  }

  var terms = Map<Brick, Term>(), sums = List<Sum>()
  for brick, number in known { terms[brick] = Term { xs: 0, units: number } }
  terms[unknown] = Term { xs: 1, units: 0 }
  for brick in bricks(rows) {
    invariant every pyramid: Pyramid {
      if pyramid.rows == rows and fits(pyramid, known) {
        (every seen, term in terms {
          seen.is_within(rows) and pyramid.at(seen) == value_of(term, pyramid.at(unknown))
        }) and every sum in sums { adds_up(sum, pyramid, pyramid.at(unknown)) }
      }
    }

    if brick.level == 0 or brick == unknown { continue }
    left = terms.get(brick.left()) else continue
    right = terms.get(brick.right()) else continue
    sum = Sum { brick, left, right }
    if known.get(brick) is some(total) {
      if sum.term().xs == 0 { continue }
      x = try solve_equation(sum.term(), total)
      return Algebra { unknown, sums: leading_to(brick, sums), equation: sum, total, x }
    }

    terms[brick] = sum.term()
    sums.push(sum)
  }

  none
}

fn solve_equation(term: Term, total: Int) -> Int? {
  require term.xs != 0
  claim every x: Int { (value_of(term, x) == total) == (result == x) }

  rest = total - term.units
  if rest % term.xs == 0 { rest / term.xs } else { none }
}

// Leaves out the sums that the equation at `goal` doesn't use.
fn leading_to(goal: Brick, sums: [Sum]) -> List<Sum> {
  claim every sum in result { sums.has(sum) }

  var needed = Set.of([goal.left(), goal.right()])
  for sum in reverse sums {
    if needed.has(sum.brick) { needed.extend([sum.brick.left(), sum.brick.right()]) }
  }

  sums.filter(sum => needed.has(sum.brick))
}
