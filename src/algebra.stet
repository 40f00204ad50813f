// Finds a brick by calling it x, and adding upward until the sum meets a known brick.
import ./arithmetic { Written }
import ./pyramid { Brick, Numbers, Pyramid, Rows, bricks, fits }

// A number such as 2x + 7.
pub data Term { xs: Int, units: Int }

pub spec fn value_of(term: Term, x: Int) -> Int { term.xs * x + term.units }

// A brick, and the terms in the two beneath it.
pub data Sum { brick: Brick, left: Term, right: Term }

pub fn Sum.term(self) -> Term {
  claim every x: Int {
    value_of(result, x) == value_of(@left, x) + value_of(@right, x)
  }

  Term { xs: @left.xs + @right.xs, units: @left.units + @right.units }
}

pub spec fn adds_up(sum: Sum, pyramid: Pyramid, x: Int) -> Bool {
  sum.brick.is_within(pyramid.rows)
    and pyramid.at(sum.brick) == value_of(sum.left, x) + value_of(sum.right, x)
}

pub data Algebra {
  unknown: Brick,
  sums: List<Sum>,  // the empty bricks on the way to the equation, from the bottom up
  equation: Sum,    // a brick that's already known to hold `total`
  total: Int,
  x: Int,
}

pub spec fn is_true_of(algebra: Algebra, pyramid: Pyramid) -> Bool {
  algebra.unknown.is_within(pyramid.rows)
    and pyramid.at(algebra.unknown) == algebra.x
    and (every sum in algebra.sums { adds_up(sum, pyramid, algebra.x) })
    and adds_up(algebra.equation, pyramid, algebra.x)
    and pyramid.at(algebra.equation.brick) == algebra.total
}

// The term is in that brick already: as x, as a number, or as the result of an earlier sum.
pub spec fn is_given(
  term: Term,
  brick: Brick,
  written: Written,
  unknown: Brick,
  earlier: [Sum],
) -> Bool {
  (brick == unknown and term.xs == 1 and term.units == 0)
    or (term.xs == 0 and written.get(brick) == term.units)
    or any sum in earlier {
      sum.brick == brick
        and term.xs == sum.left.xs + sum.right.xs
        and term.units == sum.left.units + sum.right.units
    }
}

// The sum adds the terms that are in the two bricks beneath its own.
pub spec fn can_add(
  sum: Sum,
  rows: Rows,
  written: Written,
  unknown: Brick,
  earlier: [Sum],
) -> Bool {
  sum.brick.row > 0
    and sum.brick.is_within(rows)
    and is_given(sum.left, sum.brick.left(), written, unknown, earlier)
    and is_given(sum.right, sum.brick.right(), written, unknown, earlier)
}

// Each sum fills a brick that has no number, from what's there by its turn.
pub spec fn can_add_all(sums: [Sum], rows: Rows, written: Written, unknown: Brick) -> Bool {
  last = sums.last() else return true
  earlier = sums[..sums.size - 1]
  can_add_all(earlier, rows, written, unknown)
    and not written.has(last.brick)
    and can_add(last, rows, written, unknown, earlier)
}

// It makes no difference in what order the numbers were written.
pub proof fn adds_alike(sums: [Sum], rows: Rows, one: Written, other: Written, unknown: Brick) {
  require every brick: Brick { one.get(brick) == other.get(brick) }
  require can_add_all(sums, rows, one, unknown)
  claim can_add_all(sums, rows, other, unknown)

  if not sums.is_empty() { adds_alike(sums[..sums.size - 1], rows, one, other, unknown) }
}

// The working goes from an empty brick up to one whose number is written, and x comes from the
// equation there, which has no other answer.
pub spec fn can_follow(algebra: Algebra, rows: Rows, written: Written) -> Bool {
  Algebra { unknown, sums, equation, total, x } = algebra
  unknown.is_within(rows)
    and not written.has(unknown)
    and can_add_all(sums, rows, written, unknown)
    and can_add(equation, rows, written, unknown, sums)
    and written.get(equation.brick) == total
    and equation.left.xs + equation.right.xs != 0
    and value_of(equation.left, x) + value_of(equation.right, x) == total
}

// Calls an empty brick x, and solves the lowest equation that adding leads to. Terms are never
// subtracted, so a pupil always meets the form ax + b = c. Returns none if there's no equation, or
// if x isn't whole.
pub fn solve_for(rows: Rows, known: Numbers, unknown: Brick) -> Algebra? {
  require unknown.is_within(rows) and not known.has(unknown)
  claim if result is some(algebra) { can_follow(algebra, rows, SpecMap.of(known)) }
  claim if result is some(algebra) {
    every pyramid: Pyramid {
      if pyramid.rows == rows and fits(pyramid, known) { is_true_of(algebra, pyramid) }
    }
  }

  var terms = Map<Brick, Term>(), sums = List<Sum>()
  for brick, number in known { terms[brick] = Term { xs: 0, units: number } }
  terms[unknown] = Term { xs: 1, units: 0 }
  for brick in bricks(rows) {
    invariant can_add_all(sums, rows, SpecMap.of(known), unknown)
    invariant every seen, term in terms { is_given(term, seen, SpecMap.of(known), unknown, sums) }
    invariant every pyramid: Pyramid {
      if pyramid.rows == rows and fits(pyramid, known) {
        (every seen, term in terms {
          seen.is_within(rows) and pyramid.at(seen) == value_of(term, pyramid.at(unknown))
        }) and every sum in sums { adds_up(sum, pyramid, pyramid.at(unknown)) }
      }
    }

    if brick.row == 0 or brick == unknown { continue }
    left = terms.get(brick.left()) else continue
    right = terms.get(brick.right()) else continue
    sum = Sum { brick, left, right }

    // The brick is the sum of the two beneath it, in any pyramid that fits.
    prove every pyramid: Pyramid {
      if pyramid.rows == rows and fits(pyramid, known) {
        adds_up(sum, pyramid, pyramid.at(unknown))
      }
    } by {
      prove pyramid.at(brick) == pyramid.at(brick.left()) + pyramid.at(brick.right())
      prove pyramid.at(brick.left()) == value_of(left, pyramid.at(unknown))
      prove pyramid.at(brick.right()) == value_of(right, pyramid.at(unknown))
    }

    if known.get(brick) is some(total) {
      if sum.term().xs == 0 { continue }
      x = try solve_equation(sum.term(), total)

      // The pyramid's own number solves the equation, and only one number does.
      prove every pyramid: Pyramid {
        if pyramid.rows == rows and fits(pyramid, known) { pyramid.at(unknown) == x }
      } by {
        prove adds_up(sum, pyramid, pyramid.at(unknown))
        prove value_of(sum.term(), pyramid.at(unknown)) == total
      }

      used = leading_to(Set.of([brick.left(), brick.right()]), sums)
      return Algebra { unknown, sums: used, equation: sum, total, x }
    }

    terms[brick] = sum.term()
    sums.push(sum)
  }

  none
}

fn solve_equation(term: Term, total: Int) -> Int? {
  require term.xs != 0
  claim every x: Int { (value_of(term, x) == total) == (result == x) }

  rest = total - term.units
  if rest % term.xs == 0 { rest / term.xs } else { none }
}

// Leaves out the sums that the needed bricks don't rest on.
fn leading_to(take needed: Set<Brick>, sums: [Sum]) -> List<Sum> {
  claim every sum in result { sums.has(sum) }
  claim every sum in sums {
    if (old needed).has(sum.brick) { result.has(sum) }
  }

  claim every rows: Rows, written: Written, unknown: Brick {
    if can_add_all(sums, rows, written, unknown) { can_add_all(result, rows, written, unknown) }
  }

  last = sums.last() else return []
  earlier = sums[..sums.size - 1]
  if not needed.has(last.brick) { return leading_to(needed, earlier) }
  needed.extend([last.brick.left(), last.brick.right()])
  var used = leading_to(needed, earlier)
  used.push(last)
  used
}
