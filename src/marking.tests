// Follows a key's printed working, or a sheet's advice, as a pupil would. It never sees the
// answers, so a line can only pass if it comes from the clues and the lines above it.
import ./model { all_bricks, brick_at }
import ./pyramid { Brick, max_rows }

// A number such as 2x + 7.
data Amount { xs: Int, units: Int }

fn Amount.plus(self, other: Amount) -> Amount {
  Amount { xs: @xs + other.xs, units: @units + other.units }
}

// Reads a sum such as "(2x + 4) + x".
fn amount_in(side: Str) -> Amount {
  var total = Amount { xs: 0, units: 0 }
  for part in side.split_text(" + ") {
    term = part.trim_prefix("(").trim_suffix(")")
    if term == "x" {
      total.xs += 1
    } else if term.strip_suffix("x") is some(count) {
      total.xs += count.to_int() else panic("not a multiple of x")
    } else {
      total.units += term.to_int() else panic("not a number")
    }
  }

  total
}

// The calculations that would give this brick from two known bricks that touch it, and their
// results.
fn ways_to_find(brick: Brick, known: Map<Brick, Int>) -> Map<Text, Int> {
  var ways = Map<Text, Int>()
  for above in all_bricks(max_rows).filter(other => other.row > 0) {
    left = brick_at(above.row - 1, above.place)
    right = brick_at(above.row - 1, above.place + 1)
    for (found, first, sign, second) in [
      (above, left, "+", right),
      (left, above, "−", right),
      (right, above, "−", left),
    ] {
      if found == brick and known.has(first) and known.has(second) {
        number = if sign == "+" {
          known[first] + known[second]
        } else {
          known[first] - known[second]
        }

        ways["{known[first]} {sign} {known[second]}"] = number
      }
    }
  }

  ways
}

type Pupil { letters: Map<Text, Brick>, known: Map<Brick, Int>, lines: [Text] }

fn Pupil.next_line(edit self) -> Text {
  line = copy @lines[0]
  @lines = @lines[1..]
  line
}

// Follows a line such as "A = 17 − 8 = 9".
fn Pupil.follow_step(edit self, line: Str) {
  [letter, calculation, number] = line.split_text(" = ").list() else panic("not a step")
  brick = @letters[letter]
  found = ways_to_find(brick, @known).get(calculation) else panic("its numbers aren't known yet")
  expect not @known.has(brick) and number == "{found}"
  @known[brick] = found
}

// Follows the lines from "Stuck, so let B = x." to "So B = 8."
fn Pupil.follow_algebra(edit self, letter: Str) {
  unknown = @letters[letter]
  expect not @known.has(unknown)
  expect all_bricks(max_rows).all(gap => @known.has(gap) or ways_to_find(gap, @known).is_empty())
  var amounts = Map.of_pairs(@known.map((brick, units) => (brick, Amount { xs: 0, units })))
  amounts[unknown] = Amount { xs: 1, units: 0 }

  // Each sum is of the two bricks beneath its own, whatever x turns out to be.
  var sides = @next_line().split_text(" = ").map(side => "{side}")
  while @letters.get(sides[0]) is some(brick) {
    left = amounts[brick_at(brick.row - 1, brick.place)]
    sum = left.plus(amounts[brick_at(brick.row - 1, brick.place + 1)])
    expect not amounts.has(brick) and sides.size > 1
    expect sides[1..].all(side => amount_in(side) == sum)
    amounts[brick] = sum
    sides = @next_line().split_text(" = ").map(side => "{side}")
  }

  // The equation is of two neighbors, and the known brick that rests on them.
  [left, right] = sides[0].split_text(" + ").map(name => @letters[name]) else panic("not a pair")
  total = @known[brick_at(left.row + 1, left.place)]
  expect right == brick_at(left.row, left.place + 1) and sides[1..] == ["{total}"]
  sum = amounts[left].plus(amounts[right])
  written_out = @next_line().strip_suffix(" = {total}").map(amount_in)
  expect written_out == sum

  rest = total - sum.units
  x = rest / sum.xs
  expect sum.xs > 0 and sum.xs * x == rest
  expect @next_line() == "{sum.xs}x + {sum.units} = {total}"
  expect @next_line() == "{sum.xs}x = {total} − {sum.units} = {rest}"
  expect @next_line() == "x = {rest} ÷ {sum.xs} = {x}"
  expect @next_line() == "So {letter} = {x}."
  @known[unknown] = x
}

// Returns the clues, with the numbers that the working finds.
pub fn follow_working(
  clues: Map<Brick, Int>,
  letters: Map<Text, Brick>,
  lines: [Text],
) -> Map<Brick, Int> {
  var pupil = Pupil { letters, known: clues, lines }
  while not pupil.lines.is_empty() {
    line = pupil.next_line()
    if line.strip_prefix("Stuck, so let ") is some(rest) {
      pupil.follow_algebra(rest.trim_suffix(" = x."))
    } else {
      pupil.follow_step(line)
    }
  }

  pupil.known
}

// Adds and subtracts until stuck, and then adds up from the marked brick. Returns every equation
// that this leads to, and the brick that it's at.
pub fn follow_advice(rows: Int, clues: Map<Brick, Int>, marked: Brick) -> List<(Brick, Text)> {
  var known = copy clues
  loop {
    gaps = all_bricks(rows).filter(gap => not known.has(gap))
    next = gaps.first_where(gap => not ways_to_find(gap, known).is_empty()) else break
    number = ways_to_find(next, known).values()[0]
    known[next] = number
  }

  expect not known.has(marked)
  var amounts = Map.of_pairs(known.map((brick, units) => (brick, Amount { xs: 0, units })))
  amounts[marked] = Amount { xs: 1, units: 0 }
  var equations = List<(Brick, Text)>()
  for brick in all_bricks(rows).filter(other => other.row > 0) {
    left = amounts.get(brick_at(brick.row - 1, brick.place)) else continue
    right = amounts.get(brick_at(brick.row - 1, brick.place + 1)) else continue
    sum = left.plus(right)
    if known.get(brick) is some(total) {
      if sum.xs > 0 { equations.push((brick, "{sum.xs}x + {sum.units} = {total}")) }
    } else {
      amounts[brick] = sum
    }
  }

  equations
}
