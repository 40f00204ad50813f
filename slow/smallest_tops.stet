// Checks maker.smallest_top by trying every pattern of clues that shows the top. Eight rows have
// millions, so the gate leaves this out. Run it with `stet run slow/smallest_tops.stet`.
import /src/arithmetic { fill_in, is_complete }
import /src/elimination { Clue, pick_clues, weighted_sum, weights }
import /src/maker { smallest_top }
import /src/pyramid { Brick, Rows, bricks, max_rows, min_rows, top_brick }

// Whether adding and subtracting get stuck doesn't depend on the numbers.
fn needs_an_unknown(rows: Rows, shown: [Brick]) -> Bool {
  var known = Map.of(shown, brick => (brick, 0))
  _ = fill_in(rows, edit known)
  not is_complete(rows, known)
}

// A clue is fair if the bottom row stays positive when it's nudged one way or the other. Returns
// the lowest top that raising `bottom` to allow that for every clue can give, or `best` if that's
// lower.
fn lowest_top(counts: [Int], bottom: [Int], clues: [Clue], best: Int) -> Int {
  top = weighted_sum(counts, bottom)
  if top >= best { return best }
  clue = clues.first() else return top
  var lowest = best
  for direction in [1, -1] {
    raised = List.filled_by(bottom.size, at => max(bottom[at], 1 - direction * clue.nudge[at]))
    lowest = lowest_top(counts, raised, clues[1..], lowest)
  }

  lowest
}

// Tries every way to make up a full set of clues by adding some of `rest` to `shown`.
fn search(rows: Rows, shown: [Brick], rest: [Brick], best: Int) -> Int {
  if shown.size < rows {
    var lowest = best
    for at, brick in rest {
      lowest = search(rows, shown + [brick], rest[at + 1..], lowest)
    }

    return lowest
  }

  clues = pick_clues(rows, shown)
  if clues.size < rows { return best }
  top = lowest_top(weights(rows, top_brick(rows)), List.filled(rows, 1), clues, best)
  if top < best and needs_an_unknown(rows, shown) { top } else { best }
}

fn main() -> u8 {
  for rows in min_rows..=max_rows {
    lower = bricks(rows).filter(brick => brick != top_brick(rows))
    found = search(rows, [top_brick(rows)], lower, Int.max_value())
    Console.print("{rows} rows: found {found}, and the table has {smallest_top(rows)}")
    if found != smallest_top(rows) { return 1 }
  }

  0
}
