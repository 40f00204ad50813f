// Picks clues by exact elimination. Each brick is a combination of the bottom row, so a set of
// clues is a set of linear equations. All of the arithmetic is in whole numbers.
import ./pyramid { Brick, Rows }

// A revealed brick. Adding `nudge` to the bottom row changes this clue and none of the others, and
// every change of whole numbers that does so is a multiple of it.
pub data Clue { brick: Brick, nudge: List<Int> }

// How many times each brick of the bottom row counts toward this one: a row of Pascal's triangle.
pub fn weights(rows: Rows, brick: Brick) -> List<Int> {
  require brick.is_within(rows)

  var counts = List.filled(rows, 0), binomial = 1
  for step in 0..=brick.row {
    counts[brick.place + step] = binomial
    binomial = binomial * (brick.row - step) / (step + 1)
  }

  counts
}

pub fn weighted_sum(counts: [Int], row: [Int]) -> Int {
  require counts.size == row.size

  var total = 0
  for at, count in counts { total += count * row[at] }
  total
}

// Goes through the candidates in order, and keeps each that isn't a combination of those already
// kept. If it keeps one for each row, they determine the whole pyramid.
pub fn pick_clues(rows: Rows, candidates: [Brick]) -> List<Clue> {
  // These span the changes to the bottom row that none of the clues would notice.
  var unnoticed = List.filled_by(rows, at => weights(rows, Brick { row: 0, place: at }))
  var clues = List<Clue>()
  for brick in candidates {
    counts = weights(rows, brick)
    at = unnoticed.find_where(nudge => weighted_sum(counts, nudge) != 0) else continue
    pivot = unnoticed.remove(at)
    for edit nudge in unnoticed { eliminate(edit nudge, pivot, counts) }
    for edit clue in clues { eliminate(edit clue.nudge, pivot, counts) }
    clues.push(Clue { brick, nudge: pivot })
  }

  clues
}

// Mixes in enough of the pivot that the nudge leaves alone the brick with these weights, and
// reduces it to lowest terms.
fn eliminate(edit nudge: [Int], pivot: [Int], counts: [Int]) {
  pivot_effect = weighted_sum(counts, pivot)
  nudge_effect = weighted_sum(counts, nudge)
  var divisor = 0
  for at in 0..nudge.size {
    nudge[at] = nudge[at] * pivot_effect - pivot[at] * nudge_effect
    divisor = divisor.gcd(nudge[at])
  }

  for edit change in nudge { change /= divisor }
}
