import ./maker { Maker, Top, max_top, next_puzzle, roomy_top }
import ./model { all_bricks, brick_at, numbers_in }
import ./page { Grid, Paper }
import ./pyramid { Rows, max_rows, min_rows }
import ./reader { read_pyramids }

fn full_page(rows: Rows, top: Top, paper: Paper) -> Page {
  Page { paper, rows, grid: Grid.fullest(rows, top), level: :unknown, number: 1, seed: 0 }
}

test "a key has every number, and a letter in each brick that wasn't a clue" {
  var search = Maker.new(4, seed: 1)
  puzzle = next_puzzle(edit search, 100, :unknown)
  drawn = copy read_pyramids(draw(full_page(4, 100, :a4), [puzzle]).xml())[0]
  expect drawn.numbers == numbers_in(all_bricks(4), puzzle.pyramid.bottom())
  expect Set.of(drawn.letters.values())
    == Set.of(all_bricks(4).filter(brick => not puzzle.clues.has(brick)))
  expect drawn.lines.map(line => line.words)
    == Working.of(puzzle.solution).lines.map(line => line.words)
}

test "the working stays in its cell, in type of at least 7 points" {
  rows: Rows = each(min_rows..=max_rows)
  top: Top = each(roomy_top(rows), 999, 9_999, max_top)
  page = full_page(rows, top, each(Paper.all))
  var search = Maker.new(rows, seed: 1)
  for _ in 0..10 {
    drawn = copy read_pyramids(draw(page, [next_puzzle(edit search, top, :unknown)]).xml())[0]
    base = drawn.frames[brick_at(0, 0)]
    for line in drawn.lines {
      expect line.size >= 25
      expect base.y + base.height <= line.y - line.size and line.y <= page.cell(0).bottom()
      expect line.x + line.words.char_count() * line.size / 2 <= page.cell(0).right()
    }
  }
}
