import ./pyramid { max_rows, min_rows }

test "small pyramids share a page, and tall or long-numbered ones get more room" {
  expect [3, 4, 5, 6, 7, 8].map(rows => Grid.fullest(rows, 999).size()) == [6, 4, 2, 2, 1, 1]
  expect Grid.fullest(4, 100_000) == Grid { across: 1, down: 2 }
}

test "every pyramid gets a cell of its own, inside the margins" {
  rows: Rows = each(min_rows..=max_rows)
  paper = each(Paper.all)
  fullest = Grid.fullest(rows, each(99, 1_000_000))
  count = each(1..=7)
  page = Page { paper, rows, grid: fullest.for_only(count), level: :adding, number: 1, seed: 0 }
  expect page.grid.size() >= min(count, fullest.size())
  for index in 0..page.grid.size() {
    cell = page.cell(index)
    expect margin <= cell.x and cell.right() <= paper.width - margin
    expect page.heading().bottom() <= cell.y and cell.bottom() <= paper.height - margin
    for earlier in 0..index {
      expect page.cell(earlier).right() < cell.x or page.cell(earlier).bottom() < cell.y
    }
  }
}
