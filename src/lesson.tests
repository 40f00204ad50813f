import ./page { Paper }
import ./printout { pairs_in }
import ./pyramid { Rows, max_rows, min_rows }
import ./reader { words_around_pyramids }
import ./teacher { Marked, check_repeats, mark_page, levels_named_on }

fn mark_pages(made: Printout, request: Request) {
  rows = request.rows
  var sheets = Map<Text, List<Marked>>()
  for pair in pairs_in(made) {
    for marked in mark_page(pair.sheet.contents, pair.key.contents, rows, request.paper) {
      expect levels_named_on(pair.sheet.contents) == [marked.level]
      expect levels_named_on(pair.key.contents) == [marked.level]
      sheets.get_or_insert(marked.level, []).push(marked)
    }
  }

  expect sheets.size == 3
  for _, puzzles in sheets {
    expect puzzles.map(marked => marked.top) == request.tops.map(top => Int(top))
  }

  check_repeats(sheets.values())
}

fn mark(request: Request) { mark_pages(prepare(request), request) }

table label_and_advice(level: Level) -> (Str, Str) {
  :adding   => ("Adding only", "Start at the bottom, and add your way up to the top.")
  :backward => ("Working backward", "If you know a brick and one beneath it, subtract to find the other.")
  :unknown  => ("Using an unknown", "Add and subtract until you get stuck. Then use the brick marked x, and add up to an equation.")
}

// How far each top is above the smallest.
type Margin = Int where 0 <= it <= 2
type Margins = List<Margin> where 1 <= it.size <= 8

// Pages

test "the printed sheets and keys keep every rule" (rows: Rows, top: Top, paper: Paper, seed: Int) {
  mark(Request { tops: [max(top, roomy_top(rows))], rows, paper, seed })
}

test "sheets and keys that run to several pages keep every rule" {
  rows: Rows = each(min_rows..=max_rows)
  tops: List<Top> = List.filled_by(7, at => roomy_top(rows) + at / 2)
  mark(Request { tops, rows, paper: :a4, seed: 1 })
}

test "each page has its own level's label and advice, and says nothing else" {
  made = prepare(Request { tops: [50, 60, 70], rows: 5, paper: :a4, seed: 7 })
  level = each(Level.all)
  (label, advice) = label_and_advice(level)
  pages = pairs_in(made).filter(pair => pair.sheet.name.starts_with(level.name))
  endings: List<List<Text>> = [["1)", "2)", "Seed 7 · page 1"], ["3)", "Seed 7 · page 2"]]
  expect pages.size == endings.size
  for at, pair in pages {
    rule = "Each brick is the sum of the two beneath it. Fill in the empty bricks."
    sheet_heading: List<Text> = ["Number pyramids", label, "Name", rule, advice]
    key_heading: List<Text> = [
      "Number pyramids · worked key",
      label,
      "Key",
      "The shaded bricks are the clues.",
      "The letters show one order to work in.",
    ]
    expect words_around_pyramids(pair.sheet.contents) == sheet_heading + endings[at]
    expect words_around_pyramids(pair.key.contents) == key_heading + endings[at]
  }
}

// Tops

test "with no tops, a lesson fills one page with rising tops, up to three times the roomy top" (
  rows: Rows,
  paper: Paper,
  seed: Int,
) {
  lowest = [16, 32, 64, 128, 256, 512][rows - min_rows]
  request = Request { tops: [], rows, paper, seed }
  made = prepare(request)
  tops = made.tops
  expect tops.size == [6, 4, 2, 2, 1, 1][rows - min_rows] and made.files.size == 6
  expect tops.is_sorted() and Set.of(tops).size == tops.size
  expect tops.all(top => lowest <= top <= 3 * lowest)
  mark_pages(made, Request { ..request, tops })
}

test "the tops that a lesson shows make it again, whoever chose them" (
  rows: Rows,
  paper: Paper,
  seed: Int,
  named: Top?,
) {
  tops: List<Top> = if named is some(top) { [max(top, roomy_top(rows))] } else { [] }
  request = Request { tops, rows, paper, seed }
  first = prepare(request)
  expect prepare(Request { ..request, tops: first.tops }) == first
}

// Repeats

test "where pyramids are scarce, a sheet repeats one only if no other is free" (
  is_tall: Bool,
  margins: Margins,
  seed: Int,
) {
  rows: Rows = if is_tall { 4 } else { 3 }
  tops: List<Top> = margins.map(margin => smallest_top(rows) + margin)
  mark(Request { tops, rows, paper: :a4, seed })
}

test "a sheet with more questions than pyramids repeats one only if no other is free" {
  (rows, top, count): (Rows, Top, Size) = each((3, 6, 6), (3, 10, 18), (4, 11, 8), (4, 14, 20))
  mark(Request { tops: List.filled(count, top), rows, paper: :a4, seed: each(1..=3) })
}

// Twelve pyramids under 26 can need an unknown. The search is bounded, so finding them all depends
// on the seed: twelve tops of 26 get only 11 with seed 102.
test "on five rows with seed 1, a sheet repeats a pyramid only after using every free one" {
  mark(Request { tops: List.filled(13, 26), rows: 5, paper: :a4, seed: 1 })
}
