// Marks the finished pages as a teacher would, from nothing but their SVG and the model.
import ./layout { check_layout }
import ./marking { follow_advice, follow_working }
import ./model { all_bricks, brick_at, is_basis, method_for, numbers_in }
import ./pyramid { max_rows, min_rows }
import ./reader { Drawn, labels_in, read_pyramids, words_around_pyramids }

table method_labeled(words: Str) -> Str? {
  "Adding only"      => "adding"
  "Working backward" => "backward"
  "Using an unknown" => "unknown"
  else               => none
}

fn methods_named_on(file: File) -> List<Text> {
  labels_in(file.svg).filter_map(label => method_labeled(label.words).map(name => "{name}"))
}

// The sheet marks just the brick that its key calls x, if there is one. A pupil who follows the
// advice from there comes to the key's equation, and to no other.
fn check_advice(rows: Int, puzzle: Drawn, answer: Drawn) {
  lines = answer.lines.map(line => line.words)
  stuck_at = lines.find_where(line => line.starts_with("Stuck, so let ")) else {
    expect puzzle.letters.is_empty()
    return
  }

  letter = lines[stuck_at].trim_prefix("Stuck, so let ").trim_suffix(" = x.")
  expect puzzle.letters.keys() == ["x"] and puzzle.letters["x"] == answer.letters[letter]

  // The key names the two bricks beneath its equation, and has simplified it two lines later.
  pair_at = lines.find_where(line => line.cut('=').0.has('+')) else panic("it has an equation")
  left = answer.letters[lines[pair_at].cut(' ').0]
  expect follow_advice(rows, puzzle.numbers, puzzle.letters["x"])
    == [(brick_at(left.level + 1, left.place), copy lines[pair_at + 2])]
}

fn mark_pages(handouts: [Handout], request: Request) {
  rows = request.rows
  var tops_by_method = Map<Text, List<Int>>()
  for handout in handouts {
    check_layout(handout.sheet.svg, request.paper)
    check_layout(handout.key.svg, request.paper)
    puzzles = read_pyramids(handout.sheet.svg)
    answers = read_pyramids(handout.key.svg)
    expect puzzles.size == answers.size
    for at, answer in answers {
      bottom = List.filled_by(rows, place => answer.numbers[brick_at(0, place)])
      expect bottom.all(number => number >= 1)
      expect answer.numbers == numbers_in(all_bricks(rows), bottom)

      clues = puzzles[at].numbers
      expect clues == numbers_in(clues.keys(), bottom) and is_basis(rows, clues.keys())
      expect puzzles[at].shaded() == Set.of(clues.keys())
      expect answer.shaded() == Set.of(clues.keys())
      expect puzzles[at].lines.is_empty()
      check_advice(rows, puzzles[at], answer)
      expect follow_working(clues, answer.letters, answer.lines.map(line => line.words))
        == answer.numbers

      method = method_for(rows, clues.keys())
      expect methods_named_on(handout.sheet) == [method]
      expect methods_named_on(handout.key) == [method]
      tops_by_method.get_or_insert(method, []).push(answer.numbers[brick_at(rows - 1, 0)])
    }
  }

  expect tops_by_method.size == 3
  for _, tops in tops_by_method { expect tops == request.tops.map(top => Int(top)) }
}

fn mark(request: Request) { mark_pages(prepare(request).handouts, request) }

test "the printed sheets and keys keep every rule" (rows: Rows, top: Top, paper: Paper, seed: Int) {
  mark(Request { tops: [max(top, roomy_top(rows))], rows, paper, seed })
}

test "so do those that run to several pages" {
  rows: Rows = each(min_rows..=max_rows)
  tops: List<Top> = List.filled_by(7, at => roomy_top(rows) + at / 2)
  mark(Request { tops, rows, paper: :a4, seed: 1 })
}

table label_and_advice(method: Method) -> (Str, Str) {
  :adding   => ("Adding only", "Start at the bottom, and add your way up to the top.")
  :backward => ("Working backward", "If you know a brick and one beneath it, subtract to find the other.")
  :unknown  => ("Using an unknown", "Add and subtract until you get stuck. Then use the brick marked x, and add up to an equation.")
}

test "each page has its own version's label and advice, and says nothing else" {
  handouts = prepare(Request { tops: [50, 60, 70], rows: 5, paper: :a4, seed: 7 }).handouts
  method = each(Method.all)
  (label, advice) = label_and_advice(method)
  pages = handouts.filter(handout => handout.sheet.name.starts_with(method.name))
  endings: List<List<Text>> = [["1)", "2)", "Seed 7 · page 1"], ["3)", "Seed 7 · page 2"]]
  expect pages.size == endings.size
  for at, handout in pages {
    rule = "Each brick is the sum of the two beneath it. Fill in the empty bricks."
    sheet_heading: List<Text> = ["Number pyramids", label, "Name", rule, advice]
    key_heading: List<Text> = [
      "Number pyramids · worked key",
      label,
      "Key",
      "The shaded bricks are the clues.",
      "The letters show one order to work in.",
    ]
    expect words_around_pyramids(handout.sheet.svg) == sheet_heading + endings[at]
    expect words_around_pyramids(handout.key.svg) == key_heading + endings[at]
  }
}

test "with no tops, it fills one page with rising tops, up to three times the table's" (
  rows: Rows,
  paper: Paper,
  seed: Int,
) {
  lowest = [16, 32, 64, 128, 256, 512][rows - min_rows]
  request = Request { tops: [], rows, paper, seed }
  Lesson { tops, handouts } = prepare(request)
  expect tops.size == [6, 4, 2, 2, 1, 1][rows - min_rows] and handouts.size == 3
  expect tops.is_sorted() and Set.of(tops).size == tops.size
  expect tops.all(top => lowest <= top <= 3 * lowest)
  mark_pages(handouts, Request { ..request, tops })
}

test "the tops that a lesson shows make it again, whoever chose them" (
  rows: Rows,
  paper: Paper,
  seed: Int,
  named: Top?,
) {
  tops: List<Top> = if named is some(top) { [max(top, roomy_top(rows))] } else { [] }
  request = Request { tops, rows, paper, seed }
  first = prepare(request)
  expect prepare(Request { ..request, tops: first.tops }) == first
}
