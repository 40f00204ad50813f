// Marks a sheet and its key as a teacher would, from nothing but their SVG and the model.
import ./layout { check_layout }
import ./marking { follow_advice, follow_working }
import ./model { all_bricks, brick_at, fair_bottoms, is_basis, level_for, numbers_in }
import ./page { Paper }
import ./pyramid { Rows }
import ./reader { Drawn, labels_in, read_pyramids }

table level_labeled(words: Str) -> Str? {
  "Adding only"      => "adding"
  "Working backward" => "backward"
  "Using an unknown" => "unknown"
  else               => none
}

pub fn levels_named_on(svg: Str) -> List<Text> {
  labels_in(svg).filter_map(label => level_labeled(label.words).map(name => "{name}"))
}

// The sheet marks just the brick that its key calls x, if there is one. A pupil who follows the
// advice from there comes to the key's equation, and to no other.
fn check_advice(rows: Int, puzzle: Drawn, answer: Drawn) {
  lines = answer.lines.map(line => line.words)
  stuck_at = lines.find_where(line => line.starts_with("Stuck, so let ")) else {
    expect puzzle.letters.is_empty()
    return
  }

  letter = lines[stuck_at].trim_prefix("Stuck, so let ").trim_suffix(" = x.")
  expect puzzle.letters.keys() == ["x"] and puzzle.letters["x"] == answer.letters[letter]

  // The key names the two bricks beneath its equation, and has simplified it two lines later.
  pair_at = lines.find_where(line => line.cut('=').0.has('+')) else panic("it has an equation")
  left = answer.letters[lines[pair_at].cut(' ').0]
  expect follow_advice(rows, puzzle.numbers, puzzle.letters["x"])
    == [(brick_at(left.row + 1, left.place), copy lines[pair_at + 2])]
}

// A puzzle that passed, and the level that its clues call for.
pub data Marked { bottom: List<Int>, top: Int, level: Text }

pub fn mark_page(sheet: Str, key: Str, rows: Rows, paper: Paper) -> List<Marked> {
  check_layout(sheet, paper)
  check_layout(key, paper)
  puzzles = read_pyramids(sheet)
  answers = read_pyramids(key)
  expect puzzles.size == answers.size
  var marked = List<Marked>()
  for at, answer in answers {
    bottom = List.filled_by(rows, place => answer.numbers[brick_at(0, place)])
    expect bottom.all(number => number >= 1)
    expect answer.numbers == numbers_in(all_bricks(rows), bottom)

    clues = puzzles[at].numbers
    expect clues == numbers_in(clues.keys(), bottom) and is_basis(rows, clues.keys())
    expect puzzles[at].shaded() == Set.of(clues.keys())
    expect answer.shaded() == Set.of(clues.keys())
    expect puzzles[at].lines.is_empty()
    check_advice(rows, puzzles[at], answer)
    expect follow_working(clues, answer.letters, answer.lines.map(line => line.words))
      == answer.numbers

    top = answer.numbers[brick_at(rows - 1, 0)]
    marked.push(Marked { bottom, top, level: level_for(rows, clues.keys()) })
  }

  marked
}

// Where a sheet has a pyramid again, no other would do in either of the two questions: each that
// has a fair puzzle at its level has come up on that sheet, or is on another for that question.
pub fn check_repeats(sheets: [List<Marked>]) {
  var listed = Map<(Int, Text), List<List<Int>>>()
  for sheet in sheets {
    for at, marked in sheet {
      Marked { bottom, top, level } = marked
      so_far = sheet[..at].map(earlier => earlier.bottom)
      if not so_far.has(bottom) { continue }
      fair = listed.get_or_insert_by((top, level), () => fair_bottoms(bottom.size, top, level))
      expect fair.has(bottom)
      for question in 0..=at {
        if sheet[question].bottom != bottom { continue }
        taken = so_far + sheets.map(other => other[question].bottom)
        expect fair.filter(other => not taken.has(other)) == []
      }
    }
  }
}
