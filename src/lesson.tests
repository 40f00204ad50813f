// Marks the finished pages as a teacher would, from nothing but their SVG and the model.
import ./layout { check_layout }
import ./model { all_bricks, brick_at, is_basis, method_for, numbers_in }
import ./pyramid { Brick, max_rows, min_rows }
import ./reader { Drawn, labels_in, read_pyramids, words_around_pyramids }

// Works out one side of an equation, such as "(2x + 4) + 7", "E + F" or "24 ÷ 3".
fn evaluate(side: Str, drawn: Drawn, x: Int) -> Int {
  var total = 0, sign = "+"
  for word in side.words() {
    if word is "+" | "−" | "÷" {
      sign = word
      continue
    }

    term = word.trim_prefix("(").trim_suffix(")")
    value = if drawn.letters.get(term) is some(brick) {
      drawn.numbers[brick]
    } else if term == "x" {
      x
    } else if term.strip_suffix("x") is some(count) {
      x * (count.to_int() else panic("not a multiple of x"))
    } else {
      term.to_int() else panic("not a number")
    }

    if sign == "÷" { expect total % value == 0 }
    total = if sign == "+" {
      total + value
    } else if sign == "−" {
      total - value
    } else {
      total / value
    }
  }

  total
}

// The calculations that would give this brick, from two known bricks that touch it.
fn ways_to_find(brick: Brick, known: Map<Brick, Int>) -> List<Text> {
  var ways = List<Text>()
  for above in all_bricks(max_rows).filter(other => other.level > 0) {
    left = brick_at(above.level - 1, above.place)
    right = brick_at(above.level - 1, above.place + 1)
    for (found, first, sign, second) in [
      (above, left, "+", right),
      (left, above, "−", right),
      (right, above, "−", left),
    ] {
      if found == brick and known.has(first) and known.has(second) {
        ways.push("{known[first]} {sign} {known[second]}")
      }
    }
  }

  ways
}

// Follows the working from the clues, a line at a time, and returns the numbers that it finds.
fn follow_working(clues: Map<Brick, Int>, drawn: Drawn) -> Map<Brick, Int> {
  var known = copy clues, in_terms_of_x = Set<Brick>(), x = 0
  for line in drawn.lines {
    if line.words.strip_prefix("Stuck, so let ") is some(rest) {
      brick = drawn.letters[rest.trim_suffix(" = x.")]
      expect not known.has(brick)
      expect all_bricks(max_rows).all(gap => known.has(gap) or ways_to_find(gap, known).is_empty())
      in_terms_of_x.add(brick)
      x = drawn.numbers[brick]
      continue
    }

    sides = line.words.trim_prefix("So ").trim_suffix(".").split_text(" = ").list()
    expect Set.of(sides.map(side => evaluate(side, drawn, x))).size == 1
    brick = drawn.letters.get(sides[0]) else continue
    if line.words.starts_with("So ") {
      expect in_terms_of_x.has(brick)
      known[brick] = x
    } else if line.words.contains("x") {
      for below in [brick.place, brick.place + 1].map(place => brick_at(brick.level - 1, place)) {
        expect known.has(below) or in_terms_of_x.has(below)
      }

      in_terms_of_x.add(brick)
    } else {
      expect not known.has(brick) and ways_to_find(brick, known).has(sides[1])
      known[brick] = drawn.numbers[brick]
    }
  }

  known
}

table method_labeled(words: Str) -> Str? {
  "Adding only"      => "adding"
  "Working backward" => "backward"
  "Using an unknown" => "unknown"
  else               => none
}

fn methods_named_on(file: File) -> List<Text> {
  labels_in(file.svg).filter_map(label => method_labeled(label.words).map(name => "{name}"))
}

fn mark_pages(handouts: [Handout], request: Request) {
  rows = request.rows
  var tops_by_method = Map<Text, List<Int>>()
  for handout in handouts {
    check_layout(handout.sheet.svg, request.paper)
    check_layout(handout.key.svg, request.paper)
    puzzles = read_pyramids(handout.sheet.svg)
    answers = read_pyramids(handout.key.svg)
    expect puzzles.size == answers.size
    for at, answer in answers {
      bottom = List.filled_by(rows, place => answer.numbers[brick_at(0, place)])
      expect bottom.all(number => number >= 1)
      expect answer.numbers == numbers_in(all_bricks(rows), bottom)

      clues = puzzles[at].numbers
      expect clues == numbers_in(clues.keys(), bottom) and is_basis(rows, clues.keys())
      expect puzzles[at].shaded() == Set.of(clues.keys())
      expect answer.shaded() == Set.of(clues.keys())
      expect puzzles[at].letters.is_empty() and puzzles[at].lines.is_empty()
      expect follow_working(clues, answer) == answer.numbers

      method = method_for(rows, clues.keys())
      expect methods_named_on(handout.sheet) == [method]
      expect methods_named_on(handout.key) == [method]
      tops_by_method.get_or_insert(method, []).push(answer.numbers[brick_at(rows - 1, 0)])
    }
  }

  expect tops_by_method.size == 3
  for _, tops in tops_by_method { expect tops == request.tops.map(top => Int(top)) }
}

fn mark(request: Request) { mark_pages(prepare(request).handouts, request) }

test "the printed sheets and keys keep every rule" (rows: Rows, top: Top, paper: Paper, seed: Int) {
  mark(Request { tops: [max(top, roomy_top(rows))], rows, paper, seed })
}

test "so do those that run to several pages" {
  rows: Rows = each(min_rows..=max_rows)
  tops: List<Top> = List.filled_by(7, at => roomy_top(rows) + at / 2)
  mark(Request { tops, rows, paper: :a4, seed: 1 })
}

table label_and_advice(method: Method) -> (Str, Str) {
  :adding   => ("Adding only", "Start at the bottom, and add your way up to the top.")
  :backward => ("Working backward", "If you know a brick and one beneath it, subtract to find the other.")
  :unknown  => ("Using an unknown", "Add and subtract until you get stuck. Then call an empty brick x, and add up to an equation.")
}

test "each page has its own version's label and advice, and says nothing else" {
  handouts = prepare(Request { tops: [50, 60, 70], rows: 5, paper: :a4, seed: 7 }).handouts
  method = each(Method.all)
  (label, advice) = label_and_advice(method)
  pages = handouts.filter(handout => handout.sheet.name.starts_with(method.name))
  endings: List<List<Text>> = [["1)", "2)", "Seed 7 · page 1"], ["3)", "Seed 7 · page 2"]]
  expect pages.size == endings.size
  for at, handout in pages {
    rule = "Each brick is the sum of the two beneath it. Fill in the empty bricks."
    sheet_heading: List<Text> = ["Number pyramids", label, "Name", rule, advice]
    key_heading: List<Text> = [
      "Number pyramids · worked key",
      label,
      "Key",
      "The shaded bricks are the clues.",
      "The letters show one order to work in.",
    ]
    expect words_around_pyramids(handout.sheet.svg) == sheet_heading + endings[at]
    expect words_around_pyramids(handout.key.svg) == key_heading + endings[at]
  }
}

test "with no tops, it fills one page with rising tops, up to three times the table's" (
  rows: Rows,
  paper: Paper,
  seed: Int,
) {
  lowest = [16, 32, 64, 128, 256, 512][rows - min_rows]
  request = Request { tops: [], rows, paper, seed }
  Lesson { tops, handouts } = prepare(request)
  expect tops.size == [6, 4, 2, 2, 1, 1][rows - min_rows] and handouts.size == 3
  expect tops.is_sorted() and Set.of(tops).size == tops.size
  expect tops.all(top => lowest <= top <= 3 * lowest)
  mark_pages(handouts, Request { ..request, tops })
}
