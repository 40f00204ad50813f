// Measures what's drawn on a page, as it would be printed in Arial.
import ./key
import ./maker { Maker, Top, max_top, next_puzzle, roomy_top }
import ./model { brick_at }
import ./page { Grid, Page, Paper }
import ./pyramid { Rows, max_rows, min_rows }
import ./reader { Drawn, Frame, Label, labels_in, read_pyramids, words_around_pyramids }
import ./sheet
import ./solver { Level }

// Seven points, in tenths of a millimeter.
const smallest_type = 25

// Most printers can't reach the outer centimeter.
const unprintable = 100

data Bounds { left: Int, top: Int, right: Int, bottom: Int }

fn Bounds.holds(self, inner: Bounds) -> Bool {
  @left <= inner.left and inner.right <= @right and @top <= inner.top and inner.bottom <= @bottom
}

fn Bounds.overlaps(self, other: Bounds) -> Bool {
  @left < other.right and other.left < @right and @top < other.bottom and other.top < @bottom
}

// In thousandths of the font size. A letter takes the width of the widest in its group.
fn char_width(char: Char) -> Int {
  match char {
    ' ' | '.' | ',' | '′' | 'i' | 'j' | 'l' => 278
    '(' | ')' | '·' | 'f' | 'r' | 't' => 333
    '+' | '−' | '=' | '÷' => 584
    'M' | 'm' | 'w' => 833
    'W' => 944
    'A'..='Z' => 778
    '李' => 1000
    '@' => 1015
    'Щ' => 1020
    '😀' => 1245
    else => 556
  }
}

// From the baseline up to the height of a capital. Right-to-left text starts at its right end.
fn text_bounds(label: Label) -> Bounds {
  width = (label.words.char_list().sum(char_width) * label.size).ceil_div(1000)
  left = match (label.anchor[..], label.is_right_to_left) {
    ("middle", _) => label.x - width / 2
    ("end", false) | ("start", true) => label.x - width
    else => label.x
  }

  Bounds { left, top: label.y - label.size * 72 / 100, right: left + width, bottom: label.y }
}

fn brick_bounds(frame: Frame) -> Bounds {
  Frame { x, y, width, height, .. } = frame
  Bounds { left: x, top: y, right: x + width, bottom: y + height }
}

fn check_stacking(drawn: Drawn) {
  for brick, frame in drawn.frames {
    if brick.row == 0 { continue }
    left = drawn.frames[brick_at(brick.row - 1, brick.place)]
    right = drawn.frames[brick_at(brick.row - 1, brick.place + 1)]
    expect left.x + left.width == right.x and frame.y + frame.height == left.y

    // It's centered on the joint. An odd width has to be rounded, one way or the other.
    expect (2 * frame.x + frame.width - 2 * right.x).abs() == frame.width % 2
  }
}

// Everything is on the paper, no text runs into another or across a brick's edge, and each brick
// rests on the two beneath it.
pub fn check_layout(svg: Str, paper: Paper) {
  printable = Bounds {
    left: unprintable,
    top: unprintable,
    right: paper.width - unprintable,
    bottom: paper.height - unprintable,
  }

  pyramids = read_pyramids(svg)
  for drawn in pyramids { check_stacking(drawn) }
  walls = pyramids.flat_map(drawn => drawn.frames.values().map(brick_bounds))
  for at, brick in walls {
    expect printable.holds(brick) and not walls[..at].any(other => other.overlaps(brick))
  }

  labels = labels_in(svg)
  texts = labels.map(text_bounds)
  for at, text in texts {
    expect labels[at].size >= smallest_type and printable.holds(text)
    expect walls.all(brick => brick.holds(text) or not brick.overlaps(text))
    expect texts[..at].find_where(other => other.overlaps(text)).map(other => labels[other]) is none
  }
}

test "the longest numbers fit their bricks, on every grid of every height and paper" {
  rows: Rows = each(min_rows..=max_rows)
  top: Top = each(roomy_top(rows), 999, 9_999, max_top)
  var search = Maker.new(rows, seed: 1)
  puzzles = search.for_lesson(top)
  fullest = Grid.fullest(rows, top)
  for paper in Paper.all {
    for grid in Set.of(List.filled_by(fullest.size(), fewer => fullest.for_only(fewer + 1))) {
      for level in Level.all {
        page = Page { paper, rows, grid, level, number: 1, seed: 0 }
        puzzle = puzzles[Int(level)]
        check_layout(sheet.draw(page, List.filled(grid.size(), puzzle.question())).xml(), paper)
        check_layout(key.draw(page, List.filled(grid.size(), puzzle)).xml(), paper)
      }
    }
  }
}

test "the mark is as large as the advice, and leaves room for a number as large as the clues" {
  rows: Rows = each(min_rows..=max_rows)
  top: Top = each(roomy_top(rows), 999, 9_999, max_top)
  var search = Maker.new(rows, seed: 1)
  var question = next_puzzle(edit search, top, :unknown).question()

  // No answer is longer than the top.
  question.clues[question.unknown else panic("it has a mark")] = top
  fullest = Grid.fullest(rows, top)
  for paper in Paper.all {
    for grid in Set.of(List.filled_by(fullest.size(), fewer => fullest.for_only(fewer + 1))) {
      page = Page { paper, rows, grid, level: :unknown, number: 1, seed: 0 }
      svg = sheet.draw(page, [question]).xml()
      check_layout(svg, paper)
      [advice, mark] = labels_in(svg).filter(label => label.words.has('x')) else panic("two x's")
      expect mark.words == "x" and mark.size >= advice.size
    }
  }
}

test "a name is shown as written, and the longest fits, on a sheet and on its key" {
  (rows, level): (Rows, Level) = (3, each(Level.all))
  var search = Maker.new(rows, seed: 1)
  puzzle = next_puzzle(edit search, 100, level)
  longest = ["W", "@", "m", "o", "Щ", "李", "😀", "&"].map(letter => letter.repeat(40))
  for name in longest + ["J", `Tom & <Jo> "O'Neil" &amp;`] {
    for paper in Paper.all {
      grid = Grid.fullest(rows, 100)
      page = Page { paper, rows, grid, level, number: 1, seed: 0, owner: :pupil(name) }
      for svg in [sheet.draw(page, [puzzle.question()]), key.draw(page, [puzzle])] {
        check_layout(svg.text(), paper)
        expect words_around_pyramids(svg.text()).has(name)
      }
    }
  }
}

test "a name runs in the direction of its first letter, and ends up at the top right" {
  // Hebrew and Arabic, their presentation forms, Syriac, Thaana, N'Ko, Hanifi Rohingya and Adlam.
  right_to_left =
    "\u{5e0}\u{639}\u{fb2a}\u{fefb}\u{710}\u{780}\u{7ca}\u{10d00}\u{1e900}".char_list()
  first = each(right_to_left + "AéЩԱअ李ｱ𠮷".char_list())
  opening = each("", "'", "2. ", "\u{663} ", "😀")
  rest = each(".", " Ada", " \u{5db}.", "W".repeat(36))
  name = "{opening}{first}{rest}"

  var search = Maker.new(3, seed: 1)
  [puzzle] = search.for_class(100, [:adding], []) else panic("there's one sheet")
  grid = Grid.fullest(3, 100)
  page = Page { paper: :a4, rows: 3, grid, level: :adding, number: 1, seed: 0, owner: :pupil(name) }

  for svg in [sheet.draw(page, [puzzle.question()]), key.draw(page, [puzzle])] {
    check_layout(svg.text(), page.paper)
    [shown] = labels_in(svg.text()).filter(label => label.words == name) else panic("one name")
    expect shown.is_right_to_left == right_to_left.has(first)
    expect text_bounds(shown).right == page.heading().right() and shown.y < 200
  }
}
