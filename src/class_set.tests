import ./lesson
import ./page_kind { theme }
import ./printout { pages_for_each }
import ./pyramid { Rows, max_rows, min_rows }
import ./reader { labels_in, pages_in, read_pyramids, words_around_pyramids }
import ./teacher { Marked, check_repeats, mark_page, levels_named_on }

// The names go down the alphabet, so that list order isn't sorted order.
fn class_of(levels: [Level]) -> List<Pupil> {
  List.filled_by(levels.size, at => Pupil { name: "Pupil <{99 - at}>", level: levels[at] })
}

// The spares, as a teacher finds them from the keys that follow the pupils'.
fn spares_in(keys: [Text], pages_each: Int) -> List<Pupil> {
  spares = List.filled_by(3, at => {
    [named] = levels_named_on(keys[at * pages_each]) else panic("a key has one level")
    Pupil { name: "Spare {at + 1}", level: Level.from_name(named) else panic("it's a level") }
  })

  expect Set.of(spares.map(spare => spare.level)).size == 3
  spares
}

// Marks each pupil's pages against the key with their name, and then compares the pupils. Whoever
// is handed a spare is marked as one of them.
fn mark(request: Request, listed: [Pupil], pages_each: Int, has_spares: Bool = false) {
  Printout { tops, files } = prepare(request, listed, has_spares)
  [sheet_file, key_file] = files else panic("there are two files")
  expect sheet_file.name == "class.html" and key_file.name == "class-key.html"
  expect request.tops.is_empty() or tops == request.tops
  sheets = pages_in(sheet_file.contents)
  keys = pages_in(key_file.contents)
  var pupils = copy listed
  if has_spares {
    pupils += spares_in(keys[listed.size * pages_each..], pages_each)
  }

  expect sheets.size == pupils.size * pages_each and keys.size == sheets.size
  expect pages_for_each(request.rows, tops) == pages_each

  var bottoms = List.filled(tops.size, Set<List<Int>>())
  var marks = List.filled(pupils.size, List<Marked>())
  for place, pupil in pupils {
    var question = 0
    for number in 1..=pages_each {
      at = place * pages_each + number - 1
      expect levels_named_on(sheets[at]).is_empty()
      expect levels_named_on(keys[at]) == [pupil.level.name]
      expect keys[at].contains(theme(pupil.level).color)
      around = [sheets[at], keys[at]].map(words_around_pyramids)
      expect around[0].has("Name") == (place >= listed.size)
      for words in around {
        expect words.has(pupil.name) and words.last() == "Seed {request.seed} · page {number}"
      }

      for marked in mark_page(sheets[at], keys[at], request.rows, request.paper) {
        expect marked.level == pupil.level.name and marked.top == tops[question]
        expect around.all(words => words.has("{question + 1})"))
        bottoms[question].add(marked.bottom)
        marks[place].push(marked)
        question += 1
      }
    }

    expect question == tops.size
  }

  expect bottoms.all(seen => seen.size == pupils.size)
  check_repeats(marks)
}

type Levels = List<Level> where 1 <= it.size <= 3

fn sheets_for(paper: Paper, seed: Int) -> Text {
  request = Request { tops: [500, 600], rows: 4, paper, seed }
  prepare(request, class_of(Level.all)).files[0].contents
}

// Each file is as it was, up to the end of the last pupil's pages.
fn check_pupils_unchanged(request: Request, pupils: [Pupil]) {
  plain = prepare(request, pupils)
  spared = prepare(request, pupils, has_spares: true)
  expect spared.tops == plain.tops
  for at, before in plain.files {
    expect spared.files[at].contents.starts_with(before.contents.trim_suffix("</body>\n"))
  }
}

type FewTops = List<Top> where it.size <= 3

// Pupils' pages

test "each pupil has their own fair puzzle, at their level, and the key for it" (
  rows: Rows,
  top: Top,
  paper: Paper,
  seed: Int,
  levels: Levels,
) {
  mark(Request { tops: [max(top, roomy_top(rows))], rows, paper, seed }, class_of(levels), 1)
}

test "a pupil's pages come together, and are counted from 1" {
  rows: Rows = each(min_rows..=max_rows)
  tops: List<Top> = List.filled_by(7, at => roomy_top(rows) + at / 2)
  pupils = class_of([:unknown, :adding, :backward, :adding])
  mark(Request { tops, rows, paper: :a4, seed: 1 }, pupils, [2, 2, 4, 4, 7, 7][rows - min_rows])
}

test "the paper changes the pages' size, and not their puzzles" {
  a4 = sheets_for(:a4, seed: 1)
  letter = sheets_for(:letter, seed: 1)
  expect a4.contains("@page \{ size: A4; margin: 0 }") and a4.count(`height="297.0mm"`) == 3
  expect letter.contains("@page \{ size: letter; margin: 0 }")
  expect letter.count(`height="279.4mm"`) == 3
  expect read_pyramids(a4).map(drawn => drawn.numbers)
    == read_pyramids(letter).map(drawn => drawn.numbers)
}

// So there's nowhere else for an answer to hide. The other tests read those words.
test "apart from their words and their shading, the sheets are the same whatever the puzzles" {
  outlines = [1, 2].map(seed => {
    unshaded = sheets_for(:a4, seed).replace("#e6dff5", "#ffffff")

    // Three pages have five lines and two numbered pyramids of four clues each. Two have an x.
    expect labels_in(unshaded).size == 3 * (5 + 2 * (1 + 4)) + 2
    unshaded.lines().filter(line => not line.starts_with("<text ")).join("\n")
  })

  expect outlines[0] == outlines[1]
}

// Tops

test "a full class has room on the tightest top, however often it's asked for" {
  levels = List.filled_by(40, at => Level.all[at % 3])
  mark(Request { tops: [16, 16, 17], rows: 3, paper: :letter, seed: 5 }, class_of(levels), 1)
}

test "a top below the roomy top is refused, even for one pupil" {
  rows: Rows = each(min_rows..=max_rows)
  roomy: Top = [16, 32, 64, 128, 256, 512][rows - min_rows]
  request = Request { tops: [roomy, roomy - 1], rows, paper: :a4, seed: 1 }
  expect prepare(request, class_of([:adding])) fails TopTooSmall { top, .. } and top == roomy - 1
}

test "tops are picked as for a lesson, and typing them in makes the same set" (
  rows: Rows,
  paper: Paper,
  seed: Int,
) {
  request = Request { tops: [], rows, paper, seed }
  pupils = class_of([:backward, :adding])
  picked = prepare(request, pupils)
  expect picked.tops == lesson.prepare(request).tops
  expect prepare(Request { ..request, tops: picked.tops }, pupils) == picked
}

// Spares

test "there's a fair spare at each level, with pyramids of its own and the key for them" (
  rows: Rows,
  top: Top,
  paper: Paper,
  seed: Int,
  level: Level,
) {
  request = Request { tops: [max(top, roomy_top(rows))], rows, paper, seed }
  mark(request, class_of([level]), 1, has_spares: true)
}

test "a spare's pages come together, and are counted from 1" {
  request = Request { tops: [64, 65, 64, 900, 66], rows: 5, paper: each(Paper.all), seed: 1 }
  mark(request, class_of([:unknown, :adding]), 3, has_spares: true)
}

test "a full class leaves room for the spares on the tightest top" {
  mix = List.filled_by(40, at => Level.all[at % 3])
  levels = each(mix, List.filled(40, each(Level.all)))
  request = Request { tops: [16, 16, 17], rows: 3, paper: :a4, seed: 5 }
  mark(request, class_of(levels), 1, has_spares: true)
}

test "asking for spares changes no pupil's pages" (
  rows: Rows,
  tops: FewTops,
  paper: Paper,
  seed: Int,
  levels: Levels,
) {
  roomy: List<Top> = tops.map(top => max(top, roomy_top(rows)))
  check_pupils_unchanged(Request { tops: roomy, rows, paper, seed }, class_of(levels))
}

test "asking for spares changes no pupil's pages in a full class, where pyramids are scarce" {
  request = Request { tops: List.filled(7, 16), rows: 3, paper: :a4, seed: 5 }
  check_pupils_unchanged(request, class_of(List.filled(40, each(Level.all))))
}

test "a spare's number doesn't tell its level" {
  orders = List.filled_by(50, seed => spare_seats([], seed).map(seat => seat.level))
  expect Set.of(orders).size == 6
}

test "the spares skip a number that's a pupil's name" {
  pupils = ["Spare 3", "Spare 1", "Spare 4", "Spare 20"].map(name => Pupil { name, level: :adding })
  request = Request { tops: [100], rows: 3, paper: :a4, seed: 1 }
  for file in prepare(request, pupils, has_spares: true).files {
    names = pages_in(file.contents).flat_map(words_around_pyramids)
    expect names.filter(words => words.starts_with("Spare ")).join("|")
      == "Spare 3|Spare 1|Spare 4|Spare 20|Spare 2|Spare 5|Spare 6"
  }
}

// Repeats

test "in a crowded class, no pupil or spare has a pyramid twice while another is free" {
  mix = List.filled_by(40, at => Level.all[at % 3])
  levels = each(mix, List.filled(40, Level.unknown), List.filled(25, Level.adding))
  request = Request { tops: List.filled(12, 16), rows: 3, paper: :a4, seed: each(1..=3) }
  mark(request, class_of(levels), 2, has_spares: true)
}

test "a class that uses most of a four-row top's pyramids has no repeat while another is free" {
  request = Request { tops: List.filled(16, 32), rows: 4, paper: :a4, seed: 1 }
  mark(request, class_of(List.filled_by(40, at => Level.all[at % 3])), 4, has_spares: true)
}
