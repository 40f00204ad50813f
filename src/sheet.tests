import ./model { all_bricks, brick_at, numbers_in }
import ./page { Grid }
import ./page_kind { Owner, theme }
import ./pyramid { Brick }
import ./reader { labels_in, read_pyramids, words_around_pyramids }

fn page_for(level: Level, number: Int) -> Page {
  Page { paper: :a4, rows: 3, grid: Grid { across: 1, down: 2 }, level, number, seed: 7 }
}

fn unmarked(clues: Map<Brick, Int>) -> Question { Question { clues, unknown: none } }

test "each clue is drawn in its own brick, and the other bricks are empty" {
  corners = numbers_in([brick_at(0, 0), brick_at(0, 2), brick_at(2, 0)], [3, 5, 4])
  edge = numbers_in([brick_at(0, 0), brick_at(1, 0), brick_at(2, 0)], [9, 1, 6])
  drawn = read_pyramids(draw(page_for(:backward, 1), [unmarked(corners), unmarked(edge)]).xml())
  expect drawn.map(pyramid => pyramid.numbers) == [corners, edge]
  for pyramid in drawn {
    expect Set.of(pyramid.frames.keys()) == Set.of(all_bricks(3))
    expect pyramid.letters.is_empty() and pyramid.lines.is_empty()
  }
}

test "a later page has its label and seed, and goes on numbering the pyramids" {
  clues = numbers_in(all_bricks(3)[..3], [3, 5, 4])
  words = labels_in(draw(page_for(:adding, 2), [unmarked(clues)]).xml()).map(label => label.words)
  expect words.has("Adding only") and words.has("3)") and words.has("Seed 7 · page 2")
}

test "a class's sheet says whose it is, and has no label or color that tells its level" {
  (owner, name_words) = each(
    (Owner.pupil("Ada"), "Ada|Number pyramids"),
    (Owner.spare(2), "Spare 2|Number pyramids|Name"),
  )
  (level, shown) = each(
    (Level.adding, [brick_at(0, 0), brick_at(0, 1), brick_at(0, 2)]),
    (Level.backward, [brick_at(2, 0), brick_at(0, 0), brick_at(0, 1)]),
    (Level.unknown, [brick_at(2, 0), brick_at(0, 0), brick_at(0, 2)]),
  )
  unknown: Brick? = if level is :unknown { brick_at(0, 1) } else { none }
  question = Question { clues: numbers_in(shown, [3, 5, 4]), unknown }
  svg = draw(Page { ..page_for(level, 2), owner }, [question]).into_text()
  rule_text = "Each brick is the sum of the two beneath it. Fill in the empty bricks."
  expect words_around_pyramids(svg).join("|")
    == "{name_words}|{rule_text}|{advice(level)}|3)|Seed 7 · page 2"

  colors = Set.of(svg.split('#').list()[1..].map(rest => "#{rest[..6]}"))
  expect colors.keys().sorted().join(" ") == "#1f2933 #5b3f9e #66717c #d3d8de #e6dff5 #ffffff"
  expect not svg.contains(theme(level).label)
}

test "a spare is laid out like a pupil's sheet, with a line to write a name on" {
  question = unmarked(numbers_in(all_bricks(3)[..3], [3, 5, 4]))
  [named, spare] = [Owner.pupil("Spare 1"), Owner.spare(1)].map(owner => {
    draw(Page { ..page_for(:adding, 2), owner }, [question]).into_text()
  }) else panic("there are two")

  [word, line] = spare.lines().filter(tag => not named.contains(tag)) else panic("two more tags")
  expect word.ends_with(">Name</text>") and line.starts_with("<line ")
  expect spare.replace("{word}\n{line}\n", "") == named
}
