// Draws the teacher's key: each pyramid filled in, above its working.
import markup
import ./drawing { Area, Style, Wall, gray, ink, text }
import ./page { Page }
import ./page_kind { Theme }
import ./puzzle { Puzzle }
import ./working { Line, Working }

const max_font_size = 46
const min_letter_size = 26

// These are percentages of the font size. An SVG can't measure text, so the width is a safe guess.
const line_height = 140
const char_width = 56
const column_gap = 150

pub fn draw(page: Page, puzzles: [Puzzle]) -> Html {
  proved require every puzzle in puzzles {
    puzzle.pyramid.rows == page.rows and puzzle.solution.level() == page.level
  }

  look = page.look(:key)
  cells = List.filled_by(puzzles.size, at => draw_puzzle(page.cell(at), look.theme, puzzles[at]))
  page.finish(look, draw_heading(page), cells)
}

fn draw_heading(page: Page) -> Html {
  area = page.heading()
  stamp = Style { size: 80, color: gray, anchor: :end, weight: :bold }
  Html.join([
    text(area.right(), area.y + 115, "Key", stamp),
    text(area.x, area.y + 230, "The shaded bricks are the clues.", Style { size: 40 }),
    text(area.x, area.y + 290, "The letters show one order to work in.", Style { size: 40 }),
  ])
}

fn draw_puzzle(cell: Area, colors: Theme, puzzle: Puzzle) -> Html {
  worked = Working.of(puzzle.solution)
  wall = Wall.within(Area { ..cell, height: cell.height * 2 / 5 }, puzzle.pyramid.rows)
  size = min(wall.number_size(puzzle.pyramid.top()), wall.brick_height * 2 / 5)
  var parts: List<Html> = [wall.draw(puzzle.clues.keys(), colors.tint)]
  for brick, number in puzzle.solution.numbers {
    color = if puzzle.clues.has(brick) { ink } else { colors.color }
    parts.push(wall.write(brick, number, Style { size, color, weight: :bold }))
  }

  letter_size = max(wall.brick_height / 4, min_letter_size)
  for brick, letter in worked.letters {
    parts.push(wall.write_in_corner(brick, letter, Style { size: letter_size }))
  }

  parts.push(draw_lines(cell.below(wall.bottom() + 30), worked.lines, colors.color))
  Html.join(parts)
}

// Sets the lines in the deepest columns that allow the largest type.
fn draw_lines(area: Area, lines: [Line], accent: Str) -> Html {
  depths = List.filled_by(lines.size, fewer => lines.size - fewer)
  depth = depths.max_by(tried => (font_size(area, lines, tried), tried)) else panic("it has lines")
  size = font_size(area, lines, depth)

  var parts = List<Html>(), x = area.x
  for column in lines.chunks(depth) {
    for at, line in column {
      style = match line.voice {
        :arithmetic => Style { size }
        :algebra => Style { size, color: accent }
        :remark => Style { size, color: accent, weight: :bold }
      }

      parts.push(text(x, area.y + (at + 1) * size * line_height / 100, line.words, style))
    }

    x += size * (column_width(column) + column_gap) / 100
  }

  Html.join(parts)
}

// The largest type that fits the area, with this many lines to a column.
fn font_size(area: Area, lines: [Line], depth: Int) -> Int {
  width = lines.chunks(depth).map(column => column_width(column) + column_gap).sum() - column_gap
  min(max_font_size, min(100 * area.width / width, 100 * area.height / (depth * line_height)))
}

fn column_width(column: [Line]) -> Int {
  longest = column.map(line => line.words.char_count()).max() else panic("a column has lines")
  longest * char_width
}
