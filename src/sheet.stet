// Draws the pupil's sheet. It's given only the questions, so it has no answers to give away.
import markup
import ./drawing { Area, Style, Wall, faint, gray, rule, text }
import ./page { Page }
import ./page_kind { Look, Theme }
import ./puzzle { Question }
import ./pyramid { Rows }
import ./solver { Level, is_honest }

const line_spacing = 90
const min_mark_size = 44

table advice(level: Level) -> Str {
  :adding   => "Start at the bottom, and add your way up to the top."
  :backward => "If you know a brick and one beneath it, subtract to find the other."
  :unknown  => "Add and subtract until you get stuck. Then use the brick marked x, and add up to an equation."
}

pub fn draw(page: Page, questions: [Question]) -> Html {
  // The page's label is honest about every pyramid on it.
  proved require every question in questions { is_honest(page.level, page.rows, question.clues) }

  // Every pyramid that needs an unknown has a mark, and no other does.
  proved require every question in questions {
    (question.unknown is not none) == (page.level is :unknown)
  }

  look = page.look(:sheet)
  cells = List.filled_by(questions.size, at => {
    draw_puzzle(page.cell(at), page.rows, look.theme, questions[at])
  })

  page.finish(look, draw_heading(page, look), cells)
}

fn draw_heading(page: Page, look: Look) -> Html {
  area = page.heading()
  rule_text = "Each brick is the sum of the two beneath it. Fill in the empty bricks."
  name_line: Html = if look.has_name_line { draw_name_line(area) } else { "" }
  Html.join([
    name_line,
    text(area.x, area.y + 230, rule_text, Style { size: 40 }),
    text(area.x, area.y + 290, advice(page.level), Style { size: 40 }),
  ])
}

fn draw_name_line(area: Area) -> Html {
  Html.join([
    text(area.right() - 640, area.y + 110, "Name", Style { size: 38, color: gray, anchor: :end }),
    rule(area.right() - 620, area.y + 115, 620, gray, 2),
  ])
}

// A pyramid, above lines for the pupil's working.
fn draw_puzzle(cell: Area, rows: Rows, colors: Theme, question: Question) -> Html {
  Question { clues, unknown } = question
  wall = Wall.within(Area { ..cell, height: cell.height * 3 / 5 }, rows)
  largest = clues.values().max() else panic("a puzzle has clues")
  style = Style { size: wall.number_size(largest), weight: :bold }
  var parts: List<Html> = [wall.draw(clues.keys(), colors.tint)]
  for brick, number in clues { parts.push(wall.write(brick, number, style)) }
  if unknown is some(brick) {
    mark = Style {
      size: max(wall.brick_height / 3, min_mark_size),
      color: colors.color,
      weight: :bold,
    }

    parts.push(wall.write_in_corner(brick, "x", mark))
  }

  for y in wall.bottom() + line_spacing + 20..=cell.bottom() by line_spacing {
    parts.push(rule(cell.x, y, cell.width, faint, 2))
  }

  Html.join(parts)
}
