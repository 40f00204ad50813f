// Turns a teacher's request into a sheet and a key at each level, with a file for each page.
import ./key
import ./maker { Maker, roomy_top, smallest_top }
import ./page { Page }
import ./page_file { PageFile }
import ./printout { File, Printout, Request, choose_tops, grid_for }
import ./puzzle { Puzzle }
import ./pyramid { Pyramid }
import ./repeats { Plan }
import ./sheet
import ./solver { Level }

pub fn prepare(request: Request) -> Printout {
  claim if succeeds and not request.tops.is_empty() { result.tops == request.tops }
  claim fails == any top in request.tops { top < smallest_top(request.rows) }
  claim if succeeds and request.tops.is_empty() {
    (every at in 1..result.tops.size { result.tops[at - 1] < result.tops[at] })
      and every top in result.tops {
        roomy_top(request.rows) <= top <= 3 * roomy_top(request.rows)
      }
  }

  Request { rows, paper, seed, .. } = request
  var search = Maker.new(rows, seed)
  tops = choose_tops(edit search, request)
  found = tops.map(top => search.for_lesson(top))
  plan = Plan { levels: Level.all.list(), tops, given: List.filled(tops.size, List<Pyramid>()) }
  questions = repeats.replace_all(edit search, plan, found)
  grid = grid_for(rows, tops)
  var files = List<File>()
  for place, level in Level.all {
    var number = 0
    for on_page in questions.chunks(grid.size()) {
      number += 1
      page = Page { paper, rows, grid, level, number, seed }
      puzzles = on_page.map(question => copy question[place])
      prove every question in on_page { questions.has(question) }
      prove every puzzle in puzzles {
        puzzle.pyramid.rows == rows and puzzle.solution.level() == level
      }

      files.push(File {
        name: PageFile { level, kind: :sheet, number }.name(),
        contents: sheet.draw(page, puzzles.map(puzzle => puzzle.question())).xml(),
      })

      files.push(File {
        name: PageFile { level, kind: :key, number }.name(),
        contents: key.draw(page, puzzles).xml(),
      })
    }
  }

  Printout { tops, files }
}
