// Turns a teacher's request and class list into a sheet and a key for each pupil.
import markup
import ./class_file
import ./class_list { Pupil, max_pupils }
import ./key
import ./lesson { File, Handout, Lesson, Request, choose_tops, grid_for }
import ./maker { Maker, Top, is_version, roomy_top }
import ./page { Page }
import ./puzzle { Puzzle }
import ./pyramid { Rows }
import ./sheet

pub type NoRoomForClass { pub top: Top, pub rows: Rows }

// A pupil, and their puzzle for each top.
data Assignment { pupil: Pupil, puzzles: List<Puzzle> }

// The pages so far. Each sheet is in the same place as its key.
data Stacks { sheets: List<Html> = [], keys: List<Html> = [] }

pub fn prepare(request: Request, pupils: [Pupil]) -> Lesson {
  require pupils.size <= max_pupils

  Request { rows, paper, seed, .. } = request
  for top in request.tops {
    if top < roomy_top(rows) { fail NoRoomForClass { top, rows } }
  }

  var search = Maker.new(rows, seed)
  tops = choose_tops(edit search, request)
  grid = grid_for(rows, tops)
  var stacks = Stacks {}
  for Assignment { pupil, puzzles } in assign(edit search, tops, pupils) {
    var number = 0
    for on_page in puzzles.chunks(grid.size()) {
      number += 1
      page = Page { paper, rows, grid, method: pupil.level, number, seed, pupil: pupil.name }
      stacks.sheets.push(sheet.draw(page, on_page.map(puzzle => puzzle.question())))
      stacks.keys.push(key.draw(page, on_page))
    }
  }

  handout = Handout {
    sheet: File {
      name: class_file.name(:sheet),
      contents: class_file.bind(:sheet, paper, stacks.sheets),
    },
    key: File { name: class_file.name(:key), contents: class_file.bind(:key, paper, stacks.keys) },
  }

  Lesson { tops, handouts: [handout] }
}

pub fn pages_for_each(rows: Rows, tops: [Top]) -> Int {
  tops.size.ceil_div(grid_for(rows, tops).size())
}

fn assign(edit search: Maker, tops: [Top], pupils: [Pupil]) -> List<Assignment> {
  levels = pupils.map(pupil => pupil.level)
  questions = tops.map(top => search.for_class(top, levels))
  List.filled_by(pupils.size, at => Assignment {
    pupil: pupils[at],
    puzzles: questions.map(puzzles => puzzles[at]),
  })
}
