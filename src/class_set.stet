// Turns a teacher's request and class list into a sheet and a key for each pupil.
import markup
import ./class_file
import ./class_list { Pupil, max_pupils }
import ./key
import ./lesson { File, Handout, Lesson, Request, choose_tops, grid_for }
import ./maker { Maker, Top, is_version, roomy_top }
import ./page { Grid, Owner, Page }
import ./puzzle { Puzzle }
import ./pyramid { Rows }
import ./sheet

pub type NoRoomForClass { pub top: Top, pub rows: Rows }

// A pupil, and their puzzle for each top.
data Assignment { pupil: Pupil, puzzles: List<Puzzle> }

// The pages so far. Each sheet is in the same place as its key.
data Stacks { sheets: List<Html> = [], keys: List<Html> = [] }

pub fn prepare(request: Request, pupils: [Pupil]) -> Lesson {
  require pupils.size <= max_pupils
  claim fails == any top in request.tops { top < roomy_top(request.rows) }
  claim if succeeds and not request.tops.is_empty() { result.tops == request.tops }
  claim if succeeds and request.tops.is_empty() {
    (every at in 1..result.tops.size { result.tops[at - 1] < result.tops[at] })
      and every top in result.tops {
        roomy_top(request.rows) <= top <= 3 * roomy_top(request.rows)
      }
  }

  Request { rows, paper, seed, .. } = request
  for top in request.tops {
    if top < roomy_top(rows) { fail NoRoomForClass { top, rows } }
  }

  var search = Maker.new(rows, seed)
  tops = choose_tops(edit search, request)
  assignments = assign(edit search, tops, pupils)
  Stacks { sheets, keys } = draw_class(Request { ..request, tops }, pupils, assignments)
  handout = Handout {
    sheet: File { name: class_file.name(:sheet), contents: class_file.bind(:sheet, paper, sheets) },
    key: File { name: class_file.name(:key), contents: class_file.bind(:key, paper, keys) },
  }

  Lesson { tops, handouts: [handout] }
}

pub fn pages_for_each(rows: Rows, tops: [Top]) -> Int {
  tops.size.ceil_div(grid_for(rows, tops).size())
}

// Each pupil has one puzzle for each top, at the level beside their name.
spec fn suits(assignments: [Assignment], pupils: [Pupil], rows: Rows, tops: [Top]) -> Bool {
  assignments.size == pupils.size and every at, assignment in assignments {
    assignment.pupil == pupils[at]
      and assignment.puzzles.size == tops.size
      and every question, puzzle in assignment.puzzles {
        is_version(puzzle, rows, tops[question], pupils[at].level)
      }
  }
}

// No two pupils have the same pyramid for the same question.
spec fn cannot_copy(assignments: [Assignment]) -> Bool {
  every at, one in assignments {
    every other in assignments[..at] {
      every question in 0..min(one.puzzles.size, other.puzzles.size) {
        one.puzzles[question].pyramid != other.puzzles[question].pyramid
      }
    }
  }
}

fn assign(edit search: Maker, tops: [Top], pupils: [Pupil]) -> List<Assignment> {
  claim suits(result, pupils, old search.rows, tops)
  claim cannot_copy(result)

  levels = pupils.map(pupil => pupil.level)
  questions = tops.map(top => search.for_class(top, levels, []))
  List.filled_by(pupils.size, at => Assignment {
    pupil: pupils[at],
    puzzles: questions.map(puzzles => puzzles[at]),
  })
}

fn draw_class(request: Request, pupils: [Pupil], assignments: [Assignment]) -> Stacks {
  proved require suits(assignments, pupils, request.rows, request.tops)
  proved require cannot_copy(assignments)

  grid = grid_for(request.rows, request.tops)
  var stacks = Stacks {}
  for assignment in assignments { stacks.add_pupil(request, grid, assignment) }
  stacks
}

fn Stacks.add_pupil(edit self, request: Request, grid: Grid, assignment: Assignment) {
  proved require every puzzle in assignment.puzzles {
    puzzle.pyramid.rows == request.rows and puzzle.solution.method() == assignment.pupil.level
  }

  // Each sheet has its pupil's name and level.
  claim before sheet.draw(page, _) {
    page.owner == Owner.pupil(assignment.pupil.name) and page.method == assignment.pupil.level
  }

  // Each key has the same name and number as the sheet before it, and is for those very puzzles.
  claim before key.draw(page, puzzles) {
    last sheet.draw(sheet_page, questions) returned _
      and sheet_page == page
      and questions.size == puzzles.size
      and every at, puzzle in puzzles { identical(questions[at], puzzle.question()) }
  }

  Request { rows, paper, seed, .. } = request
  Assignment { pupil, puzzles } = assignment
  var number = 0
  for on_page in puzzles.chunks(grid.size()) {
    number += 1
    page = Page { paper, rows, grid, method: pupil.level, number, seed, owner: :pupil(pupil.name) }
    prove every puzzle in on_page { puzzles.has(puzzle) }
    @sheets.push(sheet.draw(page, on_page.map(puzzle => puzzle.question())))
    @keys.push(key.draw(page, on_page))
  }
}
