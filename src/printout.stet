// What a lesson and a class set have in common, from the teacher's request to the finished files.
import markup
import ./key
import ./maker { Maker, Top, roomy_top }
import ./page { Grid, Page, Paper }
import ./pyramid { Rows }
import ./seating { Assignment, Seat, cannot_copy, suits }
import ./sheet

// With no tops, a run fills one page with tops of its own.
pub data Request { tops: List<Top>, rows: Rows, paper: Paper, seed: Int }

// One page of a sheet, and the same page of its key.
pub data DrawnPage { page: Page, sheet: Html, key: Html }

pub data File { name: Text, contents: Text }

// The files are in the order that they're saved: each file of sheets, and then its keys.
pub data Printout { tops: List<Top>, files: List<File> }

// Takes a new search, and leaves it ready to make the puzzles for these tops.
pub fn choose_tops(edit search: Maker, request: Request) -> List<Top> {
  Request { rows, seed, .. } = request
  picked = search.any_tops(Grid.fullest(rows, roomy_top(rows)).size())
  tops = if request.tops.is_empty() { picked } else { request.tops }

  // A page doesn't say who chose its tops, so typing in the picked ones gives the same puzzles.
  // Other tops start the seed afresh, as they did on the pages that teachers have already printed.
  if tops != picked { search = Maker.new(rows, seed) }
  tops
}

fn grid_for(rows: Rows, tops: [Top]) -> Grid {
  largest = tops.max() else panic("there's at least one top")
  Grid.fullest(rows, largest).for_only(tops.size)
}

pub fn pages_for_each(rows: Rows, tops: [Top]) -> Int {
  tops.size.ceil_div(grid_for(rows, tops).size())
}

// Each seat's pages come together, in the seats' order. The request has to name its tops.
pub fn draw(request: Request, seats: [Seat], assignments: [Assignment]) -> List<DrawnPage> {
  proved require suits(assignments, seats, request.rows, request.tops)
  proved require cannot_copy(assignments)

  grid = grid_for(request.rows, request.tops)
  assignments.flat_map(assignment => draw_seat(request, grid, assignment))
}

fn draw_seat(request: Request, grid: Grid, assignment: Assignment) -> List<DrawnPage> {
  proved require every puzzle in assignment.puzzles {
    puzzle.pyramid.rows == request.rows and puzzle.solution.level() == assignment.seat.level
  }

  // Each sheet has its seat's owner and level.
  claim before sheet.draw(page, _) {
    page.owner == assignment.seat.owner and page.level == assignment.seat.level
  }

  // Each key has the same name and number as the sheet before it, and is for those very puzzles.
  claim before key.draw(page, puzzles) {
    last sheet.draw(sheet_page, questions) returned _
      and sheet_page == page
      and questions.size == puzzles.size
      and every at, puzzle in puzzles { identical(questions[at], puzzle.question()) }
  }

  Request { rows, paper, seed, .. } = request
  Assignment { seat, puzzles } = assignment
  var pages = List<DrawnPage>()
  for on_page in puzzles.chunks(grid.size()) {
    number = pages.size + 1
    page = Page { paper, rows, grid, level: seat.level, number, seed, owner: seat.owner }
    prove every puzzle in on_page { puzzles.has(puzzle) }
    drawn_sheet = sheet.draw(page, on_page.map(puzzle => puzzle.question()))
    pages.push(DrawnPage { page, sheet: drawn_sheet, key: key.draw(page, on_page) })
  }

  pages
}
