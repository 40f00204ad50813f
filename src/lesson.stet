// Turns a teacher's request into finished pages.
import ./key
import ./maker { Maker, Top, roomy_top, smallest_top }
import ./page { Grid, Page, Paper }
import ./page_file { PageFile }
import ./puzzle { Puzzle }
import ./pyramid { Pyramid, Rows }
import ./repeats { Plan }
import ./sheet
import ./solver { Level }

// With no tops, the lesson fills one page with tops of its own.
pub data Request { tops: List<Top>, rows: Rows, paper: Paper, seed: Int }

pub data File { name: Text, contents: Text }

// One page of one level.
pub data Handout { sheet: File, key: File }

pub data Lesson { tops: List<Top>, handouts: List<Handout> }

pub fn prepare(request: Request) -> Lesson {
  claim if succeeds and not request.tops.is_empty() { result.tops == request.tops }
  claim fails == any top in request.tops { top < smallest_top(request.rows) }
  claim if succeeds and request.tops.is_empty() {
    (every at in 1..result.tops.size { result.tops[at - 1] < result.tops[at] })
      and every top in result.tops {
        roomy_top(request.rows) <= top <= 3 * roomy_top(request.rows)
      }
  }

  Request { rows, paper, seed, .. } = request
  var search = Maker.new(rows, seed)
  tops = choose_tops(edit search, request)
  found = tops.map(top => search.for_lesson(top))
  plan = Plan { levels: Level.all.list(), tops, given: List.filled(tops.size, List<Pyramid>()) }
  questions = repeats.replace_all(edit search, plan, found)
  grid = grid_for(rows, tops)
  var handouts = List<Handout>()
  for place, level in Level.all {
    var number = 0
    for on_page in questions.chunks(grid.size()) {
      number += 1
      page = Page { paper, rows, grid, level, number, seed }
      puzzles = on_page.map(question => copy question[place])
      prove every question in on_page { questions.has(question) }
      prove every puzzle in puzzles {
        puzzle.pyramid.rows == rows and puzzle.solution.level() == level
      }

      handouts.push(Handout {
        sheet: File {
          name: PageFile { level, kind: :sheet, number }.name(),
          contents: sheet.draw(page, puzzles.map(puzzle => puzzle.question())).xml(),
        },
        key: File {
          name: PageFile { level, kind: :key, number }.name(),
          contents: key.draw(page, puzzles).xml(),
        },
      })
    }
  }

  Lesson { tops, handouts }
}

// Takes a new search, and leaves it ready to make the puzzles for these tops.
pub fn choose_tops(edit search: Maker, request: Request) -> List<Top> {
  Request { rows, seed, .. } = request
  picked = search.any_tops(Grid.fullest(rows, roomy_top(rows)).size())
  tops = if request.tops.is_empty() { picked } else { request.tops }

  // A page doesn't say who chose its tops, so typing in the picked ones gives the same puzzles.
  // Other tops start the seed afresh, as they did on the pages that teachers have already printed.
  if tops != picked { search = Maker.new(rows, seed) }
  tops
}

pub fn grid_for(rows: Rows, tops: [Top]) -> Grid {
  largest = tops.max() else panic("there's at least one top")
  Grid.fullest(rows, largest).for_only(tops.size)
}
