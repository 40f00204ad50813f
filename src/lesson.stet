// Turns a teacher's request into a sheet and a key at each level, with a file for each page.
import ./maker { Maker, Top, is_question_for, roomy_top, smallest_top }
import ./page { Page }
import ./page_file { PageFile }
import ./printout { DrawnPage, File, Printout, Request, choose_tops }
import ./pyramid { Pyramid }
import ./repeats { Plan }
import ./seating { Assignment, Seat, cannot_copy, suits }
import ./solver { Level }

pub fn prepare(request: Request) -> Printout {
  claim if succeeds and not request.tops.is_empty() { result.tops == request.tops }
  claim fails == any top in request.tops { top < smallest_top(request.rows) }
  claim if succeeds and request.tops.is_empty() {
    (every at in 1..result.tops.size { result.tops[at - 1] < result.tops[at] })
      and every top in result.tops {
        roomy_top(request.rows) <= top <= 3 * roomy_top(request.rows)
      }
  }

  var search = Maker.new(request.rows, request.seed)
  tops = choose_tops(edit search, request)
  pages = printout.draw(Request { ..request, tops }, seats(), assign(edit search, tops))
  Printout { tops, files: files_for(pages) }
}

fn seats() -> List<Seat> {
  claim result.map(seat => seat.level) == Level.all

  Level.all.map(level => Seat { owner: :anyone, level })
}

fn assign(edit search: Maker, tops: [Top]) -> List<Assignment> {
  claim fails == any top in tops { top < smallest_top(old search.rows) }
  claim if succeeds {
    suits(result, seats(), old search.rows, tops) and cannot_copy(result)
  }

  found = tops.map(top => search.for_lesson(top))
  prove every at, puzzles in found {
    is_question_for(puzzles, search.rows, tops[at], Level.all, [])
  }

  plan = Plan { levels: Level.all.list(), tops, given: List.filled(tops.size, List<Pyramid>()) }
  seating.hand_out(seats(), repeats.replace_all(edit search, plan, found))
}

fn files_for(take pages: List<DrawnPage>) -> List<File> {
  var files = List<File>()
  for drawn in take pages {
    Page { level, number, .. } = drawn.page
    sheet_name = PageFile { level, kind: :sheet, number }.name()
    key_name = PageFile { level, kind: :key, number }.name()
    files.push(File { name: sheet_name, contents: drawn.sheet.xml() })
    files.push(File { name: key_name, contents: drawn.key.xml() })
  }

  files
}
