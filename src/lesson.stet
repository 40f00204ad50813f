// Turns a teacher's request into a sheet and a key at each level, with a file for each page.
import ./maker { Maker, roomy_top, smallest_top }
import ./page { Page }
import ./page_file { PageFile }
import ./printout { DrawnPage, File, Printout, Request, choose_tops }
import ./pyramid { Pyramid }
import ./repeats { Plan }
import ./seating { Seat }
import ./solver { Level }

pub fn prepare(request: Request) -> Printout {
  claim if succeeds and not request.tops.is_empty() { result.tops == request.tops }
  claim fails == any top in request.tops { top < smallest_top(request.rows) }
  claim if succeeds and request.tops.is_empty() {
    (every at in 1..result.tops.size { result.tops[at - 1] < result.tops[at] })
      and every top in result.tops {
        roomy_top(request.rows) <= top <= 3 * roomy_top(request.rows)
      }
  }

  // There's one sheet at each level.
  claim before printout.draw(_, seats, _) {
    seats.size == Level.all.size and every at, seat in seats { seat.level == Level.all[at] }
  }

  var search = Maker.new(request.rows, request.seed)
  tops = choose_tops(edit search, request)
  seats = Level.all.map(level => Seat { owner: :anyone, level })
  found = tops.map(top => search.for_lesson(top))
  plan = Plan { levels: Level.all.list(), tops, given: List.filled(tops.size, List<Pyramid>()) }
  assignments = seating.hand_out(seats, repeats.replace_all(edit search, plan, found))
  pages = printout.draw(Request { ..request, tops }, seats, assignments)
  Printout { tops, files: files_for(pages) }
}

fn files_for(take pages: List<DrawnPage>) -> List<File> {
  var files = List<File>()
  for drawn in take pages {
    Page { level, number, .. } = drawn.page
    sheet_name = PageFile { level, kind: :sheet, number }.name()
    key_name = PageFile { level, kind: :key, number }.name()
    files.push(File { name: sheet_name, contents: drawn.sheet.xml() })
    files.push(File { name: key_name, contents: drawn.key.xml() })
  }

  files
}
