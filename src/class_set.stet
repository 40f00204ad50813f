// Turns a teacher's request and class list into a sheet and a key for each pupil, and any spares.
import markup
import random
import ./class_file
import ./class_list { Pupil, max_pupils }
import ./key
import ./maker { Maker, Top, is_made_for, roomy_top }
import ./page { Grid, Page }
import ./page_kind { Owner, spare_name }
import ./printout { File, Printout, Request, choose_tops, grid_for }
import ./puzzle { Puzzle }
import ./pyramid { Rows }
import ./repeats { Plan }
import ./sheet
import ./solver { Level }

pub type NoRoomForClass { pub top: Top, pub rows: Rows }

// A place in the class, for a pupil on the list or for whoever is handed a spare.
data Seat { owner: Owner, level: Level }

// A seat, and its puzzle for each top.
data Assignment { seat: Seat, puzzles: List<Puzzle> }

// The pages so far. Each sheet is in the same place as its key.
data Stacks { sheets: List<Html> = [], keys: List<Html> = [] }

pub fn prepare(request: Request, pupils: [Pupil], has_spares: Bool = false) -> Printout {
  require pupils.size <= max_pupils
  claim fails == any top in request.tops { top < roomy_top(request.rows) }
  claim if succeeds and not request.tops.is_empty() { result.tops == request.tops }
  claim if succeeds and request.tops.is_empty() {
    (every at in 1..result.tops.size { result.tops[at - 1] < result.tops[at] })
      and every top in result.tops {
        roomy_top(request.rows) <= top <= 3 * roomy_top(request.rows)
      }
  }

  // The pupils come first, in list order, and then the spares if they were asked for.
  claim before draw_class(_, seats, _) {
    seats.size >= pupils.size
      and (every at, pupil in pupils {
        seats[at].owner == Owner.pupil(pupil.name) and seats[at].level == pupil.level
      })
      and if has_spares {
        are_spares(seats[pupils.size..], pupils)
      } else {
        seats.size == pupils.size
      }
  }

  Request { rows, paper, seed, .. } = request
  for top in request.tops {
    if top < roomy_top(rows) { fail NoRoomForClass { top, rows } }
  }

  var search = Maker.new(rows, seed)
  tops = choose_tops(edit search, request)
  named = pupils.map(pupil => Seat { owner: :pupil(pupil.name), level: pupil.level })
  spares: List<Seat> = if has_spares { spare_seats(pupils, seed) } else { [] }
  assignments = assign_class(search, tops, named, spares)
  Stacks { sheets, keys } = draw_class(Request { ..request, tops }, named + spares, assignments)
  files: List<File> = [
    File { name: class_file.name(:sheet), contents: class_file.bind(:sheet, paper, sheets) },
    File { name: class_file.name(:key), contents: class_file.bind(:key, paper, keys) },
  ]
  Printout { tops, files }
}

// There's one at each level, with a number of its own that's not a pupil's name.
spec fn are_spares(seats: [Seat], pupils: [Pupil]) -> Bool {
  seats.size == 3
    and (every level: Level {
      any seat in seats { seat.level == level }
    })
    and every at, seat in seats {
      seat.owner is :spare(_)
        and (every other in seats[..at] { other.owner != seat.owner })
        and every pupil in pupils { pupil.name != seat.owner.name() }
    }
}

// The levels are shuffled, or a class would soon learn which number is the easy one.
fn spare_seats(pupils: [Pupil], seed: Int) -> List<Seat> {
  claim are_spares(result, pupils)

  var levels = Level.all.list(), rng = random.new(seed)
  rng.shuffle(edit levels)

  var seats = List<Seat>(), number = 0
  for level in levels {
    number += 1

    // A teacher may have made their own spares, by adding such names to the list.
    while pupils.any(pupil => pupil.name == spare_name(number)) { number += 1 }
    seats.push(Seat { owner: :spare(number), level })
  }

  seats
}

// Each seat has one puzzle for each top, at its level.
spec fn suits(assignments: [Assignment], seats: [Seat], rows: Rows, tops: [Top]) -> Bool {
  assignments.size == seats.size and every at, assignment in assignments {
    assignment.seat == seats[at]
      and assignment.puzzles.size == tops.size
      and every question, puzzle in assignment.puzzles {
        is_made_for(puzzle, rows, tops[question], seats[at].level)
      }
  }
}

// No two seats have the same pyramid for the same question.
spec fn cannot_copy(assignments: [Assignment]) -> Bool {
  every at, one in assignments {
    every other in assignments[..at] {
      every question in 0..min(one.puzzles.size, other.puzzles.size) {
        one.puzzles[question].pyramid != other.puzzles[question].pyramid
      }
    }
  }
}

// The spares wait until every pupil has every puzzle, since each search changes those after it.
fn assign_class(
  take search: Maker,
  tops: [Top],
  named: [Seat],
  spares: [Seat],
) -> List<Assignment> {
  claim suits(result, named + spares, old search.rows, tops)
  claim cannot_copy(result)

  // Asking for spares changes no pupil's puzzles.
  claim identical(result[..named.size], assign_alone(old search, tops, named)[..])

  first = assign(edit search, tops, named, [])
  first + assign(edit search, tops, spares, first)
}

// What the pupils would get if there were no such thing as a spare. Only the claim above uses it.
fn assign_alone(take search: Maker, tops: [Top], named: [Seat]) -> List<Assignment> {
  assign(edit search, tops, named, [])
}

// `earlier` are those in the class who already have their puzzles.
fn assign(
  edit search: Maker,
  tops: [Top],
  seats: [Seat],
  earlier: [Assignment],
) -> List<Assignment> {
  proved require every other in earlier { other.puzzles.size == tops.size }
  claim suits(result, seats, old search.rows, tops) and search.rows == old search.rows
  claim cannot_copy(result)
  claim every one in result {
    every other in earlier {
      every question in 0..tops.size {
        one.puzzles[question].pyramid != other.puzzles[question].pyramid
      }
    }
  }

  levels = seats.map(seat => seat.level)
  given = List.filled_by(tops.size, at => earlier.map(other => other.puzzles[at].pyramid))
  found = List.filled_by(tops.size, at => search.for_class(tops[at], levels, given[at]))
  questions = repeats.replace_all(edit search, Plan { levels, tops, given }, found)
  List.filled_by(seats.size, at => Assignment {
    seat: seats[at],
    puzzles: questions.map(puzzles => puzzles[at]),
  })
}

fn draw_class(request: Request, seats: [Seat], assignments: [Assignment]) -> Stacks {
  proved require suits(assignments, seats, request.rows, request.tops)
  proved require cannot_copy(assignments)

  grid = grid_for(request.rows, request.tops)
  var stacks = Stacks {}
  for assignment in assignments { stacks.add_seat(request, grid, assignment) }
  stacks
}

fn Stacks.add_seat(edit self, request: Request, grid: Grid, assignment: Assignment) {
  proved require every puzzle in assignment.puzzles {
    puzzle.pyramid.rows == request.rows and puzzle.solution.level() == assignment.seat.level
  }

  // Each sheet has its seat's owner and level.
  claim before sheet.draw(page, _) {
    page.owner == assignment.seat.owner and page.level == assignment.seat.level
  }

  // Each key has the same name and number as the sheet before it, and is for those very puzzles.
  claim before key.draw(page, puzzles) {
    last sheet.draw(sheet_page, questions) returned _
      and sheet_page == page
      and questions.size == puzzles.size
      and every at, puzzle in puzzles { identical(questions[at], puzzle.question()) }
  }

  Request { rows, paper, seed, .. } = request
  Assignment { seat, puzzles } = assignment
  var number = 0
  for on_page in puzzles.chunks(grid.size()) {
    number += 1
    page = Page { paper, rows, grid, level: seat.level, number, seed, owner: seat.owner }
    prove every puzzle in on_page { puzzles.has(puzzle) }
    @sheets.push(sheet.draw(page, on_page.map(puzzle => puzzle.question())))
    @keys.push(key.draw(page, on_page))
  }
}
