// Turns a teacher's request and class list into a sheet and a key for each pupil, and any spares.
import markup
import random
import ./class_file
import ./class_list { Pupil, max_pupils }
import ./maker { Maker, Top, TopTooSmall, roomy_top }
import ./page { Paper }
import ./page_kind { Owner, spare_name }
import ./printout { DrawnPage, File, Printout, Request, choose_tops }
import ./repeats { Plan }
import ./seating { Assignment, Seat, cannot_copy, suits }
import ./solver { Level }

pub fn prepare(request: Request, pupils: [Pupil], has_spares: Bool = false) -> Printout {
  require pupils.size <= max_pupils
  claim fails == any top in request.tops { top < roomy_top(request.rows) }
  claim if succeeds and not request.tops.is_empty() { result.tops == request.tops }
  claim if succeeds and request.tops.is_empty() {
    (every at in 1..result.tops.size { result.tops[at - 1] < result.tops[at] })
      and every top in result.tops {
        roomy_top(request.rows) <= top <= 3 * roomy_top(request.rows)
      }
  }

  // The pupils come first, in list order, and then the spares if they were asked for.
  claim before printout.draw(_, seats, _) {
    seats.size >= pupils.size
      and (every at, pupil in pupils {
        seats[at].owner == Owner.pupil(pupil.name) and seats[at].level == pupil.level
      })
      and if has_spares {
        are_spares(seats[pupils.size..], pupils)
      } else {
        seats.size == pupils.size
      }
  }

  Request { rows, paper, seed, .. } = request
  for top in request.tops {
    if top < roomy_top(rows) { fail TopTooSmall { top, rows } }
  }

  var search = Maker.new(rows, seed)
  tops = choose_tops(edit search, request)
  named = pupils.map(pupil => Seat { owner: :pupil(pupil.name), level: pupil.level })
  spares: List<Seat> = if has_spares { spare_seats(pupils, seed) } else { [] }
  assignments = assign_class(search, tops, named, spares)
  pages = printout.draw(Request { ..request, tops }, named + spares, assignments)
  Printout { tops, files: bind(paper, pages) }
}

fn bind(paper: Paper, take pages: List<DrawnPage>) -> List<File> {
  var sheets = List<Html>(), keys = List<Html>()
  for drawn in take pages {
    sheets.push(drawn.sheet)
    keys.push(drawn.key)
  }

  [
    File { name: class_file.name(:sheet), contents: class_file.bind(:sheet, paper, sheets) },
    File { name: class_file.name(:key), contents: class_file.bind(:key, paper, keys) },
  ]
}

// There's one at each level, with a number of its own that's not a pupil's name.
spec fn are_spares(seats: [Seat], pupils: [Pupil]) -> Bool {
  seats.size == 3
    and (every level: Level {
      any seat in seats { seat.level == level }
    })
    and every at, seat in seats {
      seat.owner is :spare(_)
        and (every other in seats[..at] { other.owner != seat.owner })
        and every pupil in pupils { pupil.name != seat.owner.name() }
    }
}

// The levels are shuffled, or a class would soon learn which number is the easy one.
fn spare_seats(pupils: [Pupil], seed: Int) -> List<Seat> {
  claim are_spares(result, pupils)

  var levels = Level.all.list(), rng = random.new(seed)
  rng.shuffle(edit levels)

  var seats = List<Seat>(), number = 0
  for level in levels {
    number += 1

    // A teacher may have made their own spares, by adding such names to the list.
    while pupils.any(pupil => pupil.name == spare_name(number)) { number += 1 }
    seats.push(Seat { owner: :spare(number), level })
  }

  seats
}

// The spares wait until every pupil has every puzzle, since each search changes those after it.
fn assign_class(
  take search: Maker,
  tops: [Top],
  named: [Seat],
  spares: [Seat],
) -> List<Assignment> {
  claim suits(result, named + spares, old search.rows, tops)
  claim cannot_copy(result)

  // Asking for spares changes no pupil's puzzles.
  claim identical(result[..named.size], assign_alone(old search, tops, named)[..])

  first = assign(edit search, tops, named, [])
  first + assign(edit search, tops, spares, first)
}

// What the pupils would get if there were no such thing as a spare. Only the claim above uses it.
fn assign_alone(take search: Maker, tops: [Top], named: [Seat]) -> List<Assignment> {
  assign(edit search, tops, named, [])
}

// `earlier` are those in the class who already have their puzzles.
fn assign(
  edit search: Maker,
  tops: [Top],
  seats: [Seat],
  earlier: [Assignment],
) -> List<Assignment> {
  proved require every other in earlier { other.puzzles.size == tops.size }
  claim suits(result, seats, old search.rows, tops) and search.rows == old search.rows
  claim cannot_copy(result)
  claim every one in result {
    every other in earlier {
      every question in 0..tops.size {
        one.puzzles[question].pyramid != other.puzzles[question].pyramid
      }
    }
  }

  levels = seats.map(seat => seat.level)
  given = List.filled_by(tops.size, at => earlier.map(other => other.puzzles[at].pyramid))
  found = List.filled_by(tops.size, at => search.for_class(tops[at], levels, given[at]))
  seating.hand_out(seats, repeats.replace_all(edit search, Plan { levels, tops, given }, found))
}
