// Who gets which puzzles, in a lesson or a class set.
import ./maker { Top, is_made_for }
import ./page_kind { Owner }
import ./puzzle { Puzzle }
import ./pyramid { Rows }
import ./solver { Level }

// Who a sheet is for. A lesson has a seat for each level, and a class for each pupil and spare.
pub data Seat { owner: Owner, level: Level }

// A seat, and its puzzle for each top.
pub data Assignment { seat: Seat, puzzles: List<Puzzle> }

// Each seat has one puzzle for each top, at its level.
pub spec fn suits(assignments: [Assignment], seats: [Seat], rows: Rows, tops: [Top]) -> Bool {
  assignments.size == seats.size and every at, assignment in assignments {
    assignment.seat == seats[at]
      and assignment.puzzles.size == tops.size
      and every question, puzzle in assignment.puzzles {
        is_made_for(puzzle, rows, tops[question], seats[at].level)
      }
  }
}

// No two seats have the same pyramid for the same question.
pub spec fn cannot_copy(assignments: [Assignment]) -> Bool {
  every at, one in assignments {
    every other in assignments[..at] {
      every question in 0..min(one.puzzles.size, other.puzzles.size) {
        one.puzzles[question].pyramid != other.puzzles[question].pyramid
      }
    }
  }
}

// Each question has a puzzle for each seat, in the seats' order.
pub fn hand_out(seats: [Seat], questions: [List<Puzzle>]) -> List<Assignment> {
  List.filled_by(seats.size, at => Assignment {
    seat: seats[at],
    puzzles: questions.map(puzzles => puzzles[at]),
  })
}
