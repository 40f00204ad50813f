import ./marking { follow_working }
import ./model { all_bricks, brick_at, choices, numbers_in }

fn working_for(bottom: [Int], shown: [Brick]) -> Working {
  solution = solver.solve(bottom.size, numbers_in(shown, bottom)) else panic("it can be solved")
  Working.of(solution)
}

test "working backward takes a line for each brick" {
  working = working_for([3, 5, 4], [brick_at(0, 0), brick_at(1, 0), brick_at(2, 0)])
  expect working.lines.map(line => line.words)
    == ["A = 17 − 8 = 9", "B = 8 − 3 = 5", "C = 9 − 5 = 4"]
  expect working.letters.keys() == [brick_at(1, 1), brick_at(0, 1), brick_at(0, 2)]
}

test "an unknown is named, added upward, solved for and put back" {
  shown = [brick_at(0, 0), brick_at(0, 2), brick_at(0, 3), brick_at(3, 0)]
  expect working_for([3, 8, 1, 20], shown).lines.map(line => line.words) == [
    "A = 1 + 20 = 21",
    "Stuck, so let B = x.",
    "C = x + 3",
    "D = x + 1",
    "E = (x + 3) + (x + 1) = 2x + 4",
    "F = (x + 1) + 21 = x + 22",
    "E + F = 50",
    "(2x + 4) + (x + 22) = 50",
    "3x + 26 = 50",
    "3x = 50 − 26 = 24",
    "x = 24 ÷ 3 = 8",
    "So B = 8.",
    "C = 3 + 8 = 11",
    "D = 8 + 1 = 9",
    "E = 11 + 9 = 20",
    "F = 9 + 21 = 30",
  ]
}

test "the tallest pyramid has a different letter in each empty brick" {
  letters = working_for(List.filled(8, 1), all_bricks(8)[..8]).letters.values()
  expect Set.of(letters).size == 28 and letters[22..24] == ["Z", "A′"]
}

test "a pupil can follow the working for every set of clues that's solved, on up to five rows" {
  bottom = [3, 8, 1, 20, 6][..each(3, 4, 5)]
  all = all_bricks(bottom.size)
  for shown in choices(all, bottom.size) {
    clues = numbers_in(shown, bottom)
    solution = solver.solve(bottom.size, clues) else continue
    working = Working.of(solution)
    letters = Map.of_pairs(working.letters.map((brick, letter) => (copy letter, brick)))
    lines = working.lines.map(line => line.words)
    expect follow_working(clues, letters, lines) == numbers_in(all, bottom)
  }
}
