test "each brick is the sum of the two beneath it" {
  pyramid = Pyramid.on([3, 1, 4, 2]) else panic("the row is positive")
  expect pyramid.by_row == [[3, 1, 4, 2], [4, 5, 6], [9, 11], [20]]
  expect pyramid.top() == 20 and pyramid.at(top_brick(4)) == 20
  expect pyramid.at(Brick { row: 1, place: 2 }) == 6
}

test "no pyramid stands on zero or a negative number" {
  expect Pyramid.on([3, each(0, -1), 4]) is none
}

test "bricks are listed from the bottom up" {
  expect bricks(3).map(brick => (brick.row, brick.place))
    == [(0, 0), (0, 1), (0, 2), (1, 0), (1, 1), (2, 0)]
}
