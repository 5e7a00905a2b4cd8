import ./samples { at, sample }

test "a pair is refused if its partner sticks out, though the piece fits" {
  var board = Board(sample())
  pose = at(2, 0, turn: 1)
  expect board.puzzle.kit.half_fits(board.placement, 1, :left, at(2, 1))
  expect not board.set_down(1, at(2, 1))
  expect board.placement == [none, none]
  expect board.set_down(0, pose)
}

test "a pair is refused if its piece sticks out, though the partner fits" {
  var board = Board(sample())
  expect board.puzzle.kit.half_fits(board.placement, 0, :right, at(1, 0))
  expect not board.set_down(0, at(1, 0))
}

test "a pair is in another's way until it's shelved, but never in its own" {
  var board = Board(sample())
  expect board.set_down(0, at(0, 0))
  expect board.set_down(0, at(2, 0, turn: 1))
  expect not board.set_down(1, at(2, 2))
  board.shelve(0)
  expect board.set_down(1, at(2, 2))
}

test "the last pair fills both trays" {
  var board = Board(sample())
  expect board.set_down(1, at(2, 2))
  expect not board.is_full(:left) and not board.is_full(:right)
  expect board.pair_on(:right, Cell(1, 2)) == 1 and board.pair_on(:right, Cell(2, 0)) is none
  expect board.set_down(0, at(0, 0))
  expect board.is_solved()
}
