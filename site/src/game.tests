import ./samples { at, sample }

fn place(edit game: Game, pair: Int, pin: Cell) -> Bool {
  game.pick_up(pair, :left)
  game.move_to(pin)
  game.set_down()
}

test "a pair that doesn't fit stays in the hand, and shows what's wrong" {
  var game = Game(sample())
  expect not place(edit game, 1, Cell(2, 1))
  expect game.is_holding(1) and game.filled(:left) == 0
  expect game.clashes(:left) == [] and game.clashes(:right) == [Cell(0, 1), Cell(1, 3)]
}

test "a pair can be steered by its right half" {
  var game = Game(sample())
  game.pick_up(0, :right)
  game.step(grid.east)
  game.turn(1)
  expect game.steered() == at(2, 1, turn: 1) and game.pose_of(0) == at(0, 1, turn: 3)
}

test "a lifted pair fills nothing until it's put back" {
  var game = Game(sample())
  expect place(edit game, 0, Cell(0, 0))
  game.pick_up(0, :left)
  game.step(grid.south)
  expect game.filled(:left) == 0 and game.pair_at(:left, Cell(1, 0)) is none
  expect game.pair_at(:left, Cell(1, 1)) == 0
  game.put_back()
  expect game.filled(:left) == 4 and game.filled(:right) == 2
}

test "taking another pair sets the held one down if it fits, and otherwise shelves it" {
  var game = Game(sample())
  game.pick_up(0, :left)
  game.move_to(Cell(0, 0))
  game.pick_up(1, :left)
  expect game.pose_of(0) == at(0, 0)
  game.pick_up(0, :left)
  game.step(grid.east)
  game.pick_up(1, :left)
  expect game.pose_of(0) is none
}

test "nothing can be picked up from a solved puzzle, but clearing it can be undone" {
  var game = Game(sample())
  expect place(edit game, 0, Cell(0, 0)) and place(edit game, 1, Cell(2, 2))
  game.pick_up(0, :left)
  expect game.hand is none
  game.clear()
  expect game.filled(:left) == 0
  game.undo()
  expect game.board.is_solved()
}

test "setting a pair down where it was isn't a step to undo" {
  var game = Game(sample())
  expect place(edit game, 0, Cell(0, 0))
  expect place(edit game, 0, Cell(0, 0))
  game.undo()
  expect game.pose_of(0) is none and not game.can_undo()
}
