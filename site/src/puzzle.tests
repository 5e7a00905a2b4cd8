import ./grid { Cell }
import ./kit { Side }
import ./samples { at, sample, sample_kit }

const solution: Placement = [at(0, 0), at(2, 2)]

expect sample().kit.cells(0, :right, at(0, 0)) == [Cell(2, 0), Cell(2, 1)]
expect sample().kit.cells(0, :right, at(2, 0, turn: 1)) == [Cell(0, 0), Cell(1, 0)]

test "a placement that's short of a pair, or overlaps, isn't a puzzle" {
  expect Puzzle.checked(sample_kit(), [at(0, 0)]) is none
  expect Puzzle.checked(sample_kit(), [at(0, 0), at(2, 1)]) is none
}

test "a gap in either tray isn't a puzzle" (side: Side) {
  var kit = sample_kit()
  if side == :left { kit.left.push(Cell(0, 2)) } else { kit.right.push(Cell(0, 2)) }
  expect Puzzle.checked(kit, solution) is none
}

test "a partner that sticks out of a full tray, or lies on another, isn't a puzzle" {
  var kit = sample_kit()
  kit.pairs[0].partner.push(each(Cell(1, 0), Cell(-1, 0)))
  expect Puzzle.checked(kit, solution) is none
}

test "a partner can't have its piece's shape" {
  var kit = sample_kit()
  kit.left.push(Cell(0, 2))
  kit.pairs[0].piece.push(Cell(0, 2))
  expect Puzzle.checked(kit, solution) is not none

  kit.left = grid.drawn("##. .## ..#")
  kit.pairs[0].piece = grid.drawn("##")
  expect Puzzle.checked(kit, solution) is none
}

test "the trays can't have the same shape" {
  var kit = sample_kit()
  kit.left = grid.drawn("### ### ###")
  kit.right = kit.left
  kit.pairs[0].piece.extend([Cell(0, 2), Cell(1, 2)])
  kit.pairs[1].partner.extend([Cell(0, 1), Cell(0, 2), Cell(2, 2)])
  expect is_solution(kit, solution)
  expect Puzzle.checked(kit, solution) is none
}

test "a half that's in two parts isn't a puzzle" (side: Side) {
  var kit = sample_kit()
  if side == :left {
    kit.left.push(Cell(0, 2))
    kit.pairs[1].piece.push(Cell(-2, 0))
  } else {
    kit.right.push(Cell(0, 2))
    kit.pairs[0].partner.push(Cell(-2, 2))
  }

  expect kit.adds_up(side) and is_solution(kit, solution)
  expect Puzzle.checked(kit, solution) is none
}

test "a tray that runs off its grid isn't a puzzle" (side: Side) {
  var kit = sample_kit()
  if side == :left {
    kit.left.push(Cell(3, 0))
    kit.pairs[0].piece.push(Cell(3, 0))
  } else {
    kit.right.push(Cell(3, 0))
    kit.pairs[0].partner.push(Cell(1, 0))
  }

  expect kit.adds_up(side) and is_solution(kit, solution)
  expect Puzzle.checked(kit, solution) is none
}
