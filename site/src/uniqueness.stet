// The proof that the solver misses no answer. Nothing here is run.
//
// Any answer puts each pair in a pose that the solver lists as a move, and those moves cover the
// trays' squares without getting in each other's way. The search finds every such set of moves,
// unless it has stopped at two.
import ./board
import ./grid { Cell, Pose }
import ./kit { Kit, Placement, Side }
import ./puzzle { Puzzle }
import ./solver { Move, both_sides }

pub spec fn has_one_answer(dealt: Puzzle) -> Bool {
  every placement: Placement {
    if is_answer(dealt.kit, placement) { placement == dealt.solution }
  }
}

// Every pair is down, with none sticking out or on another, and both trays are full.
pub spec fn is_answer(parts: Kit, placement: [Pose?]) -> Bool {
  board.is_sound(parts, placement)
    and (every place in placement { place is not none })
    and every side: Side {
      every cell in parts.tray(side) {
        any pair, place in placement { parts.covers(pair, side, place, cell) }
      }
    }
}

pub spec fn makes(placement: [Pose?], move: Move) -> Bool {
  0 <= move.pair < placement.size and placement[move.pair] == move.pose
}

// Whether the moves that a placement makes cover the empty squares, with none to spare or in
// another's way.
pub spec fn packs(placement: [Pose?], empty: [Int], moves: [Move]) -> Bool {
  (every square in empty {
    any move in moves { makes(placement, move) and move.squares.has(square) }
  })
    and (every move in moves {
      if makes(placement, move) {
        any square in move.squares { empty.has(square) }
      }
    })
    and every move in moves {
      every other in moves {
        if makes(placement, move) and makes(placement, other) {
          if move.pair == other.pair {
            every square in move.squares { other.squares.has(square) }
          } else {
            are_apart(move, other)
          }
        }
      }
    }
}

spec fn are_apart(move: Move, other: Move) -> Bool {
  move.pair != other.pair and every square in move.squares { not other.squares.has(square) }
}

// Whether a packing that was found makes all of a placement's moves.
pub spec fn includes(packing: [Pose?], placement: [Pose?], moves: [Move]) -> Bool {
  every move in moves {
    if makes(placement, move) { makes(packing, move) }
  }
}

spec fn number_of(size: Int, side: Side, cell: Cell) -> Int {
  (cell.y * size + cell.x) * 2 + Int(side)
}

// A move's squares are just those that its halves cover.
pub spec fn is_measured(parts: Kit, sides: [Side], move: Move) -> Bool {
  (every side in sides {
    parts.cells(move.pair, side, move.pose) returns _
      and every cell in parts.cells(move.pair, side, move.pose) {
        move.squares.has(number_of(parts.size, side, cell))
      }
  })
    and every square in move.squares {
      any side in sides {
        any cell in parts.cells(move.pair, side, move.pose) {
          number_of(parts.size, side, cell) == square
        }
      }
    }
}

// The squares are just those of the trays.
pub spec fn are_trays(parts: Kit, sides: [Side], squares: [Int]) -> Bool {
  (every side in sides {
    every cell in parts.tray(side) { squares.has(number_of(parts.size, side, cell)) }
  })
    and every square in squares {
      any side in sides {
        any cell in parts.tray(side) { number_of(parts.size, side, cell) == square }
      }
    }
}

// There's a move for every pose that has one of these pins, and fits the empty trays.
pub spec fn offers(parts: Kit, sides: [Side], moves: [Move], pair: Int, pins: [Cell]) -> Bool {
  every pose: Pose {
    if pins.has(pose.pin) { offers_pose(parts, sides, moves, pair, pose) }
  }
}

pub spec fn offers_pose(parts: Kit, sides: [Side], moves: [Move], pair: Int, pose: Pose) -> Bool {
  if every side in sides { parts.has_room([], pair, side, pose) } {
    any move in moves { move.pair == pair and move.pose == pose }
  }
}

spec fn moves_every_pair(placement: [Pose?], moves: [Move]) -> Bool {
  every pair in 0..placement.size {
    any move in moves { move.pair == pair and makes(placement, move) }
  }
}

pub proof fn answer_is_found(
  dealt: Puzzle,
  placement: [Pose?],
  empty: [Int],
  moves: [Move],
  found: [Placement],
) {
  require is_answer(dealt.kit, placement) and are_trays(dealt.kit, both_sides, empty)
  require every move in moves { is_measured(dealt.kit, both_sides, move) }
  require every pair in 0..dealt.kit.pairs.size {
    offers(dealt.kit, both_sides, moves, pair, dealt.kit.left)
  }

  require every packing in found { packing.size == placement.size }
  require if packs(placement, empty, moves) {
    any packing in found { includes(packing, placement, moves) }
  }

  claim any packing in found { packing == placement }

  answer_is_packing(dealt, placement, empty, moves)
}

proof fn answer_is_packing(dealt: Puzzle, placement: [Pose?], empty: [Int], moves: [Move]) {
  require is_answer(dealt.kit, placement)
  require are_trays(dealt.kit, both_sides, empty)
  require every move in moves { is_measured(dealt.kit, both_sides, move) }
  require every pair in 0..dealt.kit.pairs.size {
    offers(dealt.kit, both_sides, moves, pair, dealt.kit.left)
  }

  claim moves_every_pair(placement, moves)
  claim packs(placement, empty, moves)

  spec parts = dealt.kit
  prove every pair in 0..placement.size {
    any move in moves { move.pair == pair and makes(placement, move) }
  } by {
    pin_is_in_tray(dealt, placement, pair)
  }

  prove every square in empty {
    any move in moves { makes(placement, move) and move.squares.has(square) }
  } by {
    square_is_covered(dealt, placement, moves, square)
  }

  prove every move in moves {
    if makes(placement, move) {
      any square in move.squares { empty.has(square) }
    }
  } by {
    if makes(placement, move) {
      pin_is_in_tray(dealt, placement, move.pair)
      prove move.squares.has(number_of(parts.size, :left, move.pose.pin))
    }
  }

  prove every move in moves {
    every other in moves {
      if makes(placement, move) and makes(placement, other) and move.pair != other.pair {
        are_apart(move, other)
      }
    }
  } by {
    if makes(placement, move) and makes(placement, other) and move.pair != other.pair {
      moves_are_apart(dealt, placement, move, other)
    }
  }
}

proof fn pin_is_in_tray(dealt: Puzzle, placement: [Pose?], pair: Int) {
  require is_answer(dealt.kit, placement) and 0 <= pair < placement.size
  claim placement[pair] is some(pose)
    and dealt.kit.cells(pair, :left, pose).has(pose.pin)
    and dealt.kit.left.has(pose.pin)
    and every side in both_sides { dealt.kit.has_room([], pair, side, pose) }

  prove dealt.kit.pairs[pair].shape(:left).has(grid.origin)
}

proof fn square_is_covered(dealt: Puzzle, placement: [Pose?], moves: [Move], square: Int) {
  require is_answer(dealt.kit, placement) and moves_every_pair(placement, moves)
  require every move in moves { is_measured(dealt.kit, both_sides, move) }
  require any side in both_sides {
    any cell in dealt.kit.tray(side) { number_of(dealt.kit.size, side, cell) == square }
  }

  claim any move in moves { makes(placement, move) and move.squares.has(square) }
}

proof fn moves_are_apart(dealt: Puzzle, placement: [Pose?], move: Move, other: Move) {
  require is_answer(dealt.kit, placement)
  require is_measured(dealt.kit, both_sides, move) and is_measured(dealt.kit, both_sides, other)
  require makes(placement, move) and makes(placement, other) and move.pair != other.pair
  claim are_apart(move, other)

  spec parts = dealt.kit
  prove every side: Side, cell: Cell {
    if parts.cells(move.pair, side, move.pose).has(cell) {
      parts.covers(move.pair, side, placement[move.pair], cell)
        and cell.is_within(parts.size)
        and not parts.covers(other.pair, side, placement[other.pair], cell)
    }
  }

  prove every side: Side, cell: Cell {
    if parts.cells(other.pair, side, other.pose).has(cell) {
      parts.covers(other.pair, side, placement[other.pair], cell) and cell.is_within(parts.size)
    }
  }

  numbers_differ(dealt.kit.size)
}

proof fn numbers_differ(size: Int) {
  claim every side: Side, cell: Cell, other_side: Side, other: Cell {
    if cell.is_within(size)
        and other.is_within(size)
        and number_of(size, side, cell) == number_of(size, other_side, other) {
      side == other_side and cell == other
    }
  }
}
