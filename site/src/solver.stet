// Solves a kit as a careful person would, always filling the most awkward square next. The dealer
// uses this to pick puzzles that have one answer, and are as hard as they're meant to be.
import ./grid { Cell, Pose }
import ./kit { Kit, Side }

// `tries` counts the pairs that were set down on the way, so it measures how hard the kit is.
pub data Survey { solutions: Int = 0, tries: Int = 0 }

// A way to set a pair down. The squares of both trays are numbered in one series.
data Move { pair: Int, squares: List<Int> }

pub fn survey(parts: Kit) -> Survey {
  var found = Survey {}
  squares = numbered(parts, :left, parts.left) + numbered(parts, :right, parts.right)
  search(squares, opening_moves(parts), edit found)
  found
}

fn opening_moves(parts: Kit) -> List<Move> {
  var moves = List<Move>()
  for pair in 0..parts.pairs.size {
    for pin in parts.left {
      for turn in 0..4 {
        pose = Pose { pin, turn }
        if not parts.fits([], pair, pose) { continue }
        squares = Side.all.flat_map(side => numbered(parts, side, parts.cells(pair, side, pose)))
        moves.push(Move { pair, squares })
      }
    }
  }

  moves
}

fn numbered(parts: Kit, side: Side, cells: [Cell]) -> List<Int> {
  cells.map(cell => (Int(side) * parts.size + cell.y) * parts.size + cell.x)
}

fn search(empty: [Int], moves: [Move], edit found: Survey) {
  tightest = empty.min_by(square => moves.count(move => move.squares.has(square))) else {
    found.solutions += 1
    return
  }

  for move in moves {
    if not move.squares.has(tightest) { continue }
    found.tries += 1
    still_empty = empty.filter(square => not move.squares.has(square))
    search(still_empty, moves.filter(other => move.leaves_room_for(other)), edit found)
  }
}

fn Move.leaves_room_for(self, other: Move) -> Bool {
  @pair != other.pair and not @squares.any(square => other.squares.has(square))
}
