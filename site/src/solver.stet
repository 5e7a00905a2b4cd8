// Finds the ways to pack a kit, which tell whether it's a puzzle that's worth playing.
import ./grid { Cell, Pose }
import ./kit { Kit, Placement, Side }

// A way to set a pair down. The squares of both trays are numbered in one series.
data Move { pair: Int, pose: Pose, squares: List<Int> }

// The number of placements that fill both trays. It stops counting at two.
pub fn count_answers(parts: Kit) -> Int { find_answers(parts).size }

// A placement that fills both trays, other than `known`.
pub fn another_answer(parts: Kit, known: Placement) -> Placement? {
  find_answers(parts).first_where(answer => answer != known)
}

// It stops looking at two.
fn find_answers(parts: Kit) -> List<Placement> {
  squares = Side.all.flat_map(side => numbered(parts, side, parts.tray(side)))
  find_packings(squares, opening_moves(parts, Side.all)).map(packing => {
    List.filled_by(parts.pairs.size, pair => packing.first_where(move => move.pair == pair)?.pose)
  })
}

// Whether one tray could be packed in more than one way, if the other didn't matter. Exchanging
// two pieces of the same shape counts, since they have different partners.
pub fn has_false_trail(parts: Kit, side: Side) -> Bool {
  var moves = List<Move>()

  // A piece that covers the same squares in two poses doesn't make a second way.
  for move in opening_moves(parts, [side]) {
    if not moves.any(other => other.pair == move.pair and other.squares == move.squares) {
      moves.push(move)
    }
  }

  find_packings(numbered(parts, side, parts.tray(side)), moves).size > 1
}

fn opening_moves(parts: Kit, sides: [Side]) -> List<Move> {
  var moves = List<Move>()
  for pair in 0..parts.pairs.size {
    for pin in parts.tray(sides[0]) {
      for turn in 0..4 {
        pose = parts.pair_pose(pair, sides[0], Pose { pin, turn })
        if not sides.all(side => parts.half_fits([], pair, side, pose)) { continue }
        squares = sides.flat_map(side => numbered(parts, side, parts.cells(pair, side, pose)))
        moves.push(Move { pair, pose, squares: squares.sorted() })
      }
    }
  }

  moves
}

fn numbered(parts: Kit, side: Side, cells: [Cell]) -> List<Int> {
  cells.map(cell => (Int(side) * parts.size + cell.y) * parts.size + cell.x)
}

// Always fills the most awkward square next, which keeps the search small.
fn find_packings(empty: [Int], moves: [Move]) -> List<List<Move>> {
  awkward = empty.min_by(square => moves.count(move => move.squares.has(square))) else return [[]]
  var packings = List<List<Move>>()
  for move in moves {
    if not move.squares.has(awkward) { continue }
    still_empty = empty.filter(square => not move.squares.has(square))
    for rest in find_packings(still_empty, moves.filter(other => move.leaves_room_for(other))) {
      packings.push(rest + [move])
      if packings.size == 2 { return packings }
    }
  }

  packings
}

fn Move.leaves_room_for(self, other: Move) -> Bool {
  @pair != other.pair and not @squares.any(square => other.squares.has(square))
}
