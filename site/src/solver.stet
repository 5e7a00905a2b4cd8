// Finds the ways to pack a kit, which tell whether it's a puzzle that's worth playing.
import ./grid { Cell, Pose }
import ./kit { Kit, Placement, Side }
import ./puzzle { Puzzle }
import ./uniqueness {
  answer_is_found, are_trays, has_one_answer, is_answer, includes, is_measured, makes, offers,
  offers_pose, packs,
}

// A way to set a pair down. The squares of both trays are numbered in one series.
pub data Move { pair: Int, pose: Pose, squares: List<Int> }

pub const both_sides: List<Side> = [:left, :right]

// The number of placements that fill both trays. It stops counting at two.
pub fn count_answers(parts: Kit) -> Int {
  find_packings(
    parts.pairs.size,
    tray_squares(parts, both_sides),
    opening_moves(parts, both_sides),
  ).size
}

// A placement that fills both trays, other than the one that the puzzle was built from.
pub fn another_answer(dealt: Puzzle) -> Placement? {
  claim if result is none { has_one_answer(dealt) }
  claim result != dealt.solution

  answers = find_answers(dealt)
  if answers.first_where(answer => answer != dealt.solution) is some(other) { return other }
  if answers.size > 1 { panic("two answers should differ") }
  none
}

// It stops looking at two.
fn find_answers(dealt: Puzzle) -> List<Placement> {
  claim result.size >= 2 or every placement: Placement {
    if is_answer(dealt.kit, placement) { result.has(placement) }
  }

  parts = dealt.kit
  (empty, moves) = (tray_squares(parts, both_sides), opening_moves(parts, both_sides))
  answers = find_packings(parts.pairs.size, empty, moves)
  prove every placement: Placement {
    if answers.size < 2 and is_answer(parts, placement) { answers.has(placement) }
  } by {
    if answers.size < 2 and is_answer(parts, placement) {
      answer_is_found(dealt, placement, empty, moves, answers)
    }
  }

  answers
}

// Whether one tray could be packed in more than one way, if the other didn't matter. Exchanging
// two pieces of the same shape counts, since they have different partners.
pub fn has_false_trail(parts: Kit, side: Side) -> Bool {
  var moves = List<Move>()

  // A piece that covers the same squares in two poses doesn't make a second way.
  for move in opening_moves(parts, [side]) {
    if not moves.any(other => other.pair == move.pair and other.squares == move.squares) {
      moves.push(move)
    }
  }

  find_packings(parts.pairs.size, tray_squares(parts, [side]), moves).size > 1
}

fn opening_moves(parts: Kit, sides: [Side]) -> List<Move> {
  require not sides.is_empty()
  claim every move in result { is_measured(parts, sides, move) }
  claim if sides[0] == :left {
    every pair in 0..parts.pairs.size { offers(parts, sides, result, pair, parts.left) }
  }

  var moves = List<Move>()
  for pair in 0..parts.pairs.size { moves.extend(moves_of(parts, sides, pair)) }

  moves
}

fn moves_of(parts: Kit, sides: [Side], pair: Int) -> List<Move> {
  require not sides.is_empty()
  claim every move in result { move.pair == pair and is_measured(parts, sides, move) }
  claim if sides[0] == :left { offers(parts, sides, result, pair, parts.left) }

  var moves = List<Move>()
  pins = parts.tray(sides[0])
  for index, pin in pins {
    for turn in 0..4 {
      invariant if sides[0] == :left {
        offers(parts, sides, moves, pair, pins[..index]) and every pose: Pose {
          if pose.pin == pin and pose.turn < turn { offers_pose(parts, sides, moves, pair, pose) }
        }
      }

      pose = parts.pair_pose(pair, sides[0], Pose { pin, turn })
      if not sides.all(side => parts.half_fits([], pair, side, pose)) { continue }
      moves.push(Move { pair, pose, squares: covered_squares(parts, sides, pair, pose) })
    }
  }

  moves
}

fn covered_squares(parts: Kit, sides: [Side], pair: Int, pose: Pose) -> List<Int> {
  claim is_measured(parts, sides, Move { pair, pose, squares: result })

  sides
    .flat_map(side => parts.cells(pair, side, pose).map(cell => number(parts.size, side, cell)))
    .sorted()
}

fn tray_squares(parts: Kit, sides: [Side]) -> List<Int> {
  claim are_trays(parts, sides, result)

  sides.flat_map(side => parts.tray(side).map(cell => number(parts.size, side, cell)))
}

fn number(size: Int, side: Side, cell: Cell) -> Int { (cell.y * size + cell.x) * 2 + Int(side) }

// Always fills the most awkward square next, which keeps the search small.
fn find_packings(pairs: Size, empty: [Int], moves: [Move]) -> List<Placement> {
  claim every packing in result { packing.size == pairs }

  // Unless it has stopped at two, it misses nothing.
  claim result.size >= 2 or every placement: Placement {
    if packs(placement, empty, moves) {
      any packing in result { includes(packing, placement, moves) }
    }
  }

  shelved: Placement = List.filled(pairs, none)
  awkward =
    empty.min_by(square => moves.count(move => move.squares.has(square))) else return [shelved]

  var packings = List<Placement>()
  for index, move in moves {
    invariant every placement: Placement {
      if packs(placement, empty, moves) and any tried in moves[..index] {
        makes(placement, tried) and tried.squares.has(awkward)
      } {
        any packing in packings { includes(packing, placement, moves) }
      }
    }

    if not move.squares.has(awkward) { continue }
    still_empty = empty.filter(square => not move.squares.has(square))
    still_open = moves.filter(other => move.leaves_room_for(other))
    prove every placement: Placement {
      if packs(placement, empty, moves) and makes(placement, move) {
        packs(placement, still_empty, still_open)
      }
    }

    endings = find_packings(pairs, still_empty, still_open)
    packings.extend(endings.map(ending => with_move(ending, move)))
    if packings.size >= 2 { return packings[..2] }
  }

  packings
}

fn with_move(take placement: Placement, move: Move) -> Placement {
  placement[move.pair] = move.pose
  placement
}

fn Move.leaves_room_for(self, other: Move) -> Bool {
  @pair != other.pair and not @squares.any(square => other.squares.has(square))
}
