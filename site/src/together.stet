// The proof that both trays become full at the same moment. Nothing here is run.
//
// It goes by counting. The pieces that are down never overlap or stick out, and all the pieces
// together have as many squares as the tray. So a tray is full just when no pair is on the shelf,
// and that's the same moment for both.
import ./board { Board }
import ./grid { Cell, Pose }
import ./kit { Side }

pub proof fn trays_fill_together(played: Board) {
  claim played.is_full(:left) == played.is_full(:right)
  claim played.is_solved() == every place in played.placement { place is not none }

  // The same count is made for each tray.
  is_full_when_shelf_is_empty(played, :left)
  is_full_when_shelf_is_empty(played, :right)
}

proof fn is_full_when_shelf_is_empty(played: Board, side: Side) {
  claim played.is_full(side) == every place in played.placement { place is not none }

  spec tray = played.puzzle.kit.tray(side)
  spec covered = laid(played, side, played.placement.size)
  laid_squares_add_up(played, side, played.placement.size)
  laid_squares_are_covered(played, side, played.placement.size)
  laid_squares_differ(played, side, played.placement.size)
  pigeonhole(covered, cell => cell, tray)
  prove played.is_full(side) == every cell in tray { covered.has(cell) }
  if played.is_full(side) { pigeonhole(tray, cell => cell, covered) }
}

// The squares that the first `count` pairs cover in one tray.
spec fn laid(played: Board, side: Side, count: Int) -> [Cell] {
  if not (0 < count <= played.placement.size) { return [] }
  earlier = laid(played, side, count - 1)
  pose = played.placement[count - 1] else return earlier
  earlier + played.puzzle.kit.cells(count - 1, side, pose)
}

proof fn laid_squares_add_up(played: Board, side: Side, count: Int) {
  require 0 <= count <= played.placement.size

  spec total = played.puzzle.kit.pairs[..count].sum(pair => pair.shape(side).size)
  claim laid(played, side, count).size <= total
  claim (laid(played, side, count).size == total)
    == every pair in 0..count { played.placement[pair] is not none }

  if count > 0 { laid_squares_add_up(played, side, count - 1) }
}

proof fn laid_squares_are_covered(played: Board, side: Side, count: Int) {
  require 0 <= count <= played.placement.size
  claim every cell: Cell {
    laid(played, side, count).has(cell) == any pair in 0..count {
      played.puzzle.kit.covers(pair, side, played.placement[pair], cell)
    }
  }

  if count > 0 { laid_squares_are_covered(played, side, count - 1) }
}

proof fn laid_squares_differ(played: Board, side: Side, count: Int) {
  require 0 <= count <= played.placement.size
  claim laid(played, side, count).all_distinct(cell => cell)

  if count > 0 {
    laid_squares_differ(played, side, count - 1)
    laid_squares_are_covered(played, side, count - 1)
    if played.placement[count - 1] is some(pose) {
      spec parts = played.puzzle.kit
      footprint_has_no_repeats(
        parts.half_pose(count - 1, side, pose),
        parts.pairs[count - 1].shape(side),
      )
    }
  }
}

proof fn footprint_has_no_repeats(pose: Pose, shape: [Cell]) {
  require not grid.has_repeats(shape)
  claim pose.footprint(shape).all_distinct(cell => cell)
}
