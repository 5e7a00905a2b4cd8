// The pairs that have been set down. Only this file can change them.
import ./grid { Cell, Pose }
import ./kit { Placement, Side }
import ./puzzle { Puzzle }

pub type Board { pub readonly puzzle: Puzzle, pub readonly placement: Placement }
  claim @placement.size == @puzzle.kit.pairs.size
  // The squares of a pair that's down can always be worked out, which together.stet relies on.
  claim every side: Side { is_measurable(@puzzle.kit, @placement, side) }
  // Nothing that's set down sticks out of its tray.
  claim every side: Side { is_inside(@puzzle.kit, @placement, side) }
  // No square ever has two pieces on it.
  claim every side: Side { is_apart(@puzzle.kit, @placement, side) }

pub spec fn is_measurable(parts: kit.Kit, placement: [Pose?], side: Side) -> Bool {
  every pair, place in placement {
    if place is some(pose) { parts.cells(pair, side, pose) returns _ }
  }
}

pub spec fn is_inside(parts: kit.Kit, placement: [Pose?], side: Side) -> Bool {
  every pair, place in placement {
    every cell: Cell {
      if parts.covers(pair, side, place, cell) { parts.tray(side).has(cell) }
    }
  }
}

pub spec fn is_apart(parts: kit.Kit, placement: [Pose?], side: Side) -> Bool {
  every pair, place in placement {
    every other in 0..pair {
      every cell: Cell {
        not (parts.covers(pair, side, place, cell)
          and parts.covers(other, side, placement[other], cell))
      }
    }
  }
}

// Whether a placement keeps all of a board's claims.
pub spec fn is_sound(parts: kit.Kit, placement: [Pose?]) -> Bool {
  placement.size == parts.pairs.size and every side: Side {
    is_measurable(parts, placement, side)
      and is_inside(parts, placement, side)
      and is_apart(parts, placement, side)
  }
}

pub fn Board.new(take puzzle: Puzzle) -> Board {
  claim result.puzzle == puzzle and every place in result.placement { place is none }

  placement: Placement = List.filled(puzzle.kit.pairs.size, none)
  Board { puzzle, placement }
}

pub fn Board.fits(self, pair: Int, pose: Pose) -> Bool { @puzzle.kit.fits(@placement, pair, pose) }

// Sets a pair down, or moves one that's down already. Returns false unless both halves fit.
pub fn Board.set_down(edit self, pair: Int, pose: Pose) -> Bool {
  claim result == every side: Side { @puzzle.kit.has_room(old @placement, pair, side, pose) }
  claim @puzzle == old @puzzle
  claim if result {
    @placement == (old @placement).with_item_at(pair, some(pose))
  }

  claim if not result { identical(self, old self) }

  if not @fits(pair, pose) { return false }
  @placement[pair] = pose
  true
}

pub fn Board.shelve(edit self, pair: Int) {
  claim @puzzle == old @puzzle and @placement == (old @placement).with_item_at(pair, none)

  @placement[pair] = none
}

pub fn Board.pair_on(self, side: Side, cell: Cell) -> Int? {
  @puzzle.kit.pair_on(@placement, side, cell)
}

pub fn Board.is_full(self, side: Side) -> Bool { @puzzle.kit.is_full(@placement, side) }

pub fn Board.is_solved(self) -> Bool { @is_full(:left) and @is_full(:right) }

// A pin is one of its piece's squares, so a pair that's down has its pin in the tray, on the grid.
pub proof fn pin_is_on_grid(played: Board, pair: Int) {
  claim if played.placement.get(pair) is some(some(pose)) {
    pose.pin.is_within(played.puzzle.kit.size)
  }

  if played.placement.get(pair) is some(some(pose)) {
    prove played.puzzle.kit.pairs[pair].shape(:left).has(grid.origin)
  }
}
