// What makes a kit a fair puzzle.
import ./grid { Pose }
import ./kit { Kit, Pair, Placement, Side }

// A kit, with the placement that it was built from.
pub type Puzzle { pub readonly kit: Kit, pub readonly solution: Placement }
  claim is_solution(@kit, @solution)
  claim @kit.adds_up(:left) and @kit.adds_up(:right)
  claim every pair in @kit.pairs { not grid.are_alike(pair.piece, pair.partner) }
  claim not grid.are_alike(@kit.left, @kit.right)
  claim every pair in @kit.pairs { is_whole(pair) }
  // A pin can only be steered round the grid, so a square outside it might be out of reach.
  claim every side: Side {
    every cell in @kit.tray(side) { cell.is_within(@kit.size) }
  }

// This is the only way to make a Puzzle. It returns none for one that would break a rule.
pub fn Puzzle.checked(take kit: Kit, take solution: Placement) -> Puzzle? {
  if kit.pairs.any(pair => grid.are_alike(pair.piece, pair.partner)) { return none }
  if grid.are_alike(kit.left, kit.right) { return none }
  if not kit.pairs.all(pair => is_whole(pair)) { return none }
  if not (is_on_grid(kit, :left) and is_on_grid(kit, :right)) { return none }
  if not (kit.adds_up(:left) and kit.adds_up(:right) and is_solution(kit, solution)) { return none }
  Puzzle { kit, solution }
}

fn is_whole(pair: Pair) -> Bool {
  grid.is_connected(pair.piece) and grid.is_connected(pair.partner)
}

fn is_on_grid(kit: Kit, side: Side) -> Bool { kit.tray(side).all(cell => cell.is_within(kit.size)) }

// Whether every pair is set down where it fits, and both trays are full.
fn is_solution(kit: Kit, placement: [Pose?]) -> Bool {
  claim result
    == (placement.size == kit.pairs.size and every side: Side {
      kit.is_full(placement, side) and every pair, place in placement {
        place is some(pose) and kit.has_room(placement, pair, side, pose)
      }
    })

  if placement.size != kit.pairs.size { return false }
  for pair, place in placement {
    if not (place is some(pose) and kit.fits(placement, pair, pose)) { return false }
  }

  kit.is_full(placement, :left) and kit.is_full(placement, :right)
}
