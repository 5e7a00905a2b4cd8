// The first five of the six checks that a draft has to pass. The sixth needs the solver, and is in
// homemade.stet.
import ./draft { Draft }
import ./grid { Cell }
import ./kit { Placement, Side, fewest_squares, most_squares }

// These are in the order of the checks.
pub type Fault =
  | too_few_pairs
  | wrong_size(pair: Int, side: Side, squares: Int)
  | broken_half(pair: Int, side: Side)
  | alike_halves(pair: Int)
  | broken_tray(Side)
  | alike_trays
  | no_pin(pair: Int)
  | no_tie(pair: Int)
  | stray_pin(pair: Int, side: Side)
  | long_reach(pair: Int, side: Side)
  | another_answer(Placement)

// The pair that's at fault, if any one is.
pub fn Fault.pair(self) -> Int? {
  match self {
    :wrong_size(pair, _, _) | :broken_half(pair, _) | :alike_halves(pair) => pair
    :no_pin(pair) | :no_tie(pair) | :stray_pin(pair, _) | :long_reach(pair, _) => pair
    :too_few_pairs | :broken_tray(_) | :alike_trays | :another_answer(_) => none
  }
}

// Checks 1 to 4, as the rules word them.
pub spec fn is_well_painted(made: Draft) -> Bool {
  (any first in 0..6 {
    made.uses(first) and any second in 0..first { made.uses(second) }
  })
    and (every pair in 0..made.pair_count() {
      every side: Side {
        3 <= made.half(pair, side).size <= 6 and grid.is_connected(made.half(pair, side))
      }
    })
    and (every pair in 0..made.pair_count() {
      not grid.are_alike(made.half(pair, :left), made.half(pair, :right))
    })
    and (every side: Side { grid.is_connected(made.tray(side)) })
    and not grid.are_alike(made.tray(:left), made.tray(:right))
}

// Check 5, for one pair.
pub spec fn is_well_tied(made: Draft, pair: Int) -> Bool {
  every side: Side {
    made.pose_of(pair, side) is some(pose)
      and made.color_at(side, pose.pin) == pair
      and every cell in made.half(pair, side) {
        (cell.x - pose.pin.x).abs() <= 2 and (cell.y - pose.pin.y).abs() <= 2
      }
  }
}

// The first thing that's wrong with the paint.
pub fn paint_fault(made: Draft) -> Fault? {
  claim (result is none) == is_well_painted(made)
  claim result is not some(:another_answer(_))

  // The last color is one pair, so there are two if any color before it is used.
  pairs = made.pair_count()
  if not List.filled_by(max(pairs - 1, 0), pair => pair).any(pair => made.uses(pair)) {
    return :too_few_pairs
  }

  for pair in 0..pairs {
    if half_fault(made, pair, :left) is some(fault) { return fault }
    if half_fault(made, pair, :right) is some(fault) { return fault }
  }

  for pair in 0..pairs {
    if grid.are_alike(made.half(pair, :left), made.half(pair, :right)) {
      return :alike_halves(pair)
    }
  }

  if not grid.is_connected(made.tray(:left)) { return :broken_tray(:left) }
  if not grid.is_connected(made.tray(:right)) { return :broken_tray(:right) }
  if grid.are_alike(made.tray(:left), made.tray(:right)) { :alike_trays } else { none }
}

fn half_fault(made: Draft, pair: Int, side: Side) -> Fault? {
  half = made.half(pair, side)
  if not (fewest_squares <= half.size <= most_squares) { return :wrong_size(pair, side, half.size) }
  if grid.is_connected(half) { none } else { :broken_half(pair, side) }
}

// The first thing that's wrong with one pair's pin and tie.
pub fn tie_fault(made: Draft, pair: Int) -> Fault? {
  claim (result is none) == is_well_tied(made, pair)
  claim if result is some(fault) { fault.pair() == pair }

  piece = made.pose_of(pair, :left) else return :no_pin(pair)
  if pin_fault(made, pair, :left, piece.pin) is some(fault) { return fault }
  partner = made.pose_of(pair, :right) else return :no_tie(pair)
  pin_fault(made, pair, :right, partner.pin)
}

fn pin_fault(made: Draft, pair: Int, side: Side, pin: Cell) -> Fault? {
  if made.color_at(side, pin) != pair { return :stray_pin(pair, side) }
  is_near = made.half(pair, side).all(cell => kit.is_in_reach(pin, cell))
  if is_near { none } else { :long_reach(pair, side) }
}
