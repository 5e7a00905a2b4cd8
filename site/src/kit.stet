// The trays and the pairs, and what it means for a pair to fit and for a tray to be full.
import ./grid { Cell, Pose, Shape }
import ./ties { Tie }

// `noun` is what the half of a pair on that side is called.
pub table Side | noun: Str {
  left         | "piece"
  right        | "partner"
}

pub data Pair { piece: Shape, partner: Shape, tie: Tie }

// The limits on a half, whether it's dealt or homemade.
pub const fewest_squares = 3
pub const most_squares = 6

// No square is further than this from its pin, so that a piece stays near its tray as it turns.
const longest_reach = 2

pub fn is_in_reach(pin: Cell, cell: Cell) -> Bool {
  max((cell.x - pin.x).abs(), (cell.y - pin.y).abs()) <= longest_reach
}

// Two trays, and the pairs to put in them. A pair is known by its position in `pairs`.
pub data Kit { size: Int, left: List<Cell>, right: List<Cell>, pairs: List<Pair> }

// The pose of each pair, or none for one that's on the shelf. A pair's pose is always that of its
// left half. A partner's is never stored, so it can't drift away from its piece.
pub type Placement = List<Pose?>

pub fn Pair.shape(self, side: Side) -> [Cell] {
  if side == :left { @piece } else { @partner }
}

pub fn Kit.tray(self, side: Side) -> [Cell] {
  if side == :left { @left } else { @right }
}

// The pose of one half of a pair.
pub fn Kit.half_pose(self, pair: Int, side: Side, pose: Pose) -> Pose {
  if side == :left { pose } else { @pairs[pair].tie.follow(pose, @size) }
}

// The pose that a pair needs for one of its halves to be at `half`.
pub fn Kit.pair_pose(self, pair: Int, side: Side, half: Pose) -> Pose {
  claim if @half_pose(pair, side, result) returns reached { reached == half }

  if side == :left { half } else { @pairs[pair].tie.lead(half, @size) }
}

// The squares that one half of a pair covers.
pub fn Kit.cells(self, pair: Int, side: Side, pose: Pose) -> List<Cell> {
  @half_pose(pair, side, pose).footprint(@pairs[pair].shape(side))
}

pub fn Kit.covers(self, pair: Int, side: Side, place: Pose?, cell: Cell) -> Bool {
  place is some(pose) and @cells(pair, side, pose).has(cell)
}

// Whether a square is in the tray, and has no piece on it other than this pair's own.
pub fn Kit.is_free(self, placement: [Pose?], pair: Int, side: Side, cell: Cell) -> Bool {
  claim result
    == (@tray(side).has(cell) and every other, place in placement {
      other == pair or not @covers(other, side, place, cell)
    })

  for other, place in placement {
    if other != pair and @covers(other, side, place, cell) { return false }
  }

  @tray(side).has(cell)
}

// What it means for a half to fit: it's all in its tray, and on no other pair.
pub spec fn Kit.has_room(self, placement: [Pose?], pair: Int, side: Side, pose: Pose) -> Bool {
  every cell in @cells(pair, side, pose) {
    @tray(side).has(cell)
      and every other, place in placement { other == pair or not @covers(other, side, place, cell) }
  }
}

pub fn Kit.half_fits(self, placement: [Pose?], pair: Int, side: Side, pose: Pose) -> Bool {
  claim result == @has_room(placement, pair, side, pose)

  @cells(pair, side, pose).all(cell => @is_free(placement, pair, side, cell))
}

pub fn Kit.fits(self, placement: [Pose?], pair: Int, pose: Pose) -> Bool {
  claim result == every side: Side { @has_room(placement, pair, side, pose) }

  @half_fits(placement, pair, :left, pose) and @half_fits(placement, pair, :right, pose)
}

// The pair that's on a square.
pub fn Kit.pair_on(self, placement: [Pose?], side: Side, cell: Cell) -> Int? {
  claim (result is none) == every pair, place in placement { not @covers(pair, side, place, cell) }
  claim if result is some(pair) { @covers(pair, side, placement[pair], cell) }

  for pair, place in placement {
    if @covers(pair, side, place, cell) { return pair }
  }

  none
}

pub fn Kit.is_full(self, placement: [Pose?], side: Side) -> Bool {
  claim result == every cell in @tray(side) {
    any pair, place in placement { @covers(pair, side, place, cell) }
  }

  @tray(side).all(cell => @pair_on(placement, side, cell) is not none)
}

// Whether a tray has just as many squares as its pieces do, with none of them listed twice.
pub fn Kit.adds_up(self, side: Side) -> Bool {
  not grid.has_repeats(@tray(side))
    and @pairs.all(
      pair => pair.shape(side).has(grid.origin) and not grid.has_repeats(pair.shape(side))
    )
    and @pairs.sum(pair => pair.shape(side).size) == @tray(side).size
}
