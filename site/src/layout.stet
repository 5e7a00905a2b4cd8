// Where things are on the stage, which is the drawing that has both trays. Its unit is one square,
// and its origin is the middle of the left grid's top left square.
import ./grid { Cell, Pose }
import ./kit { Kit, Side }

// A piece can hang two squares over its grid, and shouldn't seem to be in the other tray.
const gap = 2.0
const margin = 0.45

pub data Point { x: F64 = 0.0, y: F64 = 0.0 }

pub fn Point.of(cell: Cell) -> Point { Point { x: F64(cell.x), y: F64(cell.y) } }

pub fn Point.plus(self, other: Point) -> Point { Point { x: @x + other.x, y: @y + other.y } }

pub fn Point.minus(self, other: Point) -> Point { Point { x: @x - other.x, y: @y - other.y } }

pub fn Point.along(self, direction: Cell, distance: F64) -> Point {
  Point { x: @x + F64(direction.x) * distance, y: @y + F64(direction.y) * distance }
}

pub fn Point.svg(self) -> Text { "{@x.to_fixed(2)},{@y.to_fixed(2)}" }

// Both coordinates of the stage's top left corner.
pub const corner = -0.5 - margin

pub fn width(size: Int) -> F64 { 2.0 * (F64(size) + margin) + gap }

pub fn height(size: Int) -> F64 { F64(size) + 2.0 * margin }

// The middle of one of a tray's squares.
pub fn center(size: Int, side: Side, cell: Cell) -> Point {
  Point.of(cell).along(grid.east, if side == :left { 0.0 } else { F64(size) + gap })
}

// The middle of the gap, level with the bottoms of the trays.
pub fn between_trays(size: Int) -> Point {
  Point { x: F64(size) + (gap - 1.0) / 2.0, y: F64(size) - 0.15 }
}

// Where one half of a pair has its pin.
pub fn pin(parts: Kit, pair: Int, side: Side, pose: Pose) -> Point {
  center(parts.size, side, parts.half_pose(pair, side, pose).pin)
}

// The square of one side's grid that's under a point. It may be far outside the tray.
pub fn cell_at(size: Int, side: Side, point: Point) -> Cell {
  local = point.minus(center(size, side, grid.origin))
  Cell(local.x.round().to_int_clamped(-999, 999), local.y.round().to_int_clamped(-999, 999))
}
