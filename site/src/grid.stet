// Squares, poses and shapes. As on the screen, x runs to the right and y runs down.
import json { Json }

pub data Cell { x: Int, y: Int }
Cell is Json

// A number of quarter turns, clockwise.
pub type Turn = Int where 0 <= it <= 3

// Where a piece is: the square that its pin is on, and how far it has turned round that pin.
pub data Pose { pin: Cell, turn: Turn = 0 }
Pose is Json

// The squares of a piece that hasn't been turned, counted from its pin.
pub type Shape = List<Cell>

pub const origin = Cell { x: 0, y: 0 }
pub const east = Cell { x: 1, y: 0 }
pub const south = Cell { x: 0, y: 1 }
pub const west = Cell { x: -1, y: 0 }
pub const north = Cell { x: 0, y: -1 }

pub fn Cell.new(x: Int, y: Int) -> Cell { Cell { x, y } }

pub fn Cell.plus(self, other: Cell) -> Cell { Cell(@x + other.x, @y + other.y) }

pub fn Cell.minus(self, other: Cell) -> Cell { Cell(@x - other.x, @y - other.y) }

// Whether it's on a grid that has `size` squares each way.
pub fn Cell.is_within(self, size: Int) -> Bool { 0 <= @x < size and 0 <= @y < size }

// The nearest square that's on such a grid.
pub fn Cell.kept_within(self, size: Int) -> Cell {
  Cell(@x.clamp(0, size - 1), @y.clamp(0, size - 1))
}

// Turns it round the origin.
pub fn Cell.turned(self, turn: Turn) -> Cell {
  match turn {
    0 => self
    1 => Cell(-@y, @x)
    2 => Cell(-@x, -@y)
    else => Cell(@y, -@x)
  }
}

// The turn that any number of quarter turns comes to. A negative number is counterclockwise.
pub fn to_turn(quarters: Int) -> Turn { quarters.floor_mod(4) }

// Counts on or back from a number of quarter turns to one that comes to `turn`, by the shorter way.
pub fn wound_to(quarters: Int, turn: Turn) -> Int {
  claim result.floor_mod(4) == turn
  claim (result - quarters).abs() <= 2

  quarters + (turn - quarters + 1).floor_mod(4) - 1
}

pub fn Pose.moved(self, step: Cell) -> Pose { Pose { pin: @pin.plus(step), turn: @turn } }

pub fn Pose.turned(self, quarters: Int) -> Pose {
  Pose { pin: @pin, turn: to_turn(@turn + quarters) }
}

// The squares that a shape covers in this pose.
pub fn Pose.footprint(self, shape: [Cell]) -> List<Cell> {
  shape.map(cell => @pin.plus(cell.turned(@turn)))
}

// The shape that covers these squares in this pose.
pub fn Pose.shape_covering(self, cells: [Cell]) -> Shape {
  claim if @footprint(result) returns covered { covered == cells }

  cells.map(cell => cell.minus(@pin).turned(to_turn(-@turn)))
}

// The top left and bottom right squares of the smallest box that holds them all.
pub fn bounds(cells: [Cell]) -> (Cell, Cell) {
  (xs, ys) = (cells.map(cell => cell.x), cells.map(cell => cell.y))
  (Cell(xs.min() else 0, ys.min() else 0), Cell(xs.max() else 0, ys.max() else 0))
}

pub fn has_repeats(cells: [Cell]) -> Bool {
  claim result == not cells.all_distinct(cell => cell)

  for index, cell in cells {
    if cells[..index].has(cell) { return true }
  }

  false
}

// Whether the squares are all in one part, joined by their sides and not just by their corners.
pub fn is_connected(cells: [Cell]) -> Bool {
  var reached: List<Cell> = [cells.first() else return true]
  while cells.first_where(cell => not reached.has(cell) and touches(reached, cell)) is some(next) {
    reached.push(next)
  }

  cells.all(cell => reached.has(cell))
}

fn touches(cells: [Cell], cell: Cell) -> Bool {
  [east, south, west, north].any(step => cells.has(cell.plus(step)))
}

// Whether one could be laid exactly on the other, by sliding it, turning it or flipping it over.
pub fn are_alike(first: [Cell], second: [Cell]) -> Bool {
  turns_onto(first, second) or turns_onto(first.map(cell => Cell(-cell.x, cell.y)), second)
}

fn turns_onto(first: [Cell], second: [Cell]) -> Bool {
  turns: List<Turn> = [0, 1, 2, 3]
  turns.any(turn => slides_onto(first.map(cell => cell.turned(turn)), second))
}

fn slides_onto(first: [Cell], second: [Cell]) -> Bool {
  shift = bounds(second).0.minus(bounds(first).0)
  first.size == second.size and first.all(cell => second.has(cell.plus(shift)))
}

// The squares that have `mark` in a drawing such as "##. .##", which has a word for each row.
pub fn drawn(drawing: Str, mark: u8 = '#') -> List<Cell> {
  var cells = List<Cell>()
  for y, row in drawing.words().list() {
    for x in 0..row.size {
      if row[x] == mark { cells.push(Cell(x, y)) }
    }
  }

  cells
}
