// Follows a mouse or a finger over the maker's grids.
import ./cursor
import ./grid { Cell }
import ./kit { Side }
import ./layout { Point }
import ./making
import ./pointing { on_stage }

// A quick drag is reported at points that are far apart. The line between them is looked at this
// many times for each square of its length.
const looks_per_square = 4.0

data Stroke { pointer: Int, last: Point }

var stroke: Stroke? = none

live size = making.current.size

// A second finger is ignored. The same pointer can only press again if its release was lost.
pub fn press(event: PointerEvent) {
  if event.button != 0 or (@stroke is some(begun) and begun.pointer != event.id) { return }
  point = on_stage(event, @size) else return

  // Nobody should paint on a draft that they can't see.
  if making.is_showing_another { return making.show_draft() }
  making.end_stroke()
  @stroke = Stroke { pointer: event.id, last: point }
  if square_at(point) is some((side, cell)) {
    cursor.hide_at(side, cell)
    making.press(side, cell)
  }
}

pub fn move(event: PointerEvent) {
  if @stroke is some(begun) and begun.pointer == event.id {
    point = on_stage(event, @size) else return
    making.continue_stroke(squares_along(begun.last, point))
    @stroke = Stroke { ..begun, last: point }
  }
}

pub fn release(event: PointerEvent) {
  if @stroke?.pointer == event.id { forget() }
}

pub fn forget() {
  @stroke = none
  making.end_stroke()
}

fn squares_along(from: Point, to: Point) -> List<(Side, Cell)> {
  way = to.minus(from)
  looks = (max(way.x.abs(), way.y.abs()) * looks_per_square).ceil().to_int_clamped(1, 9999)
  var squares = List<(Side, Cell)>()
  for look in 1..=looks {
    share = F64(look) / F64(looks)
    point = from.plus(Point { x: way.x * share, y: way.y * share })
    if square_at(point) is some(square) { squares.push(square) }
  }

  squares
}

fn square_at(point: Point) -> (Side, Cell)? {
  Side.all
    .map(side => (side, layout.cell_at(@size, side, point)))
    .first_where(((_, cell)) => cell.is_within(@size))
}
