// Draws the pairs that are in the trays or over them.
import ./gestures
import ./grid { Pose }
import ./kit { Side }
import ./layout { Point }
import ./paints
import ./piece { Piece, winding }
import ./play

live parts = play.current.kit()

pub view Pairs() {
  order = List.filled_by(@parts.pairs.size, pair => pair).sorted_by(pair => pair == play.front_pair)

  for pair in order {
    if play.current.pose_of(pair) is some(pose) { <Pair pair={pair} pose={pose}/> }
  }
}

// Where one half's pin is drawn.
fn pin_point(pair: Int, side: Side, pose: Pose) -> Point {
  layout.pin(@parts, pair, side, pose).plus(gestures.offset(pair, side))
}

view Pair(pair: Int, pose: Pose) {
  is_held = play.current.is_holding(pair)

  <g
    class="pair pair-{paints.of(pair).name}"
    class.held={is_held}
    class.refused={is_held and play.refuse.running}
  >
    for side in Side.all { <Half pair={pair} side={side} pose={pose}/> }
    if is_held {
      <Thread from={pin_point(pair, :left, pose)} to={pin_point(pair, :right, pose)}/>
    }
  </g>
}

view Half(pair: Int, side: Side, pose: Pose) {
  live half = @parts.half_pose(pair, side, pose)
  live angle = winding(@half.turn)

  point = pin_point(pair, side, pose)

  <g class="half half-{side.name}" style.translate="{point.x}px {point.y}px">
    <Piece pair={pair} shape={@parts.pairs[pair].shape(side)} quarters={@angle.quarters}/>
    if play.current.is_holding(pair) {
      for cell in play.current.clashes(side) key "{cell.x},{cell.y},{@half.turn}" {
        <Clash at={Point.of(cell.minus(@half.pin))}/>
      }
    }
  </g>
}

// The mark is in the square's corner, where it won't hide a pin or its pointer.
view Clash(at: Point) {
  <g class="clash" transform="translate({at.svg()})">
    <circle cx="0.32" cy="-0.32" r="0.16"/>
    <path d="M.26,-.38 l.12,.12 m0,-.12 l-.12,.12"/>
  </g>
}

// It's tied under each pin, and sags between them.
pub view Thread(from: Point, to: Point) {
  sag = Point { x: (from.x + to.x) / 2.0, y: (from.y + to.y) / 2.0 + 1.3 }
  (start, end) = (from.along(grid.south, 0.23), to.along(grid.south, 0.23))
  curve = "M{start.svg()} Q{sag.svg()} {end.svg()}"

  <path class="thread" d={curve}/>
  <path class="thread twist" d={curve}/>
}
