// Draws the maker's two grids. A tray forms round whatever has been painted.
import ./cursor
import ./grid { Cell, Pose }
import ./kit { Side }
import ./layout { Point }
import ./making
import ./mascot { Mood, Pat }
import ./outline
import ./paints
import ./pairs { Thread }
import ./piece { Initial, Pin, Slab, winding }
import ./stage { Table, Tray }
import ./strokes

live shown = making.shown

live chosen_pins = (pin_of(making.chosen_pair, :left), pin_of(making.chosen_pair, :right))

fn pin_of(pair: Int, side: Side) -> Cell? { @shown.pose_of(pair, side)?.pin }

live mood: Mood = match making.verdict {
  :ready(_) => :hopeful
  :faulty(:another_answer(_)) => :straining
  :faulty(_) => :calm
}

pub view Easel() {
  <Table
    size={@shown.size}
    class="easel"
    aria-label="The two grids"
    on.pointerdown={strokes.press(event)}
    on.pointermove={strokes.move(event)}
    on.pointerup={strokes.release(event)}
    on.pointercancel={strokes.release(event)}
  >
    for side in Side.all {
      <Sheet side={side}/>
      <Tray size={@shown.size} side={side} cells={@shown.tray(side)}/>
      <Painting side={side}/>
    }
    <Pat size={@shown.size} feeling={@mood} watching={@chosen_pins}/>
    if @chosen_pins is (some(piece), some(partner)) {
      <Thread
        from={layout.center(@shown.size, :left, piece)}
        to={layout.center(@shown.size, :right, partner)}
      />
    }
    for side in Side.all { <Pins side={side}/> }
    if cursor.is_showing { <Cursor/> }
  </Table>
  <p class="sr-only cursor-words" aria-live="polite">
    if cursor.is_showing { {cursor.description} }
  </p>
}

view Cursor() {
  (side, cell) = cursor.square
  point = layout.center(@shown.size, side, cell)

  <rect class="cursor" x={point.x - 0.5} y={point.y - 0.5} width="1" height="1" rx="0.16"/>
}

fn corner_of(side: Side) -> Text { layout.center(@shown.size, side, grid.origin).svg() }

view Sheet(side: Side) {
  <g class="sheet sheet-{side.name}" transform="translate({corner_of(side)})">
    <path class="paper" d={outline.path(@shown.grid(), -0.24, 0.26)}/>
    for index, cell in @shown.grid() key index {
      <rect
        class="blank"
        x={F64(cell.x) - 0.45}
        y={F64(cell.y) - 0.45}
        width="0.9"
        height="0.9"
        rx="0.12"
      />
    }
  </g>
}

// Every square has its color's initial, for those who can't tell the colors apart.
view Painting(side: Side) {
  <g class="painting painting-{side.name}" transform="translate({corner_of(side)})">
    for pair in 0..@shown.pair_count() {
      half = @shown.half(pair, side)
      <g class="patch" style.color={paints.of(pair).color}>
        <Slab shape={half}/>
        for index, cell in half key index {
          <g class="letter" transform="translate({Point.of(cell).svg()})"><Initial pair={pair}/></g>
        }
      </g>
    }
    if making.culprit is some(pair) {
      <path
        class="fault fault-{paints.of(pair).name}"
        d={outline.path(@shown.half(pair, side), 0.03, 0.18)}
      />
    }
  </g>
}

view Pins(side: Side) {
  pairs = List.filled_by(@shown.pair_count(), pair => pair)

  <g class="pins-{side.name}" transform="translate({corner_of(side)})">
    for pair in pairs {
      pose = @shown.pose_of(pair, side) else continue
      is_crowded = pairs.any(other => other != pair and pin_of(other, side) == pose.pin)
      <PlacedPin pair={pair} pose={pose} is_crowded={is_crowded}/>
    }
  </g>
}

// Ties can put several pins on one square. They then shrink, and each stands in its own part of it.
view PlacedPin(pair: Int, pose: Pose, is_crowded: Bool) {
  live angle = winding(pose.turn)

  place = Point { x: F64(pair % 3 - 1) * 0.3, y: F64(pair / 3) * 0.5 - 0.2 }
  point = Point.of(pose.pin).plus(if is_crowded { place } else { Point {} })

  <g
    class="placed-pin pin-{paints.of(pair).name}"
    class.crowded={is_crowded}
    style.color={paints.of(pair).color}
    style.translate="{point.x}px {point.y}px"
  >
    <Pin pair={pair} quarters={@angle.quarters}/>
  </g>
}
