// Draws the maker's two grids. A tray forms round whatever has been painted.
import ./draft { Draft }
import ./grid { Cell }
import ./kit { Side }
import ./layout { Point }
import ./making
import ./mascot { Mood, Pat }
import ./outline
import ./paints
import ./piece { Initial, Slab }
import ./stage { Table, Tray }
import ./strokes

live shown = making.current

live mood: Mood = match making.verdict {
  :ready(_) => :hopeful
  :faulty(_) => :calm
}

pub view Easel() {
  <Table
    size={@shown.size}
    class="easel"
    aria-label="The two grids"
    on.pointerdown={strokes.press(event)}
    on.pointermove={strokes.move(event)}
    on.pointerup={strokes.release(event)}
    on.pointercancel={strokes.release(event)}
  >
    for side in Side.all {
      <Sheet side={side}/>
      <Tray size={@shown.size} side={side} cells={@shown.tray(side)}/>
      <Painting side={side}/>
    }
    <Pat size={@shown.size} feeling={@mood} watching={(none, none)}/>
  </Table>
}

fn corner_of(side: Side) -> Text { layout.center(@shown.size, side, grid.origin).svg() }

view Sheet(side: Side) {
  <g class="sheet sheet-{side.name}" transform="translate({corner_of(side)})">
    <path class="paper" d={outline.path(@shown.grid(), -0.24, 0.26)}/>
    for index, cell in @shown.grid() key index {
      <rect
        class="blank"
        x={F64(cell.x) - 0.45}
        y={F64(cell.y) - 0.45}
        width="0.9"
        height="0.9"
        rx="0.12"
      />
    }
  </g>
}

// Every square has its color's initial, for those who can't tell the colors apart.
view Painting(side: Side) {
  <g class="painting painting-{side.name}" transform="translate({corner_of(side)})">
    for pair in 0..@shown.pair_count() {
      half = @shown.half(pair, side)
      <g class="patch" style.color={paints.of(pair).color}>
        <Slab shape={half}/>
        for index, cell in half key index {
          <g class="letter" transform="translate({Point.of(cell).svg()})"><Initial pair={pair}/></g>
        }
      </g>
    }
    if making.culprit is some(pair) {
      <path
        class="fault fault-{paints.of(pair).name}"
        d={outline.path(@shown.half(pair, side), 0.03, 0.18)}
      />
    }
  </g>
}
