// The drawing of both trays, and of the pairs that are in them or over them.
import ./confetti { Confetti }
import ./gestures
import ./grid { Cell }
import ./kit { Side }
import ./layout
import ./mascot { Mascot }
import ./outline
import ./pairs { Pairs }
import ./play

live parts = play.current.kit()

pub view Stage() {
  <Table
    size={@parts.size}
    is_lifted={gestures.is_dragging}
    aria-label="The two trays"
    on.pointerdown={gestures.press_stage(event)}
    on.pointermove={gestures.move(event)}
    on.pointerup={gestures.release(event)}
    on.pointercancel={gestures.cancel(event)}
  >
    for side in Side.all {
      <Tray size={@parts.size} side={side} cells={@parts.tray(side)}/>
    }
    <Mascot/>
    <Pairs/>
    if play.current.board.is_solved() { <Confetti size={@parts.size}/> }
  </Table>
}

// An empty drawing with room for two grids, for the game or the maker.
pub view Table(size: Int, is_lifted: Bool = false, children: view(), ...svg) {
  (width, height) = (layout.width(size), layout.height(size))

  <div class="table-top" class.dragging={is_lifted}>
    <svg
      id="stage"
      viewBox="{layout.corner} {layout.corner} {width} {height}"
      style.--aspect={width / height}
      style.--squares={width}
      role="application"
      tabindex="0"
      ...
    >
      children()
    </svg>
  </div>
}

pub view Tray(size: Int, side: Side, cells: [Cell]) {
  rim = outline.path(cells, -0.24, 0.26)

  <g
    class="tray tray-{side.name}"
    transform="translate({layout.center(size, side, grid.origin).svg()})"
  >
    <path class="base" d={rim}/>
    <path class="rim" d={rim}/>
    <path class="felt" d={outline.path(cells, -0.05, 0.18)}/>
    for index, cell in cells key index {
      <rect
        class="socket"
        x={F64(cell.x) - 0.45}
        y={F64(cell.y) - 0.45}
        width="0.9"
        height="0.9"
        rx="0.12"
      />
    }
  </g>
}
