// The drawing of both trays, and of the pairs that are in them or over them.
import ./confetti { Confetti }
import ./gestures
import ./grid
import ./kit { Side }
import ./layout
import ./mascot { Mascot }
import ./outline
import ./pairs { Pairs }
import ./play

live parts = play.current.kit()

pub view Stage() {
  (width, height) = (layout.width(@parts.size), layout.height(@parts.size))

  <div class="table-top" class.dragging={gestures.is_dragging}>
    <svg
      id="stage"
      viewBox="{layout.corner} {layout.corner} {width} {height}"
      style.--aspect={width / height}
      style.--squares={width}
      role="application"
      aria-label="The two trays"
      tabindex="0"
      on.pointerdown={gestures.press_stage(event)}
      on.pointermove={gestures.move(event)}
      on.pointerup={gestures.release(event)}
      on.pointercancel={gestures.cancel(event)}
    >
      for side in Side.all { <Tray side={side}/> }
      <Mascot/>
      <Pairs/>
      if play.current.board.is_solved() { <Confetti size={@parts.size}/> }
    </svg>
  </div>
}

view Tray(side: Side) {
  cells = @parts.tray(side)
  rim = outline.path(cells, -0.24, 0.26)

  <g
    class="tray tray-{side.name}"
    transform="translate({layout.center(@parts.size, side, grid.origin).svg()})"
  >
    <path class="base" d={rim}/>
    <path class="rim" d={rim}/>
    <path class="felt" d={outline.path(cells, -0.05, 0.18)}/>
    for index, cell in cells key index {
      <rect
        class="socket"
        x={F64(cell.x) - 0.45}
        y={F64(cell.y) - 0.45}
        width="0.9"
        height="0.9"
        rx="0.12"
      />
    }
  </g>
}
