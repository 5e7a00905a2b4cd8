import ./grid { Cell, Turn }
import ./outline
import ./paints

// The quarter turns to draw something at. They count on past a full turn, so that the drawing never
// spins the long way round.
pub helper winding(turn: Turn) {
  pub var quarters = Int(turn)

  task wind {
    restart on turn

    @quarters = grid.wound_to(@quarters, turn)
  }
}

// One half of a pair, with its pin at the origin.
pub view Piece(pair: Int, shape: [Cell], quarters: Int = 0) {
  <g class="piece" style.color={paints.of(pair).color}>
    <Slab shape={shape} quarters={quarters}/>
    <Pin pair={pair} quarters={quarters}/>
  </g>
}

// A half without its pin, in the color of whatever it's in. The thick edge is turned separately
// from the face, so that it always shows at the bottom.
pub view Slab(shape: [Cell], quarters: Int = 0) {
  edge = outline.path(shape, 0.05, 0.18)

  <g class="thickness">
    <path class="turning" style.rotate="{quarters * 90}deg" d={edge}/>
  </g>
  <g class="turning" style.rotate="{quarters * 90}deg">
    <path class="face" d={edge}/>
    for index, cell in shape key index {
      <rect
        class="square"
        x={F64(cell.x) - 0.3}
        y={F64(cell.y) - 0.3}
        width="0.6"
        height="0.6"
        rx="0.14"
      />
    }
  </g>
}

// The pointer shows a turn that the shape would hide.
pub view Pin(pair: Int, quarters: Int) {
  <g class="turning" style.rotate="{quarters * 90}deg">
    <polygon class="pointer" points="-0.2,-0.16 0,-0.5 0.2,-0.16"/>
  </g>
  <circle class="pin" r="0.23"/>
  <Initial pair={pair}/>
}

pub view Initial(pair: Int) {
  <text class="initial" transform="scale(0.02)" y="5">{paints.of(pair).title.first_bytes(1)}</text>
}
