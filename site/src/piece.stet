import ./grid { Cell }
import ./outline
import ./paints

// One half of a pair, with its pin at the origin. The thick edge is turned separately from the
// face, so that it always shows at the bottom. The pointer shows a turn that the shape would hide.
pub view Piece(pair: Int, shape: [Cell], quarters: Int = 0) {
  paint = paints.of(pair)
  edge = outline.path(shape, 0.05, 0.18)

  <g class="piece" style.color={paint.color}>
    <g class="thickness">
      <path class="turning" style.rotate="{quarters * 90}deg" d={edge}/>
    </g>
    <g class="turning" style.rotate="{quarters * 90}deg">
      <path class="face" d={edge}/>
      for index, cell in shape key index {
        <rect
          class="square"
          x={F64(cell.x) - 0.3}
          y={F64(cell.y) - 0.3}
          width="0.6"
          height="0.6"
          rx="0.14"
        />
      }
      <polygon class="pointer" points="-0.2,-0.16 0,-0.5 0.2,-0.16"/>
    </g>
    <circle class="pin" r="0.23"/>
    <text class="initial" transform="scale(0.02)" y="5">{paint.title.first_bytes(1)}</text>
  </g>
}
