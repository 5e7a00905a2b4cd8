// The shelf has a card for each pair.
import ./gestures
import ./grid
import ./kit { Side }
import ./notes { Notes }
import ./paints
import ./piece { Piece }
import ./play

pub view Shelf() {
  <ul class="shelf" aria-label="Shelf">
    for pair in 0..play.current.kit().pairs.size { <Card pair={pair}/> }
  </ul>
}

view Card(pair: Int) {
  <li
    class="pair-card"
    class.away={play.current.pose_of(pair) is not none}
    class.in-hand={play.current.is_holding(pair)}
    style.--paint={paints.of(pair).color}
  >
    <div class="halves">
      for side in Side.all { <Half pair={pair} side={side}/> }
    </div>
    <Notes pair={pair}/>
  </li>
}

view Half(pair: Int, side: Side) {
  shape = play.current.kit().pairs[pair].shape(side)
  (first, last) = grid.bounds(shape)

  // All but the longest pieces are drawn to the same scale.
  span = F64(max(3, max(last.x - first.x, last.y - first.y))) + 1.2
  (left, top) = ((F64(first.x + last.x) - span) / 2.0, (F64(first.y + last.y) - span) / 2.0)

  <button
    class="plain"
    aria-label="{paints.of(pair).title} {side.noun}"
    on.click={if event.click_count == 0 or not gestures.was_dragged { play.pick_up(pair, side) }}
    on.pointerdown={gestures.press_card(event, pair, side)}
    on.pointermove={gestures.move(event)}
    on.pointerup={gestures.release(event)}
    on.pointercancel={gestures.cancel(event)}
  >
    <svg viewBox="{left} {top} {span} {span}" aria-hidden="true">
      <Piece pair={pair} shape={shape}/>
    </svg>
  </button>
}
