// Follows a mouse or a finger. A press becomes a drag once it moves, and is a tap if it never does.
import ./kit { Side }
import ./layout { Point }
import ./play
import ./pointing { on_stage }

// A press may wobble by this many pixels and still be a tap.
const tap_slack = 6.0

// A pin that's pulled this many squares past its grid has left the tray.
const leash = 1.2

// How far a dragged piece leans out of its square, as a share of the way to the pointer.
const lean = 0.3

// A press on one half of a pair. `start` is in the window's pixels, and `reach` is the way from the
// pin to the pointer, in squares.
data Grip {
  pointer: Int,
  pair: Int,
  side: Side,
  start: Point,
  reach: Point = Point {},
  is_on_card: Bool = false,
}

var grip: Grip? = none

// Where on the stage the pin is being pulled to. It's none until a press becomes a drag.
var pulled_to: Point? = none

// The browser sends a click even after a drag, and a card has to tell the two apart.
pub var was_dragged = false

live size = play.current.kit().size

// A key can take the pair out of the hand in the middle of a drag, which ends the drag.
pub live is_dragging = @pulled_to is not none
  and @grip is some(pressed)
  and play.current.hand is some(held)
  and held.pair == pressed.pair
  and held.side == pressed.side

// The way from the dragged pin's square to where it's being pulled.
live pull = if @is_dragging and @grip is some(pressed) and @pulled_to is some(target) {
  target.minus(pin_point(pressed.pair, pressed.side) else target)
} else {
  Point {}
}

pub live is_off_tray = max(@pull.x.abs(), @pull.y.abs()) > leash

// How far from its square to draw a half. Only the one that's being dragged is ever off it.
pub fn offset(pair: Int, side: Side) -> Point {
  if @grip?.pair != pair or @grip?.side != side { return Point {} }
  if @is_off_tray { @pull } else { Point { x: @pull.x * lean, y: @pull.y * lean } }
}

pub fn press_card(event: PointerEvent, pair: Int, side: Side) {
  if not can_begin(event) { return }
  begin(Grip { pointer: event.id, pair, side, start: in_window(event), is_on_card: true })
}

pub fn press_stage(event: PointerEvent) {
  if not can_begin(event) { return }
  point = on_stage(event, @size) else return
  for side in Side.all {
    pair = play.current.pair_at(side, layout.cell_at(@size, side, point)) else continue
    reach = point.minus(pin_point(pair, side) else point)
    begin(Grip { pointer: event.id, pair, side, start: in_window(event), reach })
    return
  }

  call_pin_to(point)
}

pub fn move(event: PointerEvent) {
  pressed = grip_of(event) else return
  point = on_stage(event, @size) else return
  target = point.minus(pressed.reach)
  pin = layout.cell_at(@size, pressed.side, target)
  if @pulled_to is none {
    moved = in_window(event).minus(pressed.start)
    if max(moved.x.abs(), moved.y.abs()) < tap_slack { return }
    @was_dragged = true
    play.pick_up(pressed.pair, pressed.side, over: pin)
  }

  @pulled_to = target
  if @is_dragging { play.change(it => it.move_to(pin)) } else { forget() }
}

pub fn release(event: PointerEvent) {
  pressed = grip_of(event) else return
  if @is_off_tray {
    play.change(it => it.shelve())
  } else if @is_dragging {
    play.set_down()
  } else if @pulled_to is none and not pressed.is_on_card {
    play.pick_up(pressed.pair, pressed.side)
    play.change(it => it.turn(1))
    settle()
  }

  forget()
}

pub fn cancel(event: PointerEvent) {
  if grip_of(event) is none { return }
  if @is_dragging { play.change(it => it.put_back()) }
  forget()
}

// A press on an empty square brings the held pair's pin there, so nobody has to drag.
fn call_pin_to(point: Point) {
  held = play.current.hand else return
  for side in Side.all {
    cell = layout.cell_at(@size, side, point)
    if not play.current.kit().tray(side).has(cell) { continue }
    play.pick_up(held.pair, side)
    play.change(it => it.move_to(cell))
    settle()
  }
}

// After a tap, a pair drops in if it fits, and otherwise waits without complaint.
fn settle() { play.change(it => _ = it.set_down()) }

// A second finger is ignored. The same pointer can only press again if its release was lost.
fn can_begin(event: PointerEvent) -> Bool {
  event.button == 0 and (@grip is none or grip_of(event) is not none)
}

fn begin(pressed: Grip) {
  @grip = pressed
  @pulled_to = none
  @was_dragged = false
}

pub fn forget() {
  @grip = none
  @pulled_to = none
}

fn grip_of(event: PointerEvent) -> Grip? {
  if @grip?.pointer == event.id { @grip } else { none }
}

fn pin_point(pair: Int, side: Side) -> Point? {
  layout.pin(play.current.kit(), pair, side, try play.current.pose_of(pair))
}

fn in_window(event: PointerEvent) -> Point { Point { x: event.client_x, y: event.client_y } }
