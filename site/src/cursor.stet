// What the keys do in the maker. They work on the square that's under a cursor.
import widgets/shortcuts { Command }
import ./draft { Color, most_pairs }
import ./grid { Cell }
import ./kit { Side }
import ./making { Tool }
import ./paints

pub type Order =
  | choose_color(Color)
  | choose_tool(Tool)
  | step(Cell)
  | sweep(Cell)
  | press
  | turn(quarters: Int)
  | show_draft
  | undo

const moves: List<Command<Order>> = [
  Command { id: :choose_tool(:eraser), label: "Eraser", keys: "x" },
  Command { id: :choose_tool(:pin), label: "Pin", keys: "p" },
  Command { id: :step(grid.west), label: "Move left", keys: "left" },
  Command { id: :step(grid.east), label: "Move right", keys: "right" },
  Command { id: :step(grid.north), label: "Move up", keys: "up" },
  Command { id: :step(grid.south), label: "Move down", keys: "down" },
  Command { id: :press, label: "Paint, erase or pin", keys: "enter" },
  Command { id: :press, label: "Paint, erase or pin", keys: "space" },
  Command { id: :sweep(grid.west), label: "Stroke to the left", keys: "shift+left" },
  Command { id: :sweep(grid.east), label: "Stroke to the right", keys: "shift+right" },
  Command { id: :sweep(grid.north), label: "Stroke up", keys: "shift+up" },
  Command { id: :sweep(grid.south), label: "Stroke down", keys: "shift+down" },
  Command { id: :turn(1), label: "Turn the pointer right", keys: "r" },
  Command { id: :turn(-1), label: "Turn the pointer left", keys: "shift+r" },
  Command { id: :show_draft, label: "Back to the draft", keys: "escape" },
  Command { id: :undo, label: "Undo", keys: "mod+z" },
]

pub const commands = List.filled_by(most_pairs, pair => color_command(pair)) + moves

fn color_command(pair: Color) -> Command<Order> {
  paint = paints.of(pair)
  Command { id: :choose_color(pair), label: paint.title, keys: paint.name.first_bytes(1) }
}

var place = (Side.left, grid.origin)

// It's hidden from someone who's using a mouse or a finger.
pub var is_showing = false

live size = making.current.size

// The grids may have shrunk since it was moved.
pub live square = (@place.0, @place.1.kept_within(@size))

// The keys go on from wherever the pointer last pressed.
pub fn hide_at(side: Side, cell: Cell) {
  @place = (side, cell)
  @is_showing = false
}

var listener = shortcuts.Listener()

pub fn press(event: KeyEvent) {
  @is_showing = true

  // A stroke lasts for as long as Shift is held.
  if event.key == "Shift" and not event.repeat { making.end_stroke() }

  // Enter and Space belong to a button that has the focus.
  if event.key is "Enter" | " " and not Window.find("button:focus", "").is_empty() { return }
  if @listener.press(event, commands) is some(order) { run(order) }
}

fn run(order: Order) {
  // Nobody should paint on a draft that they can't see.
  if making.is_showing_another and order is :press | :sweep(_) { return making.show_draft() }
  if order is not :sweep(_) { making.end_stroke() }
  match order {
    :choose_color(pair) => making.choose_color(pair)
    :choose_tool(tool) => making.choose_tool(tool)
    :step(step) => move(step)
    :sweep(step) => {
      from = @square
      move(step)
      making.continue_stroke([from, @square])
    }
    :press => {
      making.press(@square.0, @square.1)
      making.end_stroke()
    }
    :turn(quarters) => making.turn_pointer(quarters)
    :show_draft => making.show_draft()
    :undo => making.undo_change()
  }

  if order is not :show_draft | :undo { Window.focus("stage") }
}

// The cursor crosses from one grid to the other as if there were no gap.
fn move(step: Cell) {
  (side, cell) = @square
  column = (Int(side) * @size + cell.x + step.x).clamp(0, 2 * @size - 1)
  @place = (Side.all[column / @size], Cell(column % @size, cell.y + step.y).kept_within(@size))
}

// What's under the cursor, for a screen reader.
pub live description = {
  (side, cell) = @square
  color = making.shown.color_at(side, cell).map(pair => paints.of(pair).title) else "blank"
  var words = "Row {cell.y + 1}, column {cell.x + 1} on the {side.name}: {color}"
  for pair in 0..most_pairs {
    if making.shown.pose_of(pair, side) is some(pose) and pose.pin == cell {
      way = ["up", "right", "down", "left"][pose.turn]
      words.add(", with {paints.of(pair).title}’s pin pointing {way}")
    }
  }

  words
}
