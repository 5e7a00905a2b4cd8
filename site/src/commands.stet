// What the buttons and the keys do.
import widgets/shortcuts { Command }
import ./grid { Cell }
import ./kit { Side }
import ./paints
import ./play

pub type Order =
  | pick_up(pair: Int, side: Side)
  | step(Cell)
  | turn(quarters: Int)
  | set_down
  | shelve
  | put_back
  | undo
  | hint
  | start_over

const moves: List<Command<Order>> = [
  Command { id: :step(grid.west), label: "Move left", keys: "left" },
  Command { id: :step(grid.east), label: "Move right", keys: "right" },
  Command { id: :step(grid.north), label: "Move up", keys: "up" },
  Command { id: :step(grid.south), label: "Move down", keys: "down" },
  Command { id: :turn(1), label: "Turn right", keys: "r" },
  Command { id: :turn(-1), label: "Turn left", keys: "shift+r" },
  Command { id: :set_down, label: "Set down", keys: "enter" },
  Command { id: :shelve, label: "Shelve", keys: "s" },
  Command { id: :put_back, label: "Put back", keys: "escape" },
  Command { id: :undo, label: "Undo", keys: "mod+z" },
]

pub live all = List.filled_by(play.current.kit().pairs.size, pair => pick_up_command(pair)) + moves

fn pick_up_command(pair: Int) -> Command<Order> {
  paint = paints.of(pair)
  Command {
    id: :pick_up(pair, :left),
    label: "Pick up {paint.title}",
    keys: paint.name.first_bytes(1),
  }
}

var listener = shortcuts.Listener()

pub fn press(event: KeyEvent) {
  // Enter belongs to a button or a link that has the focus.
  if event.key == "Enter" and not Window.find("button:focus, a:focus", "").is_empty() { return }
  if @listener.press(event, @all) is some(order) { run(order) }
}

pub fn run(order: Order) {
  match order {
    :pick_up(pair, side) => play.pick_up(pair, side)
    :step(step) => play.change(it => it.step(step))
    :turn(quarters) => play.change(it => it.turn(quarters))
    :set_down => play.set_down()
    :shelve => play.change(it => it.shelve())
    :put_back => play.change(it => it.put_back())
    :undo => play.change(it => it.undo())
    :hint => play.take_hint()
    :start_over => play.change(it => it.clear())
  }
}
