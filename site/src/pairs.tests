// Reads the drawing back, square by square, for every kind of tie.
import test_tabs { BoundingBox, BrowserTab, css, open_tab, wait }
import ./catalog { Name }
import ./discovery { Motion }
import ./grid { Cell }
import ./kit { Kit }
import ./measuring { center_of }
import ./samples { samplers }

with test_tabs

test "the samplers have every tie between them" {
  sampled = samplers.flat_map(name => name.puzzle().kit.pairs.map(pair => pair.tie))
  expect catalog.ties_for(:fiendish).all(tie => sampled.has(tie)) and Set.of(sampled).size == 23
}

// One tray as it is on the screen. `origin` is the middle of its grid's top left square, in pixels.
data Ruler { origin: Point, pitch: F64 }

fn ruler_of(tab: BrowserTab, dealt: Kit, side: Side) -> Ruler {
  sockets = tab.bounding_boxes(css(".tray-{side.name} .socket"))
  pitch = sockets[0].width / 0.9
  first = dealt.tray(side)[0]
  ruler = Ruler { origin: center_of(sockets[0]).along(first, -pitch), pitch }
  expect sockets.map(box => ruler.cell_at(center_of(box))) == dealt.tray(side)
  ruler
}

fn Ruler.cell_at(self, point: Point) -> Cell {
  (x, y) = ((point.x - @origin.x) / @pitch, (point.y - @origin.y) / @pitch)
  Cell(x.round().to_int_clamped(-99, 99), y.round().to_int_clamped(-99, 99))
}

// The top left and bottom right squares that a box lies over.
fn Ruler.corners_of(self, box: BoundingBox) -> (Cell, Cell) {
  (start, end) =
    (Point { x: box.x, y: box.y }, Point { x: box.x + box.width, y: box.y + box.height })
  inward = Cell(1, 1)
  (@cell_at(start.along(inward, @pitch / 2.0)), @cell_at(end.along(inward, -@pitch / 2.0)))
}

// Both halves' squares are where the rules have them, and so are their outlines and thick edges.
// Each pointer is on its pin's square, on the side that the half has turned to.
fn expect_drawn(tab: BrowserTab, rulers: [Ruler], dealt: Kit, pair: Int, pose: Pose) {
  for side in Side.all {
    (ruler, cells) = (rulers[Int(side)], dealt.cells(pair, side, pose))
    half = ".pair-{paints.of(pair).name} .half-{side.name}"
    boxes = tab.bounding_boxes(css("{half} .piece :is(path, .square, .pointer)"))
    expect boxes[2..boxes.size - 1].map(box => ruler.cell_at(center_of(box))) == cells
    expect boxes[..2].all(box => ruler.corners_of(box) == grid.bounds(cells))
    Pose { pin, turn } = dealt.half_pose(pair, side, pose)
    (pointer, way) = (center_of(boxes[boxes.size - 1]), grid.north.turned(turn))
    expect ruler.cell_at(pointer) == pin
    expect ruler.cell_at(pointer.along(way, ruler.pitch / 3.0)) == pin.plus(way)
  }
}

fn expect_card(tab: BrowserTab, dealt: Kit, pair: Int, pose: Pose) {
  tie = dealt.pairs[pair].tie
  (steps, turns) = discovery.summary(tie)
  expect tab.texts(css(".in-hand .summary")) == ["{steps}, {turns}."]
  expect tab.texts(css(".in-hand .answer")) == Motion.all.map(
    motion => discovery.answers(tie, motion, pose, dealt.size).map(it => it.sign).join("")
  )
}

test "a dragged pair is drawn where the rules have it, and its card shows its own tie" {
  set_time_limit(240s)
  name = samplers[each(0..samplers.size)]
  side = each(Side.left, Side.right)
  dealt = name.puzzle().kit
  tab = open_tab("/?puzzle={name.code()}")
  tab.click("Mute")
  tab.set_reduced_motion(true)
  tab.set_frame_rate(4)
  rulers = Side.all.map(it => ruler_of(tab, dealt, it))

  // The pin jumps by none to three columns, which a tumbling partner answers with as many quarter
  // turns at once. The turns go past a full circle, and back.
  route = [(1, 2, 0), (3, 2, 0), (0, 4, 1), (0, 1, 4), (5, 0, -1), (3, 5, -2)]
  for pair in 0..dealt.pairs.size {
    tab.hover("{paints.of(pair).title} {side.noun}")
    tab.pointer_down()
    var half = Pose { pin: grid.origin }
    for (x, y, quarters) in route {
      point = layout.center(dealt.size, side, Cell(x, y))
      tab.point_at(css("#stage"), point.x, point.y)
      for _ in 0..quarters.abs() {
        tab.press(if quarters > 0 { "r" } else { "shift+r" })
      }

      half = Pose { pin: Cell(x, y), turn: half.turned(quarters).turn }
      wait(50ms)
      expect_drawn(tab, rulers, dealt, pair, dealt.pair_pose(pair, side, half))
    }

    expect_card(tab, dealt, pair, dealt.pair_pose(pair, side, half))
    tab.press("s")
    tab.pointer_up()
  }
}

test "a solved puzzle is drawn as its answer, and so it is after a reload" {
  set_time_limit(240s)
  name = Name.lesson(each(5, 11, 12))
  dealt = name.puzzle()
  tab = open_tab("/?puzzle={name.code()}")
  tab.click("Mute")
  tab.set_reduced_motion(true)
  tab.set_frame_rate(4)
  for _ in dealt.solution { tab.click("Hint") }
  for _ in 0..2 {
    wait(1s)
    rulers = Side.all.map(side => ruler_of(tab, dealt.kit, side))
    for pair, place in dealt.solution {
      expect_drawn(tab, rulers, dealt.kit, pair, place else panic("an answer has every pair"))
    }

    tab.reload()
  }
}
