// A held pair can hang two squares past its tray, over the rest of the page.
import test_tabs { BoundingBox, BrowserTab, css, open_tab, wait }
import ./playing { press_keys }

with test_tabs

test "a card takes its own click while a held piece hangs over it" {
  tab = open_tab("/?puzzle=5")
  press_keys(tab, "c down down right")
  wait(1s)
  partner = tab.bounding_box("Amber partner")
  expect tab.bounding_box(css(".held .half-left .face")).overlaps(partner)
  tab.point_at("Amber partner", partner.width / 2.0, partner.height / 2.0)
  tab.pointer_down()
  tab.pointer_up()
  expect tab.count(css(".pair-coral")) == 0 and tab.count(css(".pair-amber.held")) == 1
}

// A selector for each thing that has to stay in reach, and where it is.
fn fixtures(tab: BrowserTab) -> List<(Text, BoundingBox)> {
  var selectors: List<Text> = [".advice", ".gauge-left", ".gauge-right"]
  for group in [".menu", ".shelf", ".hand", "[aria-label='The puzzle']"] {
    for child in 1..=tab.count(css("{group} > *")) {
      selectors.push("{group} > :nth-child({child})")
    }
  }

  selectors.map(selector => (selector, tab.bounding_box(css(selector))))
}

// The middle of what two boxes share, from the first's corner. A sliver doesn't count, since it may
// be outside a rounded corner.
fn shared_point(box: BoundingBox, other: BoundingBox) -> (F64, F64)? {
  (left, right) = (max(box.x, other.x), min(box.x + box.width, other.x + other.width))
  (top, bottom) = (max(box.y, other.y), min(box.y + box.height, other.y + other.height))
  if right - left < 12.0 or bottom - top < 12.0 { return none }
  ((left + right) / 2.0 - box.x, (top + bottom) / 2.0 - box.y)
}

// `point_at` fails if anything else is on top.
test "the advice, the gauges, the cards and the buttons are above a held pair, all round its tray" {
  set_time_limit(240s)
  (width, height) = each((1280, 800), (900, 700), (375, 720), (740, 360))
  tab = open_tab("/?puzzle=5")
  tab.click("Mute")
  tab.set_reduced_motion(true)
  tab.resize(width, height)
  press_keys(tab, "c left up")
  var crossings = 0
  for key in "right right right down down down left left left up up up".words() {
    tab.press(key)
    placed = fixtures(tab)
    for _ in 0..4 {
      tab.press("r")
      for square in tab.bounding_boxes(css(".held .square")) {
        for (selector, box) in placed {
          (x, y) = shared_point(box, square) else continue
          tab.point_at(css(selector), x, y)
          crossings += 1
        }
      }
    }
  }

  expect crossings > 0
}

// The pointer that's dragging can't also point, so a finger drags.
test "a pair is above the cards while it's dragged, and under them once it's let go" {
  tab = open_tab("/?puzzle=5")
  tab.set_reduced_motion(true)
  tab.finger_down("Coral piece", 50.0, 50.0)
  tab.finger_move("Coral piece", 65.0, 50.0)
  pin = tab.bounding_box(css(".held .half-left .pin"))
  expect pin.overlaps(tab.bounding_box("Coral piece"))
  tab.hover(css(".held .half-left .initial"))
  tab.finger_move(css("#stage"), 2.0, 3.0)
  tab.finger_up()
  expect tab.bounding_box(css(".held .half-left .face")).overlaps(tab.bounding_box("Amber partner"))
  tab.tap("Amber partner")
  expect tab.count(css(".pair-amber.held")) == 1
}
