// A phone that's held on its side.
import test_tabs { BrowserTab, css, wait }
import ./playing { gauges, open_by_touch }
import ./samples { samplers }

with test_tabs

const sideways = (740, 360)

// Everything is in the window with nothing else on it, and the squares are large enough.
fn expect_all_in_view(tab: BrowserTab) {
  boxes = tab.bounding_boxes(css(".tray, .advice, .gauge, .pair-card, .menu > *, .controls button"))
  for index, box in boxes {
    expect box.x >= 0.0 and box.x + box.width <= 740.0
    expect box.y >= 0.0 and box.y + box.height <= 360.0
    expect not boxes[..index].any(other => other.overlaps(box))
  }

  expect tab.bounding_box(css("html")).height <= 360.0
  expect not tab.overflows_horizontally(css("html, .advice, .pair-card, .note, .controls button"))
  expect tab.bounding_boxes(css(".note")).size == 3 * tab.count(css(".pair-card"))
  expect tab.bounding_boxes(css(".socket")).all(socket => socket.width / 0.9 >= 20.0)
}

test "the largest lesson can be played by touch, with no scrolling" {
  set_time_limit(120s)
  tab = open_by_touch(sideways, "/?puzzle=12")
  expect_all_in_view(tab)
  expect tab.texts(css(".summary")).size == 6 and tab.texts(css("button")).size == 22
  tab.finger_down("Flamingo piece", 25.0, 25.0)
  tab.finger_move(css("#stage"), 2.4, 2.4)
  wait(1s)
  for side in ["left", "right"] {
    pin = tab.bounding_box(css(".pair-flamingo .half-{side} .pin"))
    expect pin.overlaps(tab.bounding_box(css(".tray-{side}")))
  }

  tab.finger_up()
  expect_all_in_view(tab)

  // Flamingo fitted in the wrong place, so the first hint takes it out.
  expect gauges(tab) == "4 of 26, 4 of 26"
  for _ in 0..7 { tab.tap("Hint") }
  expect gauges(tab) == "26 of 26, 26 of 26" and tab.is_visible("Next puzzle")
  expect_all_in_view(tab)
}

test "every tie's notes fit, and changing advice doesn't move the trays" {
  set_time_limit(120s)
  tab = open_by_touch(sideways, "/?puzzle={samplers[each(0..samplers.size)].code()}")
  stage = tab.bounding_box(css("#stage"))
  for key in ["f", "left", "up", "e", "right", "down"] {
    tab.press(key)
    expect tab.bounding_box(css("#stage")) == stage
  }

  tab.press("escape")
  while tab.is_enabled("Hint") { tab.tap("Hint") }
  expect tab.count(css(".summary.known")) == 6
  expect_all_in_view(tab)
}

test "the smaller puzzles fit too" {
  set_time_limit(120s)
  code = each("1", "5", "9", "11", "2027-02-28")
  expect_all_in_view(open_by_touch(sideways, "/?puzzle={code}"))
}
