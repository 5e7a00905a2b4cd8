// A phone that's held on its side.
import test_tabs { BrowserTab, css, wait }
import ./measuring { expect_all_in_view, game_parts, sideways_phone }
import ./playing { gauges, open_by_touch }
import ./samples { samplers }

with test_tabs

fn expect_game_fits_sideways(tab: BrowserTab) {
  expect_all_in_view(tab, game_parts, sideways_phone)
  expect tab.bounding_boxes(css(".note")).size == 3 * tab.count(css(".pair-card"))
}

test "the largest lesson can be played by touch, with no scrolling" {
  set_time_limit(120s)
  tab = open_by_touch(sideways_phone, "/?puzzle=12")
  expect_game_fits_sideways(tab)
  expect tab.texts(css(".summary")).size == 6 and tab.texts(css("button")).size == 22
  tab.finger_down("Flamingo piece", 25.0, 25.0)
  tab.finger_move(css("#stage"), 2.4, 2.4)
  wait(1s)
  for side in ["left", "right"] {
    pin = tab.bounding_box(css(".pair-flamingo .half-{side} .pin"))
    expect pin.overlaps(tab.bounding_box(css(".tray-{side}")))
  }

  tab.finger_up()
  expect_game_fits_sideways(tab)

  // Flamingo fitted in the wrong place, so the first hint takes it out.
  expect gauges(tab) == "4 of 26, 4 of 26"
  for _ in 0..7 { tab.tap("Hint") }
  expect gauges(tab) == "26 of 26, 26 of 26" and tab.is_visible("Next puzzle")
  expect_game_fits_sideways(tab)
}

test "every tie's notes fit, and changing advice doesn't move the trays" {
  set_time_limit(120s)
  tab = open_by_touch(sideways_phone, "/?puzzle={samplers[each(0..samplers.size)].code()}")
  stage = tab.bounding_box(css("#stage"))
  for key in ["f", "left", "up", "e", "right", "down"] {
    tab.press(key)
    expect tab.bounding_box(css("#stage")) == stage
  }

  tab.press("escape")
  while tab.is_enabled("Hint") { tab.tap("Hint") }
  expect tab.count(css(".summary.known")) == 6
  expect_game_fits_sideways(tab)
}

test "the smaller puzzles fit too" {
  set_time_limit(120s)
  code = each("1", "5", "9", "11", "2027-02-28")
  expect_game_fits_sideways(open_by_touch(sideways_phone, "/?puzzle={code}"))
}
