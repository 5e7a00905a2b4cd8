import random
import test_tabs { BrowserTab, css, open_tab, wait }
import ./playing { advice, gauges, picture, press_keys }

with test_tabs

// In lesson 1, the right tray's columns are at 5, 6 and 7 on the stage.
fn stage() -> Text { css("#stage") }

fn pull_from_shelf(tab: BrowserTab, half: Str, x: F64, y: F64) {
  tab.hover(half)
  tab.pointer_down()
  tab.point_at(stage(), x, y)
}

fn press_at(tab: BrowserTab, x: F64, y: F64) {
  wait(1s)
  tab.point_at(stage(), x, y)
  tab.pointer_down()
}

fn with_amber_down() -> BrowserTab {
  tab = open_tab("/")
  press_keys(tab, "a left up r enter")
  wait(1s)
  tab
}

test "a piece is dragged from the shelf, waits if it doesn't fit, and is tapped round" {
  tab = open_tab("/")
  pull_from_shelf(tab, "Amber piece", 0.3, -0.2)
  tab.pointer_up()
  expect gauges(tab) == "0 of 7, 0 of 8" and tab.count(css(".held")) == 1
  press_at(tab, 0.0, 0.0)
  tab.pointer_up()
  expect gauges(tab) == "4 of 7, 3 of 8" and picture(tab, "left") == "aaa --a -.."
}

test "a drag that starts on a card and fits isn't picked up again by the card's click" {
  tab = open_tab("/")
  press_keys(tab, "a r")
  pull_from_shelf(tab, "Amber partner", 7.0, 0.0)
  tab.pointer_up()
  expect gauges(tab) == "4 of 7, 3 of 8"
}

test "a partner that's dragged by its far end keeps that end under the pointer" {
  tab = with_amber_down()
  press_at(tab, 6.0, 1.0)
  tab.point_at(stage(), 5.0, 2.0)
  expect picture(tab, "right") == ".-- aa- a--" and picture(tab, "left") == "--- -aa -.."
}

test "a piece that's dragged off its tray goes back to the shelf" {
  tab = with_amber_down()
  press_at(tab, 0.0, 0.0)
  tab.point_at(stage(), 6.0, 1.0)
  expect advice(tab) == "Let go here to leave this pair on the shelf."
  tab.pointer_up()
  expect tab.count(css(".pair")) == 0
}

test "a key that takes the pair away ends the drag" {
  set_time_limit(120s)
  tab = with_amber_down()
  press_at(tab, 0.0, 0.0)
  tab.point_at(stage(), 0.0, 1.0)
  press_keys(tab, each("escape", "ctrl+z", "escape b"))
  tab.point_at(stage(), 6.0, 2.0)
  tab.pointer_up()
  expect gauges(tab) == "4 of 7, 3 of 8"
}

test "a press on an empty square brings the held pin there" {
  tab = with_amber_down()
  press_keys(tab, "b r")
  press_at(tab, 7.0, 2.0)
  tab.pointer_up()
  expect gauges(tab) == "7 of 7, 8 of 8"
}

test "a second finger is ignored, and an interrupted touch puts the pair back" {
  tab = with_amber_down()
  tab.finger_down(stage(), 0.0, 0.0)
  tab.finger_move(stage(), 0.0, 1.0)
  tab.finger_down(stage(), 5.0, 2.0, finger: 2)
  tab.finger_move(stage(), 5.0, 1.0, finger: 2)
  tab.finger_up(finger: 2)
  expect picture(tab, "left") == "--- aaa -.."
  tab.cancel_touch()
  expect gauges(tab) == "4 of 7, 3 of 8" and picture(tab, "left") == "aaa --a -.."
}

test "a finger can tap a card, drag from it, and tap the piece round" {
  tab = open_tab("/")
  tab.tap("Blue piece")
  expect advice(tab).starts_with("Blue:")
  tab.finger_down("Amber piece", 40.0, 40.0)
  tab.finger_move(stage(), 0.0, 0.0)
  tab.finger_up()
  wait(1s)
  tab.finger_down(stage(), 0.0, 0.0)
  tab.finger_up()
  expect gauges(tab) == "4 of 7, 3 of 8"
}

test "a finger that slips on a card doesn't give away the pair's tie" {
  tab = open_tab("/")
  tab.finger_down("Amber piece", 40.0, 40.0)
  tab.finger_move("Amber piece", 58.0, 40.0)
  expect tab.count(css(".held")) == 1
  tab.finger_up()
  expect tab.texts(css(".answer")).join("") == "??????"
}

// It watches the half that isn't dragged, which stays on its square. Lesson 1's ties are mirrors,
// so that half goes across or down just when the piece does.
test "a dragged pair's card notes just the steps that the pair was seen to take" {
  set_time_limit(120s)
  (half, watched) = each(("Amber piece", "right"), ("Amber partner", "left"))
  var rng = random.new(each(0..4))
  tab = open_tab("/")
  tab.set_reduced_motion(true)
  tab.hover(half)
  tab.pointer_down()
  var columns = Set<Text>(), rows = Set<Text>()
  for _ in 0..3 {
    tab.point_at(stage(), F64(rng.between(0, 7)), F64(rng.between(0, 4)))
    pin = tab.bounding_box(css(".half-{watched} .pin"))
    columns.add(pin.x.to_fixed(0))
    rows.add(pin.y.to_fixed(0))
    known = tab.texts(css(".in-hand .answer")).map(answer => answer != "?")
    expect known == [columns.size > 1, rows.size > 1, false]
  }
}
