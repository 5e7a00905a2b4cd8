import test_tabs { css, open_tab, wait }
import ./playing { gauges, picture, press_keys }

with test_tabs

test "the keys solve a puzzle, and the trays show the answer" {
  tab = open_tab("/")
  press_keys(tab, "a left up r enter")
  expect gauges(tab) == "4 of 7, 3 of 8" and playing.advice(tab) == "1 pair to go."
  press_keys(tab, "b left down r enter")
  expect gauges(tab) == "7 of 7, 8 of 8" and playing.advice(tab) == "Both trays are full!"
  expect picture(tab, "left") == "aaa bba b.." and picture(tab, "right") == ".aa bab bbb"
}

test "the partner ends up in the same place, whatever path is taken" {
  set_time_limit(120s)
  tab = open_tab("/")
  press_keys(
    tab,
    each("a left up r", "a shift+r down down right shift+r up up up left shift+r left left"),
  )
  expect picture(tab, "left") == "aaa --a -.." and picture(tab, "right") == ".aa -a- ---"
}

test "a pair is refused until both halves fit, and the page says which doesn't" {
  tab = open_tab("/")
  tab.click("Blue piece")
  expect playing.advice(tab) == "Blue: the piece fits, but its partner doesn’t. Tap it to turn it."
  expect tab.count(css(".half-left .clash")) == 0 and tab.count(css(".half-right .clash")) == 2
  tab.click("Set down")
  expect gauges(tab) == "0 of 7, 0 of 8" and tab.count(css(".held.refused")) == 1
  tab.press("down")
  expect playing.advice(tab) == "Blue: the partner fits, but its piece doesn’t. Tap it to turn it."
  tab.click("Turn right")
  expect playing.advice(tab) == "Blue: neither half fits yet."
  tab.press("left")
  expect playing.advice(tab) == "Blue: both halves fit."
  tab.press("enter")
  expect gauges(tab) == "3 of 7, 5 of 8"
}

test "a pair that's picked up by its partner is steered from that side" {
  tab = open_tab("/")
  tab.click("Amber partner")
  press_keys(tab, "right up")
  tab.press_in("Turn left", "enter")
  tab.click("Set down")
  expect gauges(tab) == "4 of 7, 3 of 8"
}

test "Escape puts a pair back, and shelving and starting over can be undone" {
  tab = open_tab("/")
  expect tab.is_disabled("Undo") and tab.is_disabled("Start over") and tab.is_disabled("Shelve")
  press_keys(tab, "a left up r enter a down escape")
  expect gauges(tab) == "4 of 7, 3 of 8"
  tab.press("a")
  tab.click(each("Shelve", "Start over"))
  expect gauges(tab) == "0 of 7, 0 of 8" and tab.count(css(".pair")) == 0
  tab.click("Undo")
  expect gauges(tab) == "4 of 7, 3 of 8"
}

test "the turn buttons turn the way that they say" {
  tab = open_tab("/")
  press_keys(tab, "a left up")
  for label in ["Turn right", "Turn right", "Turn left", "Set down"] { tab.click(label) }
  expect gauges(tab) == "4 of 7, 3 of 8"
}

test "the crosses are on the squares that stick out" {
  tab = open_tab("/")
  tab.press("b")
  top = tab.bounding_boxes(css(".tray-right .socket"))[0].y
  squares = tab.bounding_boxes(css(".half-right .square"))
  for cross in tab.bounding_boxes(css(".clash")) {
    expect cross.y < top and squares.any(square => square.overlaps(cross))
  }
}

test "Enter still sets a pair down after the sound has been muted with the mouse" {
  tab = open_tab("/")
  press_keys(tab, "a left up r")
  tab.click("Mute")
  tab.press("enter")
  expect gauges(tab) == "4 of 7, 3 of 8" and tab.is_visible("Unmute")
}

const buttons: List<Text> = [
  "Puzzles", "Help", "Mute", "Amber piece", "Amber partner", "Blue piece", "Blue partner",
  "Turn left", "Turn right", "Set down", "Shelve", "Undo", "Hint", "Start over",
]

test "whichever button is clicked, Enter goes on to set down or refuse a pair that's still held" {
  set_time_limit(120s)
  tab = open_tab("/")
  tab.press("a")
  expect tab.count(css("button")) == buttons.size
  tab.click(buttons[each(0..buttons.size)])
  if tab.count(css("dialog")) > 0 { tab.click(css("dialog footer button")) }
  wait(1s)
  if tab.count(css(".held")) == 0 { return }
  tab.press("enter")
  expect tab.count(css(".held:not(.refused)")) == 0 and tab.count(css("dialog")) == 0
}

test "Enter presses a button in the masthead that has been given the focus" {
  tab = open_tab("/")
  press_keys(tab, "a left up r")
  tab.press_in("Mute", "enter")
  expect tab.is_visible("Unmute") and tab.count(css(".held")) == 1
}
