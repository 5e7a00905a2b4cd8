// A button stays under the finger that taps it, in a window that's too short for the whole page.
import random
import test_tabs { BrowserTab, css, wait }
import ./drafts { sample_draft }
import ./painting { store_draft }
import ./playing { advice, open_by_touch, press_keys }

with test_tabs

fn scrolled(tab: BrowserTab) -> F64 { -tab.bounding_box(css("html")).y }

fn scroll_to_bottom(tab: BrowserTab) {
  tab.scroll_by(css(".controls"), 0.0, 2000.0)
  wait(1s)
}

// Where the buttons would be if the cards had no height. A card can grow by a line when it comes to
// sum up its tie.
fn place_of_buttons(tab: BrowserTab) -> F64 {
  tab.bounding_box(css(".controls")).y - tab.bounding_box(css(".shelf")).height
}

// Taps the top of a button, which may be all of it that shows. Naming the button as the target
// would have the test scroll the rest into view.
fn tap_in_place(tab: BrowserTab, label: Str) {
  (top, place) = (scrolled(tab), place_of_buttons(tab))
  button = tab.bounding_box(label)
  tab.finger_down(css("html"), button.x + 20.0, top + button.y + 12.0)
  tab.finger_up()
  wait(500ms)
  expect (label, scrolled(tab)) == (label, top)
  if tab.bounding_box(css(".shelf")).y > tab.bounding_box(css(".standing")).y {
    expect (place_of_buttons(tab) - place).abs() < 0.5
  }
}

test "two taps on Turn right make a half turn, and no button scrolls the page" {
  set_time_limit(120s)
  (window, lesson) = each(((375, 553), 6), ((360, 560), 6), ((568, 320), 1))
  tab = open_by_touch(window, "/?puzzle={lesson}")
  tab.tap("Amber piece")
  scroll_to_bottom(tab)
  expect scrolled(tab) > 0.0
  pin = tab.bounding_box(css(".pair-amber .half-left .pin"))
  for _ in 0..2 { tap_in_place(tab, "Turn right") }
  pointer = tab.bounding_box(css(".pair-amber .half-left .pointer"))
  expect pointer.y + pointer.height > pin.y + pin.height and advice(tab).starts_with("Amber: ")
  for label in ["Turn left", "Set down", "Undo", "Hint"] { tap_in_place(tab, label) }
  tab.press("b")
  scroll_to_bottom(tab)
  tap_in_place(tab, "Shelve")
}

const short_windows: List<(Int, Int)> = [(320, 400), (375, 480), (568, 320), (667, 280), (720, 480)]

const labels: List<Text> = [
  "Turn left", "Turn right", "Set down", "Shelve", "Undo", "Hint", "Start over",
]

// Scrolls until the window's bottom edge is this far below the top of a button.
fn scroll_to_show(tab: BrowserTab, window: (Int, Int), label: Str, pixels: F64) {
  tab.scroll_by(css(".controls"), 0.0, 2000.0)
  tab.scroll_by(css(".controls"), 0.0, tab.bounding_box(label).y + pixels - F64(window.1))
  wait(500ms)
}

test "whatever the game's state, and however far the page is scrolled, no button scrolls it" {
  set_time_limit(240s)
  index = each(0..short_windows.size)
  var rng = random.new(index)
  tab = open_by_touch(short_windows[index], "/?puzzle=12")
  for label in labels + labels {
    if tab.is_disabled(label) or rng.chance(0.5) {
      press_keys(tab, "{["a", "d", "e", "f"][rng.below(4)]} left up")
    }

    scroll_to_show(tab, short_windows[index], label, if rng.chance(0.5) { 25.0 } else { 200.0 })
    expect scrolled(tab) > 0.0
    tap_in_place(tab, label)
  }
}

test "nor does the tap that solves a puzzle, or the one that undoes that" {
  set_time_limit(120s)
  (window, label) = (each((320, 400), (568, 320)), each("Set down", "Hint"))
  tab = open_by_touch(window, "/?puzzle=1")
  press_keys(tab, "a left up r enter b left down r")
  scroll_to_show(tab, window, label, 25.0)
  tap_in_place(tab, label)
  expect tab.is_visible("Next puzzle")
  scroll_to_show(tab, window, "Undo", 25.0)
  tap_in_place(tab, "Undo")
}

test "Copy, Play and Close stay put when Copy is tapped" {
  set_time_limit(120s)
  tab = open_by_touch(each((375, 720), (320, 568), (414, 720), (740, 360), (1280, 800)), "/?make")
  store_draft(tab, sample_draft())
  tab.tap("Finish")
  parts = css("dialog :is(button, a, input, textarea)")
  before = tab.bounding_boxes(parts)
  tab.tap("Copy")
  expect tab.is_visible("Copied.") and tab.bounding_boxes(parts) == before
  expect not before.any(box => box.overlaps(tab.bounding_box(css(".notice"))))
}
