// A button stays under the finger that taps it, in a window that's too short for the whole page.
import json
import test_tabs { BrowserTab, css, open_blank_tab, wait }
import ./drafts { sample_draft }
import ./painting { draft_key }
import ./playing { advice }

with test_tabs

pub fn open_by_touch(window: (Int, Int), address: Str) -> BrowserTab {
  tab = open_blank_tab()
  tab.add_touch_screen()
  tab.resize(window.0, window.1)
  tab.set_reduced_motion(true)
  tab.store(:local, "two-trays-sound", "false")
  tab.store(:local, draft_key, json.encode(sample_draft()))
  tab.visit(address)
  tab
}

fn scrolled(tab: BrowserTab) -> F64 { -tab.bounding_box(css("html")).y }

fn scroll_to_bottom(tab: BrowserTab) {
  tab.scroll_by(css(".controls"), 0.0, 2000.0)
  wait(1s)
}

// Taps a button, which mustn't scroll the page or move the buttons.
fn tap_in_place(tab: BrowserTab, label: Str) {
  before = (scrolled(tab), tab.bounding_box(css(".controls")))
  tab.tap(label)
  wait(1s)
  expect (label, scrolled(tab), tab.bounding_box(css(".controls"))) == (label, before.0, before.1)
}

test "two taps on Turn right make a half turn, and no button scrolls the page" {
  set_time_limit(120s)
  (window, lesson) = each(((375, 553), 6), ((360, 560), 6), ((568, 320), 1))
  tab = open_by_touch(window, "/?puzzle={lesson}")
  tab.tap("Amber piece")
  scroll_to_bottom(tab)
  expect scrolled(tab) > 0.0
  pin = tab.bounding_box(css(".pair-amber .half-left .pin"))
  for _ in 0..2 { tap_in_place(tab, "Turn right") }
  pointer = tab.bounding_box(css(".pair-amber .half-left .pointer"))
  expect pointer.y + pointer.height > pin.y + pin.height and advice(tab).starts_with("Amber: ")
  for label in ["Turn left", "Set down", "Undo", "Hint"] { tap_in_place(tab, label) }
  tab.press("b")
  scroll_to_bottom(tab)
  tap_in_place(tab, "Shelve")
}

test "Copy, Play and Close stay put when Copy is tapped" {
  set_time_limit(120s)
  tab = open_by_touch((375, 720), "/?make")
  tab.tap("Finish")
  before = tab.bounding_boxes(css("dialog footer :is(button, a)"))
  tab.tap("Copy")
  expect tab.is_visible("Copied.")
  expect tab.bounding_boxes(css("dialog footer :is(button, a)")) == before
}
