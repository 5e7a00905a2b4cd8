import test_tabs { BrowserTab, css, open_tab, wait }
import ./drafts { sample_draft }
import ./measuring { way }
import ./painting { open_draft }
import ./playing { open_muted, picture, press_keys }

with test_tabs

// Which way each pointer in this part of the page lies from its pin.
fn pointers(tab: BrowserTab, part: Str) -> List<Text> {
  wait(1s)
  pins = tab.bounding_boxes(css("{part} .pin"))
  tips = tab.bounding_boxes(css("{part} .pointer"))
  expect tips.size == pins.size
  List.filled_by(pins.size, index => way(pins[index], tips[index]))
}

test "a half that hides half a turn shows it by its pointer, and the cards' stay up" {
  set_time_limit(120s)
  tab = open_tab("/?puzzle=11")
  press_keys(tab, "a left up")
  unturned = picture(tab, "left", size: 5)
  for (piece, partner) in [("up", "up"), ("right", "left"), ("down", "down"), ("left", "right")] {
    expect pointers(tab, ".held") == [piece, partner]
    expect pointers(tab, ".shelf") == List.filled(10, Text("up"))
    expect (picture(tab, "left", size: 5) == unturned) == (piece == partner)
    tab.press("r")
  }
}

test "a tumbling partner's pointer turns as it steps" {
  tab = open_tab("/?puzzle=8")
  tab.press("a")
  expect pointers(tab, ".held") == ["up", "down"]
  tab.press("right")
  expect pointers(tab, ".held") == ["up", "left"]
}

test "on a phone, a pointer stands clear of its pin, and the letter stays put" {
  set_time_limit(120s)
  tab = open_tab("/?puzzle=12")
  tab.resize(375, 720)
  tab.press("a")
  wait(1s)
  letter = tab.bounding_box(css(".half-left .initial"))
  for _ in 0..4 {
    tab.press("r")
    wait(1s)
    (pin, tip) =
      (tab.bounding_box(css(".half-left .pin")), tab.bounding_box(css(".half-left .pointer")))
    beyond_x = max(pin.x - tip.x, tip.x + tip.width - pin.x - pin.width)
    beyond_y = max(pin.y - tip.y, tip.y + tip.height - pin.y - pin.height)
    expect max(beyond_x, beyond_y) >= 5.0 and min(tip.width, tip.height) >= 8.0
    expect tab.bounding_box(css(".half-left .initial")) == letter
  }
}

// The angle that the pointer in this part of the page is drawn at.
fn degrees(tab: BrowserTab, part: Str) -> Int {
  style = tab.attribute(css("{part} .turning:has(.pointer)"), "style") else panic("it has no style")
  angle = style.cut(':').1 else panic("it has no angle")
  angle.cut_text("deg").0.trim().to_int() else panic("that isn't a number")
}

// Turns a pair whose partner turns the other way, past a full circle and back.
fn expect_quarter_turns(tab: BrowserTab, piece: Str, partner: Str) {
  for key in "r r r r r shift+r shift+r shift+r shift+r shift+r shift+r".words() {
    before = (degrees(tab, piece), degrees(tab, partner))
    tab.press(key)
    step = if key == "r" { 90 } else { -90 }
    expect (degrees(tab, piece), degrees(tab, partner)) == (before.0 + step, before.1 - step)
  }
}

test "a half never spins the long way round" {
  tab = open_muted()
  tab.press("a")
  expect_quarter_turns(tab, ".half-left", ".half-right")

  // Its face and its thick edge have gone with its pointer.
  expect tab.count(css(".half-left .turning[style*=' -90deg']")) == 3
}

test "nor does a pointer in the maker" {
  tab = open_draft(sample_draft())
  tab.press("c")
  expect_quarter_turns(tab, ".pins-left .pin-coral", ".pins-right .pin-coral")
}
