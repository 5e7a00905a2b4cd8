// Questions about where things are drawn, which the page tests share. A window is its width and
// height.
import test_tabs { BoundingBox, BrowserTab, css }
import ./layout { Point }

pub const upright_phone = (375, 720)
pub const sideways_phone = (740, 360)

pub fn center_of(box: BoundingBox) -> Point {
  Point { x: box.x + box.width / 2.0, y: box.y + box.height / 2.0 }
}

// Which way a pointer lies from its pin.
pub fn way(pin: BoundingBox, pointer: BoundingBox) -> Text {
  Point { x, y } = center_of(pointer).minus(center_of(pin))
  if x.abs() > y.abs() {
    return if x > 0.0 { "right" } else { "left" }
  }

  if y > 0.0 { "down" } else { "up" }
}

pub fn box_of(window: (Int, Int)) -> BoundingBox {
  BoundingBox { x: 0.0, y: 0.0, width: F64(window.0), height: F64(window.1) }
}

pub fn expect_between_sides(tab: BrowserTab, selector: Str, frame: BoundingBox) {
  for box in tab.bounding_boxes(css(selector)) {
    expect frame.x <= box.x and box.x + box.width <= frame.x + frame.width
  }
}

pub fn expect_within(tab: BrowserTab, selector: Str, frame: BoundingBox) {
  expect_between_sides(tab, selector, frame)
  for box in tab.bounding_boxes(css(selector)) {
    expect frame.y <= box.y and box.y + box.height <= frame.y + frame.height
  }
}

// They're all in the window, and none is on another.
pub fn expect_apart_in_window(tab: BrowserTab, selector: Str, window: (Int, Int)) {
  expect_within(tab, selector, box_of(window))
  boxes = tab.bounding_boxes(css(selector))
  for index, box in boxes { expect not boxes[..index].any(other => other.overlaps(box)) }
}

pub fn expect_no_scrolling(tab: BrowserTab, window: (Int, Int)) {
  expect tab.bounding_box(css("html")).height <= F64(window.1)
  expect not tab.overflows_horizontally(css("html"))
}

// Selectors for one screen's parts, for those that hold words, and for its squares.
pub data Parts { apart: Text, worded: Text, squares: Text }

pub const game_parts = Parts {
  apart: ".tray, .advice, .gauge, .pair-card, .menu > *, .controls button",
  worded: ".advice, .pair-card, .note, .controls button",
  squares: ".socket",
}

pub const maker_parts = Parts {
  apart: ".sheet, .advice, button:not(.another), select",
  worded: ".advice, .tie-words span, .tools button, .actions",
  squares: ".blank",
}

// Everything is in the window with nothing else on it, and the squares are large enough to touch.
pub fn expect_all_in_view(tab: BrowserTab, parts: Parts, window: (Int, Int)) {
  expect_apart_in_window(tab, parts.apart, window)
  expect_no_scrolling(tab, window)
  expect not tab.overflows_horizontally(css(parts.worded))
  expect tab.bounding_boxes(css(parts.squares)).all(square => square.width / 0.9 >= 20.0)
}
