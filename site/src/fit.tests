// Whether the page fits its window.
import test_tabs { BrowserTab, css, open_tab, wait }
import ./draft { Draft, Plan }
import ./drafts { ambiguous_draft, painted, sample_draft, titled_address }
import ./grid { Cell }
import ./measuring {
  box_of, expect_all_in_view, expect_apart_in_window, expect_between_sides, expect_no_scrolling,
  expect_within, game_parts, maker_parts, sideways_phone, upright_phone,
}
import ./painting { store_draft }
import ./playing { gauges, heading, open_by_touch, open_muted }
import ./samples { samplers }
import ./storing { damage_message, store_text }

with test_tabs

// Every screen, from 320 pixels wide

type Screen = first_lesson | solved | last_lesson | maker | puzzles | help | finish

fn open_screen(shown: Screen) -> BrowserTab {
  address = match shown {
    :first_lesson | :solved => "/?puzzle=1"
    :last_lesson | :help => "/?puzzle=12"
    :maker | :puzzles | :finish => "/?make"
  }

  tab = open_by_touch(upright_phone, address)
  store_draft(tab, sample_draft())
  labels: List<Text> = match shown {
    :solved => ["Hint", "Hint"]
    :puzzles => ["Finish", "Close", "Puzzles"]
    :help => ["Help"]
    :finish => ["Finish", "Copy"]
    else => []
  }

  for label in labels { tab.tap(label) }
  tab
}

fn expect_buttons_whole(tab: BrowserTab, width: Int, height: Int) {
  tab.resize(width, height)
  holder = if tab.count(css("dialog")) > 0 { "dialog" } else { "main" }
  expect_between_sides(tab, holder, box_of((width, height)))
  buttons = "{holder} :is(button, a, select, input, summary)"
  expect_between_sides(tab, buttons, tab.bounding_box(css(holder)))

  // Nor is a label wider than its button. A card's pieces and marks are meant to hang over.
  expect not tab.overflows_horizontally(css("html, dialog, button:not(.plain)"))
}

test "on small phones, every button is whole" {
  set_time_limit(120s)
  tab = open_screen(Screen.all[each(0..Screen.all.size)])
  for (width, height) in [(320, 568), (360, 640), (375, 720), (640, 360), (667, 375)] {
    expect_buttons_whole(tab, width, height)
  }
}

// A layout is tightest at the first width that it's used for, so these include each one's first.
fn widths() -> List<Int> {
  var all: List<Int> = [375, 640, 704, 896, 1280]
  for width in 320..900 by 30 { all.push(width) }
  all
}

test "in a window of any width from 320, tall or short, every button is whole" {
  set_time_limit(240s)
  tab = open_screen(Screen.all[each(0..Screen.all.size)])
  for width in widths() {
    for height in [360, 720] { expect_buttons_whole(tab, width, height) }
  }
}

// The game

test "the largest puzzle fits a phone and a small laptop" {
  set_time_limit(120s)
  (width, height) = each((375, 720), (1280, 620))
  tab = open_tab("/?puzzle=12")
  tab.resize(width, height)
  expect not tab.overflows_horizontally(css("html"))
  expect_within(tab, "button, .pair-card, .tray", box_of((width, height)))
}

test "the gauges shrink to fit a narrow phone" {
  tab = open_tab("/?puzzle=12")
  tab.resize(320, 720)
  expect_between_sides(tab, ".advice, .gauge", box_of((320, 720)))
}

fn expect_game_fits_sideways(tab: BrowserTab) {
  expect_all_in_view(tab, game_parts, sideways_phone)
  expect tab.bounding_boxes(css(".note")).size == 3 * tab.count(css(".pair-card"))
}

test "on a phone on its side, the largest lesson can be played by touch, with no scrolling" {
  set_time_limit(120s)
  tab = open_by_touch(sideways_phone, "/?puzzle=12")
  expect_game_fits_sideways(tab)
  expect tab.texts(css(".summary")).size == 6 and tab.texts(css("button")).size == 22
  tab.finger_down("Flamingo piece", 25.0, 25.0)
  tab.finger_move(css("#stage"), 2.4, 2.4)
  wait(1s)
  for side in ["left", "right"] {
    pin = tab.bounding_box(css(".pair-flamingo .half-{side} .pin"))
    expect pin.overlaps(tab.bounding_box(css(".tray-{side}")))
  }

  tab.finger_up()
  expect_game_fits_sideways(tab)

  // Flamingo fitted in the wrong place, so the first hint takes it out.
  expect gauges(tab) == "4 of 26, 4 of 26"
  for _ in 0..7 { tab.tap("Hint") }
  expect gauges(tab) == "26 of 26, 26 of 26" and tab.is_visible("Next puzzle")
  expect_game_fits_sideways(tab)
}

test "on a phone on its side, every tie's notes fit, and changing advice doesn't move the trays" {
  set_time_limit(120s)
  tab = open_by_touch(sideways_phone, "/?puzzle={samplers[each(0..samplers.size)].code()}")
  stage = tab.bounding_box(css("#stage"))
  for key in ["f", "left", "up", "e", "right", "down"] {
    tab.press(key)
    expect tab.bounding_box(css("#stage")) == stage
  }

  tab.press("escape")
  while tab.is_enabled("Hint") { tab.tap("Hint") }
  expect tab.count(css(".summary.known")) == 6
  expect_game_fits_sideways(tab)
}

test "on a phone on its side, the smaller puzzles fit too" {
  set_time_limit(120s)
  code = each("1", "5", "9", "11", "2027-02-28")
  expect_game_fits_sideways(open_by_touch(sideways_phone, "/?puzzle={code}"))
}

test "the message about damage fits the masthead, and the trays don't move when it goes" {
  set_time_limit(120s)
  (width, height) = each((1280, 800), (375, 720), (740, 360), (320, 568))
  tab = open_muted()
  tab.resize(width, height)
  store_text(tab, "?")
  tab.reload()
  (notice, stage) = (tab.bounding_box(css(".damage")), tab.bounding_box(css("#stage")))
  expect notice.x >= 0.0 and notice.y >= 0.0
  expect not tab.bounding_boxes(css("button, #stage")).any(box => box.overlaps(notice))
  tab.click("Hint")
  expect not tab.is_visible(damage_message) and tab.bounding_box(css("#stage")) == stage
}

// The maker

test "the way from Puzzles to the maker is in the window" {
  set_time_limit(120s)
  window = each((320, 720), (360, 720), upright_phone, sideways_phone, (1280, 620))
  tab = open_by_touch(window, "/")
  tab.tap("Puzzles")
  expect_apart_in_window(tab, "dialog footer > *", window)
  tab.tap("Make a puzzle")
  expect heading(tab) == "Make a puzzle"
}

test "the longest advice and ties fit, and don't move the grids" {
  set_time_limit(120s)
  window = each(upright_phone, sideways_phone, (1280, 620))
  tab = open_by_touch(window, "/?make")
  stage = tab.bounding_box(css("#stage"))
  var far = sample_draft()
  far.put_pin(Cell(0, 3))
  for pair in 3..6 { far.set_plan(pair, Plan { slide: :swap, spin: :orbiting }) }
  for made in [
    Draft(4),
    far,
    ambiguous_draft(),
    painted("AAAA BB.. B... ....", "AAA. .ABB ...B ...B"),
  ] {
    store_draft(tab, made)
    if made.plans[0].pose is none and tab.is_enabled("Tie them for me") {
      tab.tap("Tie them for me")
    }

    expect_all_in_view(tab, maker_parts, window)
    expect tab.bounding_box(css("#stage")) == stage
    expect tab.bounding_box(css(".advice")) == tab.bounding_box(css(".verdict"))
  }
}

test "the maker's controls shrink to fit a narrow phone" {
  tab = open_by_touch((each(320, 360), 720), "/?make")
  expect not tab.overflows_horizontally(css("html, .actions, .tools, .colors"))
}

// Titles

// The heading covers nothing, the page doesn't scroll, and the tile is like a lesson's.
fn expect_title_fits(tab: BrowserTab, window: (Int, Int)) {
  expect_apart_in_window(tab, "h1, .masthead h2, .menu button, #stage", window)
  expect_no_scrolling(tab, window)
  tab.tap("Puzzles")
  tile = tab.bounding_box(css(".homemade"))
  expect_within(tab, ".homemade .puzzle-title", tile)
  expect (tile.width - tab.bounding_box(css(".lesson:first-child")).width).abs() < 0.1
}

test "a long title can be typed and played with no scrolling" {
  set_time_limit(240s)
  window = each(upright_phone, sideways_phone)
  tab = open_by_touch(window, "/?make")
  store_draft(tab, sample_draft())
  tab.tap("Finish")
  tab.tap("Title")
  empty_box = tab.bounding_box("Title")
  tab.type("Title", "W".repeat(24))
  expect tab.bounding_box("Title") == empty_box
  parts = "dialog h2, dialog input, textarea, dialog footer > *"
  expect_apart_in_window(tab, parts, window)
  expect_within(tab, parts, tab.bounding_box(css("dialog")))
  tab.tap("Play")
  expect heading(tab) == "W".repeat(24)
  expect_title_fits(tab, window)
}

test "a title that's wider than the window fits too" {
  set_time_limit(240s)
  window = each(upright_phone, sideways_phone)
  tab = open_by_touch(window, "/?make")
  store_text(tab, "?")
  tab.visit(titled_address("‱".repeat(24)))
  expect_apart_in_window(tab, ".damage, .menu button", window)
  tab.tap("Hint")
  expect_title_fits(tab, window)
}
