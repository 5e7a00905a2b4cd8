// Making a puzzle with the mouse, and by touch on a phone that's upright or on its side.
import test_tabs { BrowserTab, css }
import ./draft { Draft, Plan }
import ./drafts { ambiguous_draft, large_painting, painted, sample_draft, titled_address }
import ./grid { Cell }
import ./kit { Side }
import ./measuring {
  expect_all_in_view, expect_apart_in_window, expect_no_scrolling, expect_within, maker_parts,
  sideways_phone, upright_phone,
}
import ./painting { expect_hints_paint, grids, middle_of, open_maker, paint, pin_at, store_draft }
import ./paints { Paint }
import ./playing { advice, heading, open_by_touch }
import ./storing { store_text }

with test_tabs

// Drags a finger from each square to the next that's beside it, and lifts it to reach any other.
fn stroke(tab: BrowserTab, side: Side, cells: [Cell]) {
  for index, cell in cells {
    (x, y) = middle_of(tab, side, cell.y + 1, cell.x + 1)
    if index > 0 and grid.is_connected(cells[index - 1..index + 1]) {
      tab.finger_move(css("#stage"), x, y)
      continue
    }

    if index > 0 { tab.finger_up() }
    tab.finger_down(css("#stage"), x, y)
  }

  tab.finger_up()
}

test "the large painting can be made, tied and finished with the mouse" {
  set_time_limit(240s)
  tab = open_maker()
  tab.click("6 by 6")
  paint(tab, large_painting)
  tab.click("Tie them for me")
  expect advice(tab).starts_with("The draft is ready!") and grids(tab) == large_painting
  tab.click("Finish")
  expect_hints_paint(tab.value("Link"), large_painting)
}

test "so can it by touch, with no scrolling" {
  set_time_limit(240s)
  window = each(upright_phone, sideways_phone)
  tab = open_by_touch(window, "/")
  for label in ["Puzzles", "Make a puzzle", "6 by 6"] { tab.tap(label) }
  for pair, color in Paint.all {
    tab.tap(color.title)
    stroke(tab, :left, grid.drawn(large_painting.0, mark: "ABCDEF"[pair]))
    stroke(tab, :right, grid.drawn(large_painting.1, mark: "ABCDEF"[pair]))
  }

  tab.tap("Pin")
  for _ in 0..2 { stroke(tab, :left, [Cell(1, 1)]) }
  expect pin_at(tab, :left, :amber) == "2,2 right"
  tab.tap("Tie them for me")
  expect advice(tab).starts_with("The draft is ready!") and grids(tab) == large_painting
  expect_all_in_view(tab, maker_parts, window)
  tab.tap("Finish")
  tab.tap("Copy")
  expect_apart_in_window(tab, "dialog h2, textarea, dialog footer > *", window)
  expect_hints_paint(tab.value("Link"), large_painting)
}

test "the longest advice and ties fit, and don't move the grids" {
  set_time_limit(120s)
  window = each(upright_phone, sideways_phone, (1280, 620))
  tab = open_by_touch(window, "/?make")
  stage = tab.bounding_box(css("#stage"))
  var far = sample_draft()
  far.put_pin(Cell(0, 3))
  for pair in 3..6 { far.set_plan(pair, Plan { slide: :swap, spin: :orbiting }) }
  for made in [
    Draft(4),
    far,
    ambiguous_draft(),
    painted("AAAA BB.. B... ....", "AAA. .ABB ...B ...B"),
  ] {
    store_draft(tab, made)
    if made.plans[0].pose is none and tab.is_enabled("Tie them for me") {
      tab.tap("Tie them for me")
    }

    expect_all_in_view(tab, maker_parts, window)
    expect tab.bounding_box(css("#stage")) == stage
    expect tab.bounding_box(css(".advice")) == tab.bounding_box(css(".verdict"))
  }
}

test "a second finger doesn't paint, and a stroke that's interrupted is one step" {
  set_time_limit(120s)
  tab = open_by_touch(upright_phone, "/?make")
  tab.finger_down(css("#stage"), 0.0, 0.0)
  tab.finger_down(css("#stage"), 3.0, 3.0, finger: 2)
  tab.finger_move(css("#stage"), 2.0, 3.0, finger: 2)
  tab.finger_up(finger: 2)
  tab.finger_move(css("#stage"), 2.0, 0.0)
  tab.cancel_touch()
  stroke(tab, :left, [Cell(0, 2)])
  expect grids(tab).0 == "AAA. .... A... ...."
  for _ in 0..2 { tab.tap("Undo") }
  expect tab.is_disabled("Clear")
}

test "the way from Puzzles to the maker is in the window" {
  set_time_limit(120s)
  window = each((320, 720), (360, 720), upright_phone, sideways_phone, (1280, 620))
  tab = open_by_touch(window, "/")
  tab.tap("Puzzles")
  expect_apart_in_window(tab, "dialog footer > *", window)
  tab.tap("Make a puzzle")
  expect heading(tab) == "Make a puzzle"
}

test "the maker's controls shrink to fit a narrow phone" {
  tab = open_by_touch((each(320, 360), 720), "/?make")
  expect not tab.overflows_horizontally(css("html, .actions, .tools, .colors"))
}

// The heading covers nothing, the page doesn't scroll, and the tile is like a lesson's.
fn expect_title_fits(tab: BrowserTab, window: (Int, Int)) {
  expect_apart_in_window(tab, "h1, .masthead h2, .menu button, #stage", window)
  expect_no_scrolling(tab, window)
  tab.tap("Puzzles")
  tile = tab.bounding_box(css(".homemade"))
  expect_within(tab, ".homemade .puzzle-title", tile)
  expect (tile.width - tab.bounding_box(css(".lesson:first-child")).width).abs() < 0.1
}

test "a long title can be typed and played with no scrolling" {
  set_time_limit(240s)
  window = each(upright_phone, sideways_phone)
  tab = open_by_touch(window, "/?make")
  store_draft(tab, sample_draft())
  tab.tap("Finish")
  tab.tap("Title")
  empty_box = tab.bounding_box("Title")
  tab.type("Title", "W".repeat(24))
  expect tab.bounding_box("Title") == empty_box
  parts = "dialog h2, dialog input, textarea, dialog footer > *"
  expect_apart_in_window(tab, parts, window)
  expect_within(tab, parts, tab.bounding_box(css("dialog")))
  tab.tap("Play")
  expect heading(tab) == "W".repeat(24)
  expect_title_fits(tab, window)
}

test "a title that's wider than the window fits too" {
  set_time_limit(240s)
  window = each(upright_phone, sideways_phone)
  tab = open_by_touch(window, "/?make")
  store_text(tab, "?")
  tab.visit(titled_address("‱".repeat(24)))
  expect_apart_in_window(tab, ".damage, .menu button", window)
  tab.tap("Hint")
  expect_title_fits(tab, window)
}

test "the heading keeps the spaces inside a title" {
  set_time_limit(120s)
  tab = open_by_touch(sideways_phone, "/")
  widths = ["a b", "a     b"].map(title => {
    tab.visit(titled_address(title))
    tab.bounding_box(css(".masthead h2")).width
  })

  expect widths[1] > widths[0]
}
