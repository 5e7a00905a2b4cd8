// From 320 pixels wide, every button is whole, and nothing scrolls sideways.
import test_tabs { BrowserTab, css }
import ./drafts { sample_draft }
import ./measuring { box_of, expect_between_sides, upright_phone }
import ./painting { store_draft }
import ./playing { open_by_touch }

with test_tabs

type Screen = first_lesson | solved | last_lesson | maker | puzzles | help | finish

fn open_screen(shown: Screen) -> BrowserTab {
  address = match shown {
    :first_lesson | :solved => "/?puzzle=1"
    :last_lesson | :help => "/?puzzle=12"
    :maker | :puzzles | :finish => "/?make"
  }

  tab = open_by_touch(upright_phone, address)
  store_draft(tab, sample_draft())
  labels: List<Text> = match shown {
    :solved => ["Hint", "Hint"]
    :puzzles => ["Finish", "Close", "Puzzles"]
    :help => ["Help"]
    :finish => ["Finish", "Copy"]
    else => []
  }

  for label in labels { tab.tap(label) }
  tab
}

fn expect_buttons_whole(tab: BrowserTab, width: Int, height: Int) {
  tab.resize(width, height)
  holder = if tab.count(css("dialog")) > 0 { "dialog" } else { "main" }
  expect_between_sides(tab, holder, box_of((width, height)))
  buttons = "{holder} :is(button, a, select, input, summary)"
  expect_between_sides(tab, buttons, tab.bounding_box(css(holder)))

  // Nor is a label wider than its button. A card's pieces and marks are meant to hang over.
  expect not tab.overflows_horizontally(css("html, dialog, button:not(.plain)"))
}

test "on small phones, every button is whole" {
  set_time_limit(120s)
  tab = open_screen(Screen.all[each(0..Screen.all.size)])
  for (width, height) in [(320, 568), (360, 640), (375, 720), (640, 360), (667, 375)] {
    expect_buttons_whole(tab, width, height)
  }
}

// A layout is tightest at the first width that it's used for, so these include each one's first.
fn widths() -> List<Int> {
  var all: List<Int> = [375, 640, 704, 896, 1280]
  for width in 320..900 by 30 { all.push(width) }
  all
}

test "in a window of any width from 320, tall or short, every button is whole" {
  set_time_limit(240s)
  tab = open_screen(Screen.all[each(0..Screen.all.size)])
  for width in widths() {
    for height in [360, 720] { expect_buttons_whole(tab, width, height) }
  }
}
