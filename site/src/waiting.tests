// Progress that's waiting to be saved, since storage was full.
import test_tabs { BrowserTab, css }
import ./damage { medals }
import ./playing { open_muted, press_keys }

with test_tabs

const notice = "Your changes couldn't be saved on this device"

fn is_failing(tab: BrowserTab) -> Bool { tab.has_text(css("body"), notice) }

fn choose_lesson(tab: BrowserTab, lesson: Int) {
  tab.click("Puzzles")
  tab.click(css(".lesson:nth-child({lesson})"))
}

fn solve_with_hints(tab: BrowserTab, lesson: Int) {
  choose_lesson(tab, lesson)
  while tab.is_enabled("Hint") { tab.click("Hint") }
}

// Wins lesson 1's star while storage is full, and then frees it.
fn win_unsaved_star(tab: BrowserTab) {
  press_keys(tab, "a left up r enter")
  tab.set_storage_full(true)
  press_keys(tab, "b left down r enter")
  expect is_failing(tab)
  tab.set_storage_full(false)
}

test "once there's room, a tab saves what it had waiting, and keeps what another saved" {
  set_time_limit(120s)
  first = open_muted()
  win_unsaved_star(first)
  second = open_muted()
  solve_with_hints(second, 2)
  solve_with_hints(first, 3)
  expect not is_failing(first)
  for tab in [first, second] {
    expect medals(tab) == "★✓✓"
    tab.reload()
    expect medals(tab) == "★✓✓"
  }
}
