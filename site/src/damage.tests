// Saved progress that has been damaged or edited by hand.
import test_tabs { BrowserTab, css }
import ./playing { gauges, open_muted, solve_first_lesson }

with test_tabs

const slot = "two-trays-progress"
const message = "Some saved progress couldn't be read"

fn saved_text(tab: BrowserTab) -> Text { tab.stored(:local, slot) else panic("nothing is saved") }

fn take_hint_in(tab: BrowserTab, lesson: Int) {
  tab.visit("/?puzzle={lesson}")
  tab.click("Hint")
}

// Changes the first number that has this name in lesson 2's record.
fn edit_second_lesson(tab: BrowserTab, field: Str, number: Str) {
  text = saved_text(tab)
  record = text.find_bytes(`"2":{`) else panic("lesson 2 has no record")
  label = "\"{field}\":"
  at = record + (text[record..].find_bytes(label) else panic("it has no such field")) + label.size
  tab.store(:local, slot, "{text[..at]}{number}{text[at + 1..]}")
}

fn medal_of(tab: BrowserTab, lesson: Int) -> Text {
  tab.click("Puzzles")
  medal = tab.name_of(css(".lesson:nth-child({lesson}) .medal"))
  tab.click("Close")
  medal
}

test "only the puzzle whose record is damaged starts afresh, and the page says so" {
  tab = open_muted()
  solve_first_lesson(tab)
  take_hint_in(tab, 3)
  take_hint_in(tab, 2)
  edit_second_lesson(tab, "turn", "7")
  damaged = saved_text(tab)
  tab.reload()
  expect medal_of(tab, 1) == "Solved without hints"
  expect gauges(tab) == "0 of 8, 0 of 9" and tab.is_visible(message)
  tab.click("Hint")
  expect not tab.is_visible(message)
  tab.reload()
  expect not tab.is_visible(message) and tab.count(css(".pair")) == 1
  expect medal_of(tab, 1) == "Solved without hints"
  tab.visit("/?puzzle=3")
  expect tab.count(css(".pair")) == 1 and tab.stored(:local, "{slot}.unread") == damaged
}

test "if nothing can be read, everything starts afresh, and the page says so" {
  tab = open_muted()
  tab.store(:local, slot, `{"records":`)
  tab.reload()
  expect gauges(tab) == "0 of 7, 0 of 8" and tab.is_visible(message)
  solve_first_lesson(tab)
  tab.reload()
  expect medal_of(tab, 1) == "Solved without hints" and not tab.is_visible(message)
  expect tab.stored(:local, "{slot}.unread") == `{"records":`
}
