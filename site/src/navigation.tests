import test_tabs { css, open_blank_tab, open_tab, role }
import ./playing { gauges, heading, medals, open_muted, press_keys, solve_first_lesson }

with test_tabs

test "a solved puzzle leads to the next" {
  tab = open_tab("/")
  expect not tab.is_visible("Next puzzle")
  solve_first_lesson(tab)
  tab.click("Next puzzle")
  expect heading(tab) == "2. Ups and Downs" and tab.address() == "/?puzzle=2"
  expect gauges(tab) == "0 of 8, 0 of 9"
}

test "Back leaves a larger puzzle, even with its last pair in the hand" {
  tab = open_tab("/")
  tab.click("Puzzles")
  tab.click("6. Heart and Home")
  expect tab.count(role(:dialog)) == 0 and tab.count(css(".pair-card")) == 4
  press_keys(tab, "d r")
  tab.back()
  expect heading(tab) == "1. Looking Glass" and tab.count(css(".pair")) == 0
}

test "today's puzzle and a surprise each have an address to share" {
  tab = open_tab("/")
  tab.click("Puzzles")
  tab.click("Today’s puzzle")
  expect tab.address() == "/?puzzle=2027-03-01" and heading(tab) == "Daily puzzle, 2027-03-01"
  tab.click("Puzzles")
  tab.click("Gentle, 3 pairs")
  expect tab.count(css(".pair-card")) == 3
  friend = open_tab(tab.address(), browser: "friend")
  expect heading(friend) == heading(tab) and gauges(friend) == gauges(tab)
}

test "a broken link says so, and opens a puzzle anyway" {
  tab = open_tab("/?puzzle=99")
  expect heading(tab) == "1. Looking Glass"
  expect tab.has_text(css(".toast"), "That link doesn’t name a puzzle")
}

test "a surprise leads to another of its size, and the last lesson to a fiendish one" {
  set_time_limit(120s)
  (code, pairs, level) = each(("gentle-1", 3, "Gentle"), ("12", 6, "Fiendish"))
  tab = open_tab("/?puzzle={code}")
  for _ in 0..pairs { tab.click("Hint") }
  tab.click("Next puzzle")
  expect heading(tab).starts_with(level) and tab.count(css(".pair")) == 0
}

// The test's clock starts at 09:00 UTC on the 1st of March, which is still the 28th in Honolulu.
test "today's puzzle goes by the player's own date, and shows its medal" {
  set_time_limit(120s)
  tab = open_blank_tab()
  tab.set_time_zone("Pacific/Honolulu")
  tab.visit("/")
  expect medals(tab) == ""
  tab.click("Puzzles")
  tab.click("Today’s puzzle")
  expect heading(tab) == "Daily puzzle, 2027-02-28"
  for _ in 0..4 { tab.click("Hint") }
  expect medals(tab) == "today: tick"
}

test "a daily puzzle leads to a tricky one" {
  set_time_limit(120s)
  tab = open_muted(address: "/?puzzle=2027-01-09")
  for _ in 0..4 { tab.click("Hint") }
  tab.click("Next puzzle")
  expect heading(tab).starts_with("Tricky no. ")
}

test "once the whole course is solved, the page opens on its last lesson" {
  set_time_limit(120s)
  tab = open_muted()
  for lesson in 1..=12 {
    tab.visit("/?puzzle={lesson}")
    while tab.is_enabled("Hint") { tab.click("Hint") }
  }

  tab.visit("/")
  expect heading(tab) == "12. All at Once" and gauges(tab) == "26 of 26, 26 of 26"
}

test "an address that names both the maker and a puzzle opens the puzzle" {
  expect heading(open_tab("/?make&puzzle=3")) == "3. Gears"
}
