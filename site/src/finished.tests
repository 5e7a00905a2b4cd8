// Finishing a puzzle, and what that does to its medal.
import test_tabs { BrowserTab, css, open_tab }
import ./drafts { ambiguous_draft, sample_code, sample_draft, sample_keys }
import ./painting { click_square, finish, make_sample, open_draft, open_maker }
import ./playing { advice, gauges, listed_titles, medals, press_keys, solve_first_lesson }
import ./storing { saved_text, store_text }

with test_tabs

// Puzzles lists just one homemade puzzle, and has these medals.
fn expect_listed_once(tab: BrowserTab, shown: Str) {
  expect listed_titles(tab) == ["A homemade puzzle"] and medals(tab) == shown
}

test "Finish gives the link, which can be copied, and a friend can win its star" {
  set_time_limit(120s)
  tab = open_draft(sample_draft())
  address = finish(tab)
  expect address == "/?puzzle={sample_code}"
  tab.click("Copy")
  expect tab.copied() == tab.value("Link") and tab.is_visible("Copied.")
  friend = open_tab(address, browser: "friend")
  press_keys(friend, sample_keys)
  expect_listed_once(friend, "homemade: star")
}

test "Finish can't be used while a check fails" {
  set_time_limit(120s)
  tab = open_draft(sample_draft())
  expect tab.is_enabled("Finish")
  tab.click("Eraser")
  for (row, column) in [(2, 3), (1, 2), (4, 4), (4, 2)] {
    click_square(tab, :left, row, column)
    expect tab.is_disabled("Finish")
    tab.click("Undo")
  }

  expect open_draft(ambiguous_draft()).is_disabled("Finish")
    and open_maker(browser: "new").is_disabled("Finish")
}

test "the same draft gives the same link, is listed once, and earns its maker a tick" {
  set_time_limit(120s)
  tab = open_draft(sample_draft())
  first = finish(tab)
  tab.click("Close")
  expect_listed_once(tab, "")
  tab.click("Clear")
  make_sample(tab, order: [2, 1, 0])
  expect finish(tab) == first
  tab.click("Play")
  press_keys(tab, sample_keys)
  expect advice(tab) == "Both trays are full!"
  expect_listed_once(tab, "homemade: maker's tick")
  tab.reload()
  expect_listed_once(tab, "homemade: maker's tick")
}

test "a star that was won before Finish stays, and so do the trays" {
  set_time_limit(120s)
  tab = open_draft(sample_draft())
  tab.visit("/?puzzle={sample_code}")
  press_keys(tab, sample_keys)
  tab.visit("/?make")
  tab.click("Finish")
  tab.click("Play")
  expect gauges(tab) == "13 of 13, 12 of 12"
  expect_listed_once(tab, "homemade: star")
  tab.click("Start over")
  press_keys(tab, sample_keys)
  expect_listed_once(tab, "homemade: star")
}

test "Finish in one tab rules out the star in another, and leaves its game alone" {
  set_time_limit(120s)
  (maker, player) = (open_draft(sample_draft()), open_tab("/?puzzle={sample_code}"))
  player.press("a")
  maker.click("Finish")
  expect player.count(css(".held")) == 1
  press_keys(player, sample_keys)
  expect_listed_once(player, "homemade: maker's tick")
}

test "Finish keeps the progress that was rescued from damage" {
  set_time_limit(120s)
  tab = open_draft(sample_draft())
  tab.visit("/?puzzle=1")
  solve_first_lesson(tab)
  tab.visit("/?make")
  text = saved_text(tab)
  store_text(tab, "{text},", is_heard: each(true, false))
  tab.click("Finish")
  tab.reload()
  expect_listed_once(tab, "1: star")
}
