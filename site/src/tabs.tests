// One puzzle that's open in several tabs is one game.
import random
import test_tabs { BrowserTab, css }
import ./playing { advice, gauges, open_muted, press_keys, trays_and_notes }
import ./storing { amber_in_place, first_lesson_with, kept_aside, store_text, stored_text }

with test_tabs

type Move = place_amber | place_blue | nudge_blue | shelve_amber | hint | start_over | reload

fn play(tab: BrowserTab, move: Move) {
  match move {
    :place_amber => press_keys(tab, "a s a left up r enter")
    :place_blue => press_keys(tab, "b s b left down r enter")
    :nudge_blue => press_keys(tab, "b right escape")
    :shelve_amber => press_keys(tab, "a s")
    :hint => if tab.is_enabled("Hint") { tab.click("Hint") }
    :start_over => if tab.is_enabled("Start over") { tab.click("Start over") }
    :reload => tab.reload()
  }
}

// Tabs are slow to open, so this draws a few long games and not many short ones.
test "moves that are shared among tabs come to the same as they do in one" {
  set_time_limit(120s)
  var rng = random.new(each(0..4))
  tabs = [open_muted(), open_muted(), open_muted()]
  lone = open_muted(browser: "lone")
  for _ in 0..30 {
    (mover, move) = (tabs[rng.below(tabs.size)], Move.all[rng.below(Move.all.size)])
    play(mover, move)
    play(lone, move)
    expect stored_text(mover) == stored_text(lone)
    for tab in tabs { expect trays_and_notes(tab) == trays_and_notes(lone) }
  }
}

test "a tab that missed another's save catches up before it moves" {
  tab = open_muted()
  store_text(tab, first_lesson_with("{amber_in_place},null"), is_heard: false)
  play(tab, :place_blue)
  expect gauges(tab) == "7 of 7, 8 of 8" and kept_aside(tab) is none
}

test "Undo can't bring back trays from before another tab's move" {
  (first, second) = (open_muted(), open_muted())
  play(first, :place_blue)
  play(first, :start_over)
  play(second, :place_amber)
  expect first.is_disabled("Undo") and gauges(first) == "4 of 7, 3 of 8"
}

test "a tab keeps its hand and its Undo while another leaves its trays alone" {
  (first, second) = (open_muted(), open_muted())
  play(first, :place_amber)
  first.press("b")
  play(second, :nudge_blue)
  second.visit("/?puzzle=2")
  play(second, :hint)
  expect first.count(css(".held")) == 1
  press_keys(first, "escape ctrl+z")
  expect gauges(first) == "0 of 7, 0 of 8"
}

test "a game goes on when its saves are refused or erased" {
  tab = open_muted()
  play(tab, :nudge_blue)
  is_full = each(true, false)
  tab.set_storage_full(is_full)
  play(tab, :place_amber)
  if not is_full { store_text(tab, none) }
  play(tab, :place_blue)
  expect gauges(tab) == "7 of 7, 8 of 8"
}

test "moves that couldn't be saved outlast another tab's save of a different puzzle" {
  (first, second) = (open_muted(), open_muted())
  play(first, :nudge_blue)
  first.set_storage_full(true)
  play(first, :place_amber)
  first.set_storage_full(false)
  second.visit("/?puzzle=2")
  play(second, :hint)
  expect gauges(first) == "4 of 7, 3 of 8"
}

test "advice about a hint goes when another tab changes the trays" {
  (first, second) = (open_muted(), open_muted())
  first.click("Hint")
  play(second, :nudge_blue)
  expect advice(first) == "Amber belongs here."
  second.click("Start over")
  expect gauges(first) == "0 of 7, 0 of 8"
  expect advice(first) == "Fill both trays. Drag a piece in, and watch its partner."
}
