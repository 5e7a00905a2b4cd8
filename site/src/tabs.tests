// One puzzle that's open in several tabs is one game.
import random
import test_tabs { BrowserTab, css, open_blank_tab }
import ./playing { gauges, press_keys }

with test_tabs

type Move = place_amber | place_blue | nudge_blue | shelve_amber | hint | start_over | reload

// Without sound, a tab doesn't need Chromium.
fn open_muted(browser: Str = "tab") -> BrowserTab {
  tab = open_blank_tab(browser: browser)
  tab.store(:local, "two-trays-sound", "false")
  tab.visit("/?puzzle=1")
  tab
}

fn play(tab: BrowserTab, move: Move) {
  match move {
    :place_amber => press_keys(tab, "a s a left up r enter")
    :place_blue => press_keys(tab, "b s b left down r enter")
    :nudge_blue => press_keys(tab, "b right escape")
    :shelve_amber => press_keys(tab, "a s")
    :hint => if tab.is_enabled("Hint") { tab.click("Hint") }
    :start_over => if tab.is_enabled("Start over") { tab.click("Start over") }
    :reload => tab.reload()
  }
}

fn trays_and_notes(tab: BrowserTab) -> Text { "{gauges(tab)} {tab.texts(css(".answer")).join("")}" }

fn saved(tab: BrowserTab) -> Text? { tab.stored(:local, "two-trays-progress") }

// Tabs are slow to open, so this draws a few long games and not many short ones.
test "moves that are shared among tabs come to the same as they do in one" {
  set_time_limit(120s)
  var rng = random.new(each(0..4))
  tabs = [open_muted(), open_muted(), open_muted()]
  lone = open_muted(browser: "lone")
  for _ in 0..30 {
    (mover, move) = (tabs[rng.below(tabs.size)], Move.all[rng.below(Move.all.size)])
    play(mover, move)
    play(lone, move)
    expect saved(mover) == saved(lone)
    for tab in tabs { expect trays_and_notes(tab) == trays_and_notes(lone) }
  }
}
