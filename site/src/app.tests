import test_tabs { css, open_tab }
import ./playing { press_keys }

test "the page opens on the first lesson, with its trays empty" with test_tabs {
  tab = open_tab("/")
  expect tab.texts(css("h2")) == ["1. Looking Glass"]
  expect tab.count(css(".tray-left .socket")) == 7 and tab.count(css(".tray-right .socket")) == 8
  expect tab.count(css(".pair-card")) == 2 and tab.count(css(".shelf .square")) == 15
}

test "the mascot follows the game, and confetti waits for the end" with test_tabs {
  tab = open_tab("/")
  for (keys, mood) in [("a", "straining"), ("left up r", "hopeful"), ("enter", "calm")] {
    press_keys(tab, keys)
    expect tab.count(css(".mood-{mood}")) == 1 and tab.count(css(".confetti")) == 0
  }

  press_keys(tab, "b left down r enter")
  expect tab.count(css(".mood-delighted")) == 1 and tab.count(css(".confetti")) == 1
}

test "keys don't reach the game while the help is open" with test_tabs {
  tab = open_tab("/")
  tab.click("Help")
  tab.press("a")
  tab.click("Got it")
  expect tab.count(css(".held")) == 0
  tab.press("a")
  expect tab.count(css(".held")) == 1
}

test "the page stays muted" with test_tabs {
  tab = open_tab("/")
  tab.click("Mute")
  tab.reload()
  tab.click("Unmute")
  expect tab.is_visible("Mute")
}

test "random use never breaks the page" with test_tabs {
  set_time_limit(120s)
  open_tab("/?puzzle=9").run_random_steps(60)
}

test "each card shows its piece on the left and its partner on the right" with test_tabs {
  tab = open_tab("/")
  halves = ["Amber piece", "Amber partner", "Blue piece", "Blue partner"]
  expect halves.map(half => tab.count(css("[aria-label='{half}'] .square"))) == [4, 3, 3, 5]
}
