import test_tabs { css, open_tab }
import ./playing { press_keys }

with test_tabs

test "a card tells only what has been tried with its own pair" {
  tab = open_tab("/")
  tab.press("a")
  expect tab.texts(css(".answer")).join("") == "??????"
  tab.press("left")
  expect tab.texts(css(".answer")).join("") == "←?????"
  expect tab.name_of(css(".note.known")) == "Right: left"
  press_keys(tab, "r b up")
  expect tab.texts(css(".answer")).join("") == "←?↺?↓?" and tab.count(css(".summary.known")) == 0
  press_keys(tab, "a down")
  tab.click("Start over")
  expect tab.texts(css(".summary"))
    == ["Trades left for right, turns the other way.", "Move it and turn it to find its tie."]
}

test "a solved puzzle shows every tie" {
  tab = open_tab("/?puzzle=2")
  tab.click("Hint")
  tab.click("Hint")
  expect tab.texts(css(".answer")).join("") == "→↑↻←↓↺"
}

test "a swinging partner's card follows its turn" {
  tab = open_tab("/?puzzle=9")
  press_keys(tab, "a left up r")
  expect tab.texts(css(".known .answer")) == ["↑", "→", "↺◎"]
  tab.press("r")
  expect tab.texts(css(".known .answer")) == ["←", "↑", "↺◎"]
}
