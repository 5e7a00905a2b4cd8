import test_tabs { css, open_tab }
import ./paints
import ./playing { press_keys }

with test_tabs

test "a card tells only what has been tried with its own pair" {
  tab = open_tab("/")
  tab.press("a")
  expect tab.texts(css(".answer")).join("") == "??????"
  tab.press("left")
  expect tab.texts(css(".answer")).join("") == "←?????"
  expect tab.name_of(css(".note.known")) == "Right: left"
  press_keys(tab, "r b up")
  expect tab.texts(css(".answer")).join("") == "←?↺?↓?" and tab.count(css(".summary.known")) == 0
  press_keys(tab, "a down")
  tab.click("Start over")
  expect tab.texts(css(".summary"))
    == ["Trades left for right, turns the other way.", "Move it and turn it to find its tie."]
}

test "a solved puzzle shows every tie" {
  tab = open_tab("/?puzzle=2")
  tab.click("Hint")
  tab.click("Hint")
  expect tab.texts(css(".answer")).join("") == "→↑↻←↓↺"
}

test "a swinging partner's card follows its turn" {
  tab = open_tab("/?puzzle=9")
  press_keys(tab, "a left up r")
  expect tab.texts(css(".known .answer")) == ["↑", "→", "↺◎"]
  tab.press("r")
  expect tab.texts(css(".known .answer")) == ["←", "↑", "↺◎"]
}

test "the help explains the notes for tumbling and swinging, and names no pair" {
  (lesson, keys, sign, meaning) = each(
    (8, "a right", "→↻", "goes right, and turns clockwise as it goes"),
    (9, "a r", "↺◎", "turns counterclockwise and swings a quarter of the way round its tray"),
  )

  tab = open_tab("/?puzzle={lesson}")
  press_keys(tab, keys)
  expect tab.texts(css(".known .answer")) == [sign]
  tab.click("Help")
  expect tab.has_text(css("dialog li", showing: sign), meaning)
  expect tab.has_text(css("dialog ul"), "step notes change with each turn")
  expect not paints.Paint.all.any(paint => tab.has_text(css("dialog ul"), paint.title))
}
