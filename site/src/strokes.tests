// Painting, Undo and the saved draft.
import test_tabs { BrowserTab, css, open_tab }
import ./drafts { sample_painting }
import ./painting { click_square, draft_key, grids, open_maker, paint, point_at_square }
import ./playing { advice }

with test_tabs

const blank = ".... .... .... ...."

test "Puzzles opens the maker, with two blank grids, and Back returns to the game" {
  tab = open_tab("/?puzzle=3")
  tab.click("Puzzles")
  tab.click("Make a puzzle")
  expect tab.texts(css("h2")) == ["Make a puzzle"] and grids(tab) == (blank, blank)
  expect advice(tab).starts_with("Paint at least two pairs.")
  expect tab.is_disabled("Undo") and tab.is_disabled("Clear")
  tab.back()
  expect tab.texts(css("h2")) == ["3. Gears"]
}

test "a quick drag paints every square that it crosses, and is one step to undo" {
  set_time_limit(120s)
  tab = open_maker()
  click_square(tab, :right, 1, 4)
  tab.click("Coral")
  point_at_square(tab, :left, 1, 1)
  tab.pointer_down()
  point_at_square(tab, :left, 4, 1)
  point_at_square(tab, :right, 4, 2)
  tab.pointer_up()
  point_at_square(tab, :right, 1, 1)
  expect grids(tab) == ("C... C... C... CCCC", "...A .... .... CC..")

  // This changes nothing, so it isn't a step.
  click_square(tab, :left, 1, 1)
  tab.click("Undo")
  expect grids(tab) == (blank, "...A .... .... ....")
}

test "the eraser, a change of size and Clear can each be undone" {
  set_time_limit(120s)
  tab = open_maker()
  paint(tab, sample_painting)
  tab.click("Eraser")
  click_square(tab, :left, 2, 3)
  tab.click("3 by 3")
  expect grids(tab) == ("AAB AB. ABB", "CCC BBB AAA")
  tab.click("Clear")
  expect grids(tab) == ("... ... ...", "... ... ...")
  for _ in 0..2 { tab.click("Undo") }
  expect grids(tab) == ("AAB. AB.. ABB. CCCC", sample_painting.1)
  tab.click("Undo")
  expect grids(tab) == sample_painting
}

test "tabs share one draft, and Undo can't wipe out another's stroke" {
  set_time_limit(120s)
  (first, second) = (open_maker(), open_maker())
  click_square(first, :left, 1, 1)
  second.click("Blue")
  click_square(second, :left, 1, 2)
  expect first.is_disabled("Undo")
  click_square(first, :left, 1, 3)
  second.reload()
  expect grids(second) == ("ABA. .... .... ....", blank)
}

test "a tab that missed another's stroke catches up before it paints or undoes" {
  set_time_limit(120s)
  tab = open_maker()
  click_square(tab, :left, 1, 1)
  theirs = tab.stored(:local, draft_key)
  click_square(tab, :left, 1, 2)
  tab.click("3 by 3")
  tab.store(:local, draft_key, theirs, is_heard: false)
  if each(true, false) { tab.click("Undo") }
  click_square(tab, :left, 2, 1)
  expect grids(tab) == ("A... A... .... ....", blank)
}

test "painting goes on when its saves are refused" {
  set_time_limit(120s)
  tab = open_maker()
  click_square(tab, :left, 1, 1)
  tab.set_storage_full(true)
  for column in 2..=4 { click_square(tab, :left, 1, column) }
  tab.click("Undo")
  expect grids(tab) == ("AAA. .... .... ....", blank)
}
