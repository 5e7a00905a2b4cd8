// Painting with the mouse and by touch, Undo and the saved draft.
import test_tabs { BrowserTab, css, open_tab }
import ./drafts { large_painting, sample_painting }
import ./measuring {
  expect_all_in_view, expect_apart_in_window, maker_parts, sideways_phone, upright_phone,
}
import ./painting {
  click_square, draft_key, expect_hints_paint, grids, middle_of, open_maker, paint, pin_at,
  point_at_square,
}
import ./paints { Paint }
import ./playing { advice, open_by_touch }

with test_tabs

const blank = ".... .... .... ...."

test "Puzzles opens the maker, with two blank grids, and Back returns to the game" {
  tab = open_tab("/?puzzle=3")
  tab.click("Puzzles")
  tab.click("Make a puzzle")
  expect tab.texts(css("h2")) == ["Make a puzzle"] and grids(tab) == (blank, blank)
  expect advice(tab).starts_with("Paint at least two pairs.")
  expect tab.is_disabled("Undo") and tab.is_disabled("Clear")
  tab.back()
  expect tab.texts(css("h2")) == ["3. Gears"]
}

test "a quick drag paints every square that it crosses, and is one step to undo" {
  set_time_limit(120s)
  tab = open_maker()
  click_square(tab, :right, 1, 4)
  tab.click("Coral")
  point_at_square(tab, :left, 1, 1)
  tab.pointer_down()
  point_at_square(tab, :left, 4, 1)
  point_at_square(tab, :right, 4, 2)
  tab.pointer_up()
  point_at_square(tab, :right, 1, 1)
  expect grids(tab) == ("C... C... C... CCCC", "...A .... .... CC..")

  // This changes nothing, so it isn't a step.
  click_square(tab, :left, 1, 1)
  tab.click("Undo")
  expect grids(tab) == (blank, "...A .... .... ....")
}

test "the eraser, a change of size and Clear can each be undone" {
  set_time_limit(120s)
  tab = open_maker()
  paint(tab, sample_painting)
  tab.click("Eraser")
  click_square(tab, :left, 2, 3)
  tab.click("3 by 3")
  expect grids(tab) == ("AAB AB. ABB", "CCC BBB AAA")
  tab.click("Clear")
  expect grids(tab) == ("... ... ...", "... ... ...")
  for _ in 0..2 { tab.click("Undo") }
  expect grids(tab) == ("AAB. AB.. ABB. CCCC", sample_painting.1)
  tab.click("Undo")
  expect grids(tab) == sample_painting
}

test "tabs share one draft, and Undo can't wipe out another's stroke" {
  set_time_limit(120s)
  (first, second) = (open_maker(), open_maker())
  click_square(first, :left, 1, 1)
  second.click("Blue")
  click_square(second, :left, 1, 2)
  expect first.is_disabled("Undo")
  click_square(first, :left, 1, 3)
  second.reload()
  expect grids(second) == ("ABA. .... .... ....", blank)
}

test "a tab that missed another's stroke catches up before it paints or undoes" {
  set_time_limit(120s)
  tab = open_maker()
  click_square(tab, :left, 1, 1)
  theirs = tab.stored(:local, draft_key)
  click_square(tab, :left, 1, 2)
  tab.click("3 by 3")
  tab.store(:local, draft_key, theirs, is_heard: false)
  if each(true, false) { tab.click("Undo") }
  click_square(tab, :left, 2, 1)
  expect grids(tab) == ("A... A... .... ....", blank)
}

test "painting goes on when its saves are refused" {
  set_time_limit(120s)
  tab = open_maker()
  click_square(tab, :left, 1, 1)
  tab.set_storage_full(true)
  for column in 2..=4 { click_square(tab, :left, 1, column) }
  tab.click("Undo")
  expect grids(tab) == ("AAA. .... .... ....", blank)
}

// Drags a finger from each square to the next that's beside it, and lifts it to reach any other.
fn drag_finger(tab: BrowserTab, side: Side, cells: [Cell]) {
  for index, cell in cells {
    (x, y) = middle_of(tab, side, cell.y + 1, cell.x + 1)
    if index > 0 and grid.is_connected(cells[index - 1..index + 1]) {
      tab.finger_move(css("#stage"), x, y)
      continue
    }

    if index > 0 { tab.finger_up() }
    tab.finger_down(css("#stage"), x, y)
  }

  tab.finger_up()
}

test "the large painting can be made, tied and finished with the mouse" {
  set_time_limit(240s)
  tab = open_maker()
  tab.click("6 by 6")
  paint(tab, large_painting)
  tab.click("Tie them for me")
  expect advice(tab).starts_with("The draft is ready!") and grids(tab) == large_painting
  tab.click("Finish")
  expect_hints_paint(tab.value("Link"), large_painting)
}

test "so can it by touch, with no scrolling" {
  set_time_limit(240s)
  window = each(upright_phone, sideways_phone)
  tab = open_by_touch(window, "/")
  for label in ["Puzzles", "Make a puzzle", "6 by 6"] { tab.tap(label) }
  for pair, color in Paint.all {
    tab.tap(color.title)
    drag_finger(tab, :left, grid.drawn(large_painting.0, mark: "ABCDEF"[pair]))
    drag_finger(tab, :right, grid.drawn(large_painting.1, mark: "ABCDEF"[pair]))
  }

  tab.tap("Pin")
  for _ in 0..2 { drag_finger(tab, :left, [Cell(1, 1)]) }
  expect pin_at(tab, :left, :amber) == "2,2 right"
  tab.tap("Tie them for me")
  expect advice(tab).starts_with("The draft is ready!") and grids(tab) == large_painting
  expect_all_in_view(tab, maker_parts, window)
  tab.tap("Finish")
  tab.tap("Copy")
  expect_apart_in_window(tab, "dialog h2, textarea, dialog footer > *", window)
  expect_hints_paint(tab.value("Link"), large_painting)
}

test "a second finger doesn't paint, and a stroke that's interrupted is one step" {
  set_time_limit(120s)
  tab = open_by_touch(upright_phone, "/?make")
  tab.finger_down(css("#stage"), 0.0, 0.0)
  tab.finger_down(css("#stage"), 3.0, 3.0, finger: 2)
  tab.finger_move(css("#stage"), 2.0, 3.0, finger: 2)
  tab.finger_up(finger: 2)
  tab.finger_move(css("#stage"), 2.0, 0.0)
  tab.cancel_touch()
  drag_finger(tab, :left, [Cell(0, 2)])
  expect grids(tab).0 == "AAA. .... A... ...."
  for _ in 0..2 { tab.tap("Undo") }
  expect tab.is_disabled("Clear")
}
