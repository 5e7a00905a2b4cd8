// Making a puzzle by keys alone.
import test_tabs { BrowserTab, css, open_tab }
import ./drafts { ambiguous_draft, large_painting, sample_code, sample_draft, sample_painting }
import ./painting { draft_key, expect_hints_paint, grids, open_draft, open_maker, pin_at }
import ./playing { advice, press_button, press_keys, tab_to }
import ./storing { stored_text }

with test_tabs

// Goes to and fro along the rows of both grids, from the top left.
fn type_painting(tab: BrowserTab, drawings: (Str, Str)) {
  rights = drawings.1.words().list()
  for y, left in drawings.0.words().list() {
    row = left + rights[y]
    for step in 0..row.size {
      mark = row[if y % 2 == 0 { step } else { row.size - 1 - step }]
      if mark != '.' { press_keys(tab, "{Char(mark + 32)} enter") }
      tab.press(if step == row.size - 1 { "down" } else if y % 2 == 0 { "right" } else { "left" })
    }
  }
}

test "the large painting can be made, tied and finished by keys alone" {
  set_time_limit(240s)
  tab = open_tab("/")
  for label in ["Puzzles", "Make a puzzle", "6 by 6"] { press_button(tab, label) }
  type_painting(tab, large_painting)
  press_button(tab, "Tie them for me")
  expect advice(tab).starts_with("The draft is ready!") and grids(tab) == large_painting
  press_button(tab, "Finish")
  press_button(tab, "Copy")
  expect_hints_paint(tab.copied() else panic("nothing was copied"), large_painting)
}

test "pins, pointers and ties can be chosen by keys" {
  set_time_limit(120s)
  var untied = sample_draft()
  untied.set_plan(1, draft.Plan {})
  tab = open_draft(untied)
  press_keys(tab, "p right down space r r shift+r enter enter")
  expect tab.texts(css(".cursor-words"))
    == ["Row 2, column 2 on the left: Blue, with Blue’s pin pointing left"]

  tab_to(tab, "Steps")
  press_keys(tab, "down down down down down tab down down down down")
  expect pin_at(tab, :right, :blue) == "2,3 right"
  press_button(tab, "Finish")
  expect tab.value("Link").ends_with(sample_code)
}

test "the arrows paint one stroke for as long as Shift is held" {
  tab = open_maker()
  press_keys(tab, "left up b")
  for keys in ["right right right right", "down"] {
    tab.key_down("shift")
    press_keys(tab, keys)
    tab.key_up("shift")
  }

  press_keys(tab, "up left x space")
  expect grids(tab) == ("BBB. .... .... ....", "B... B... .... ....")
  press_keys(tab, "ctrl+z ctrl+z")
  expect grids(tab) == ("BBBB .... .... ....", "B... .... .... ....")
  tab.press("ctrl+z")
  expect tab.is_disabled("Clear")
}

test "the cursor is drawn on its square, and stays on the grids when they shrink" {
  tab = open_maker()
  expect tab.count(css(".cursor")) == 0
  for _ in 0..9 { press_keys(tab, "right down") }
  press_button(tab, "3 by 3")
  expect painting.square_under(tab, :right, tab.bounding_box(css(".cursor"))) == (3, 3)
  press_keys(tab, "left enter")
  expect grids(tab) == ("... ... ...", "... ... .A.")
}

test "keys don't paint over another answer, or reach the game behind the maker" {
  tab = open_draft(ambiguous_draft())
  saved = tab.stored(:local, draft_key)
  press_button(tab, "Show another")
  press_keys(tab, each("escape", "right right enter", "down shift+right"))
  expect grids(tab) == sample_painting and tab.stored(:local, draft_key) == saved
  press_keys(tab, "a left r")
  expect stored_text(tab) is none
}
