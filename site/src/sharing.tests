// Opening and playing a homemade puzzle's link.
import test_tabs { BrowserTab, css, open_tab }
import ./drafts { ambiguous_draft, sample_code, sample_keys, titled_address, typed }
import ./grid
import ./link
import ./measuring { sideways_phone }
import ./outline
import ./playing {
  advice, gauges, heading, listed_titles, medals, open_by_touch, picture, press_keys,
}
import ./storing { damage_message, saved_text, store_text }

with test_tabs

fn open_sample() -> BrowserTab { open_tab("/?puzzle={sample_code}") }

test "the sample's link opens with nothing given away, and its answer is what was painted" {
  set_time_limit(120s)
  tab = open_sample()
  expect heading(tab) == "A homemade puzzle" and gauges(tab) == "0 of 13, 0 of 12"
  expect tab.count(css(".pair")) == 0 and tab.texts(css(".answer")).join("") == "?????????"
  press_keys(tab, sample_keys)
  expect advice(tab) == "Both trays are full!"
  expect picture(tab, "left", size: 4) == "aab. abb. abb. cccc"
  expect picture(tab, "right", size: 4) == "cccc bbbc aaac ...."
  tab.click("Next puzzle")
  expect heading(tab).starts_with("Tricky no. ")
}

test "a card shows its halves with their pointers up" {
  tab = open_sample()

  // Blue's partner is painted lying down, with its pointer to the right.
  squares = tab.bounding_boxes(css("[aria-label='Blue partner'] .square"))
  pin = tab.bounding_box(css("[aria-label='Blue partner'] .pin"))
  expect squares.size == 3 and squares.all(box => box.x == squares[0].x)
  expect (squares.min_by(box => box.y) else panic("it has squares")).overlaps(pin)
}

test "a homemade puzzle has hints, is saved, and is one game in every tab" {
  set_time_limit(120s)
  (first, second) = (open_sample(), open_sample())
  first.click("Hint")
  expect gauges(second) == "4 of 13, 3 of 12"
  press_keys(second, "b shift+r enter")
  first.reload()
  expect gauges(first) == "9 of 13, 6 of 12"
}

test "Puzzles lists a homemade puzzle once it's been played, by its trays and with its medal" {
  set_time_limit(120s)
  tab = open_sample()
  tab.click("Puzzles")
  expect tab.count(css(".homemade")) == 0 and not tab.is_visible("Homemade")
  tab.click("Close")
  tab.visit("/?puzzle={sample_code}")
  press_keys(tab, sample_keys)
  tab.visit("/?puzzle=2")
  tab.click("Hint")
  expect medals(tab) == "homemade: star"
  tab.click("Puzzles")
  expect tab.count(css(".homemade")) == 1 and tab.is_visible("Homemade")
  for (side, drawing) in [("left", "###. ###. ###. ####"), ("right", "#### #### #### ....")] {
    expect tab.attribute(css(".homemade .{side}"), "d")
      == outline.path(grid.drawn(drawing), 0.0, 0.3)
  }

  tab.click(css(".homemade"))
  expect gauges(tab) == "13 of 13, 12 of 12"
}

test "damage to another record doesn't cost a homemade puzzle its own" {
  tab = open_sample()
  press_keys(tab, sample_keys)
  text = saved_text(tab)
  store_text(tab, text.replace(`{"records":{`, `{"records":{"1":{{,`))
  tab.reload()
  expect gauges(tab) == "13 of 13, 12 of 12"
  expect tab.is_visible(damage_message)
}

test "a link that's cut, changed, added to or fails a check is a bad link" {
  set_time_limit(120s)
  code = each(
    Text(sample_code[..sample_code.size - 1]),
    sample_code.replace("vL1", "vL%FF"),
    sample_code + "a".repeat(5000),
    link.write(ambiguous_draft()),
    link.write(ambiguous_draft()) + link.write_title(typed("Tea")),
    "{sample_code}-Tea",
  )

  tab = open_tab("/?puzzle={code}")
  expect heading(tab) == "1. Looking Glass" and tab.address() == "/?puzzle=1"
  expect tab.has_text(css(".toast"), "That link doesn’t name a puzzle, so here’s another.")
}

test "the heading goes by the link, and the game is the same under any title" {
  set_time_limit(120s)
  (first, second) = (open_tab(titled_address("For Ann")), open_tab(titled_address("For Bob")))
  plain = open_sample()
  first.click("Hint")
  expect gauges(second) == "4 of 13, 3 of 12" and gauges(plain) == "4 of 13, 3 of 12"
  second.click("Start over")
  press_keys(second, sample_keys)
  first.reload()
  expect advice(first) == "Both trays are full, with 1 hint."
  expect [first, second, plain].map(heading) == ["For Ann", "For Bob", "A homemade puzzle"]
  expect medals(second) == "homemade: tick"
  second.click("Puzzles")
  expect second.attribute(css(".homemade"), "aria-current") == "page"
}

test "Puzzles lists a puzzle once, by the title that it was last played under" {
  set_time_limit(120s)
  tab = open_tab(titled_address("For Ann"))
  expect listed_titles(tab).is_empty()
  tab.click("Hint")
  tab.visit(titled_address("For Bob"))
  expect listed_titles(tab) == ["For Ann"]
  tab.click("Hint")
  tab.visit("/?puzzle={sample_code}")
  tab.click("Start over")
  expect heading(tab) == "A homemade puzzle" and listed_titles(tab) == ["For Bob"]
  tab.click("Puzzles")
  tab.click(css(".homemade"))
  expect heading(tab) == "For Bob" and tab.address() == titled_address("For Bob")
}

test "a record with no title, or one that can't be read, is listed with its medal" {
  set_time_limit(120s)
  title = each("", `,"title_code":"-9Tea"`)
  tab = playing.open_muted()
  played = `"placement":[null,null,null],"tried":[],"hints_taken":0,"medal":"solved_unaided"`
  record = `{` + played + `,"is_own":false` + title + `}`
  store_text(tab, `{"records":{"` + sample_code + `":` + record + `}}`)
  tab.reload()
  expect listed_titles(tab) == ["A homemade puzzle"] and tab.count(css(".damage")) == 0
  expect medals(tab) == "homemade: star"
}

test "the heading keeps the spaces inside a title" {
  set_time_limit(120s)
  tab = open_by_touch(sideways_phone, "/")
  widths = ["a b", "a     b"].map(title => {
    tab.visit(titled_address(title))
    tab.bounding_box(css(".masthead h2")).width
  })

  expect widths[1] > widths[0]
}
