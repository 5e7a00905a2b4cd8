// Giving a finished puzzle a title.
import test_tabs { BrowserTab, css, open_tab }
import ./drafts { sample_code, sample_draft, sample_keys, sample_painting, titled_address }
import ./painting { draft_key, finish, grids, make_sample, open_draft, open_maker, store_draft }
import ./playing {
  advice, gauges, heading, listed_titles, medals, open_elsewhere, open_muted, press_button,
  press_keys, tab_to,
}
import ./storing { damage_message, saved_text, store_text }

with test_tabs

fn finish_sample() -> BrowserTab {
  tab = open_draft(sample_draft())
  tab.click("Finish")
  tab
}

test "a friend sees the title, wins the star, and finds the puzzle by it" {
  set_time_limit(240s)
  tab = open_maker()
  make_sample(tab)
  tab.click("Finish")
  tab.type("Title", "Gran’s teapot")
  tab.click("Copy")
  friend = open_elsewhere(tab.copied() else panic("nothing was copied"))
  expect heading(friend) == "Gran’s teapot" and gauges(friend) == "0 of 13, 0 of 12"
  press_keys(friend, sample_keys)
  expect advice(friend) == "Both trays are full!"
  friend.reload()
  friend.visit("/?puzzle=1")
  expect listed_titles(friend) == ["Gran’s teapot"]
  expect medals(friend) == "homemade: star"
  friend.click("Puzzles")
  friend.click(css(".homemade"))
  expect heading(friend) == "Gran’s teapot"
}

test "with no title, or nothing but spaces, the link is as it always was" {
  tab = finish_sample()
  plain = tab.value("Link")
  expect tab.value("Title") == "" and plain.ends_with("?puzzle={sample_code}")
  tab.type("Title", "   ")
  expect tab.value("Title") == "   " and tab.value("Link") == plain
  expect heading(open_elsewhere(plain)) == "A homemade puzzle"
}

test "typing sets off none of the maker's keys, and the title outlasts a reload" {
  set_time_limit(120s)
  tab = open_draft(sample_draft())
  tab.click("Coral")
  saved = tab.stored(:local, draft_key)
  press_button(tab, "Finish")
  tab_to(tab, "Title")
  tab.type("Title", "A fox paced by Rex")
  press_keys(tab, "left left left enter")
  before = tab.value("Link")
  tab.press("escape")
  expect tab.count(css("dialog")) == 0 and tab.attribute("Coral", "aria-pressed") == "true"
  expect tab.stored(:local, draft_key) == saved and grids(tab) == sample_painting
  tab.reload()
  expect listed_titles(tab) == ["A fox paced by Rex"]
  tab.click("Finish")
  expect tab.value("Title") == "A fox paced by Rex" and tab.value("Link") == before
}

test "a title arrives as plain text, without the spaces at its ends" {
  set_time_limit(120s)
  text = each("<b>Tea & cake?</b> #1", "Zoë’s 茶 🍵 100%", "  Two for tea  ")
  tab = finish_sample()
  tab.type("Title", text)
  expect tab.value("Title") == text and tab.value("Link").ends_with(titled_address(text.trim()))
  expect heading(open_elsewhere(tab.value("Link"))) == text.trim()
}

test "a paste is cut to 24 code points, and Play opens that title" {
  set_time_limit(120s)
  (pasted, kept) = each(
    (Text("abcdefghijklmnopqrstuvwxyz"), Text("abcdefghijklmnopqrstuvwx")),
    ("🍵".repeat(25), "🍵".repeat(24)),
  )

  tab = finish_sample()
  tab.paste("Title", pasted)
  expect tab.value("Title") == kept
  tab.press("z")
  expect tab.value("Title") == kept
  tab.click("Play")
  expect heading(tab) == kept
}

test "typing in the middle of a full box loses nothing, and leaves the caret where it was" {
  set_time_limit(120s)
  tab = finish_sample()
  tab.paste("Title", "🍵".repeat(21) + "ab")
  press_keys(tab, "left left x y z")
  expect tab.value("Title") == "🍵".repeat(21) + "xab"
  tab.press("backspace")
  expect tab.value("Title") == "🍵".repeat(21) + "ab"
}

test "a title can be changed or taken away, and the link that was copied is then out of date" {
  set_time_limit(120s)
  tab = finish_sample()
  for (text, listed) in [("Ann", "Ann"), ("Bob", "Bob"), ("", "A homemade puzzle")] {
    tab.click("Copy")
    expect tab.is_visible("Copied.")
    tab.type("Title", text)
    expect not tab.is_visible("Copied.")
    tab.click("Close")
    expect listed_titles(tab) == [listed]
    expect finish(tab) == titled_address(text) and tab.value("Title") == text
  }
}

test "a maker wins no star under another title, and Finish offers the one that's listed" {
  set_time_limit(120s)
  tab = finish_sample()
  tab.type("Title", "Mine")
  tab.visit(titled_address("Yours"))
  press_keys(tab, sample_keys)
  expect medals(tab) == "homemade: maker's tick"
  tab.click("Puzzles")
  tab.click("Make a puzzle")
  tab.click("Finish")
  expect tab.value("Title") == "Yours"
}

test "typing a title in one tab and playing in another lose neither" {
  set_time_limit(120s)
  (maker, player) = (finish_sample(), open_tab("/?puzzle={sample_code}"))
  press_keys(player, "a left enter b")
  maker.type("Title", "Tea")
  expect player.count(css(".held")) == 1
  press_keys(player, "shift+r enter")
  player.reload()
  expect gauges(player) == "9 of 13, 6 of 12" and listed_titles(player) == ["Tea"]
}

test "typing a title keeps the progress that was rescued from damage" {
  set_time_limit(120s)
  tab = finish_sample()
  text = saved_text(tab)
  damaged = text.replace(`{"records":{`, `{"records":{"1":{"medal":"solved"},,`)
  store_text(tab, damaged, is_heard: each(true, false))
  tab.type("Title", "Tea")
  tab.reload()
  expect listed_titles(tab) == ["Tea"]
  expect medals(tab) == "1: tick"
}

test "the help mentions titles" {
  tab = open_maker()
  tab.click("Help")
  expect tab.has_text(css("dialog ol"), "Give it a title of up to 24 characters")
}

test "Puzzles lists the newest first, and neither playing nor damage changes the order" {
  set_time_limit(120s)
  older = "/?puzzle=made-wS8bIj8XZIdxowFVYbF00CdzXmH7UO2ed5j26Aw6uHRgJK1VR9TNxJA"
  newest_first: List<Text> = ["Tea", "A homemade puzzle"]
  tab = open_muted(address: older)
  tab.click("Hint")
  tab.visit("/?make")
  store_draft(tab, sample_draft())
  tab.click("Finish")
  tab.type("Title", "Tea")
  tab.click("Close")
  expect listed_titles(tab) == newest_first
  tab.visit(older)
  tab.click("Hint")
  expect listed_titles(tab) == newest_first
  store_text(tab, "{saved_text(tab)},")
  tab.visit("/?puzzle=1")
  expect tab.is_visible(damage_message) and listed_titles(tab) == newest_first
  tab.click("Hint")
  tab.reload()
  expect listed_titles(tab) == newest_first
}
