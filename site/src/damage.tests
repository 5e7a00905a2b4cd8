// Saved progress that has been damaged or edited by hand.
import json
import random { Rng }
import test_tabs { BrowserTab, css, open_blank_tab }
import ./drafts { sample_draft }
import ./painting { store_draft }
import ./playing { gauges, listed_titles, medals, open_muted, press_keys, solve_first_lesson }
import ./progress { Progress, Record }
import ./storing {
  amber_in_place, damage_message, erase_progress, far_off_the_grid, fields, has_lost_field,
  kept_aside, played_records, saved_text, store_text, stored_progress,
}

with test_tabs

fn take_hint_in(tab: BrowserTab, lesson: Int) {
  tab.visit("/?puzzle={lesson}")
  tab.click("Hint")
}

// Changes the first number that has this name in lesson 2's record.
fn edit_second_lesson(tab: BrowserTab, field: Str, number: Str) {
  text = saved_text(tab)
  record = text.find_bytes(`"2":{`) else panic("lesson 2 has no record")
  label = "\"{field}\":"
  at = record + (text[record..].find_bytes(label) else panic("it has no such field")) + label.size
  store_text(tab, "{text[..at]}{number}{text[at + 1..]}")
}

test "only the puzzle whose record is damaged starts afresh, and the page says so" {
  tab = open_muted()
  solve_first_lesson(tab)
  take_hint_in(tab, 3)
  take_hint_in(tab, 2)
  edit_second_lesson(tab, "turn", "7")
  damaged = saved_text(tab)
  tab.reload()
  expect medals(tab) == "1: star"
  expect gauges(tab) == "0 of 8, 0 of 9" and tab.is_visible(damage_message)
  tab.click("Hint")
  expect not tab.is_visible(damage_message)
  tab.reload()
  expect not tab.is_visible(damage_message) and tab.count(css(".pair")) == 1
  expect medals(tab) == "1: star"
  tab.visit("/?puzzle=3")
  expect tab.count(css(".pair")) == 1 and kept_aside(tab) == damaged
}

fn win_two_medals() -> BrowserTab {
  tab = open_muted()
  solve_first_lesson(tab)
  take_hint_in(tab, 2)
  tab.click("Hint")
  tab
}

test "damage outside every record costs no medal, and the page says so" {
  tab = win_two_medals()
  damaged = saved_text(tab).replace(`"records"`, `"recorxs"`)
  store_text(tab, damaged)
  tab.visit("/?puzzle=4")
  expect tab.is_visible(damage_message) and medals(tab) == "1: star, 2: tick"
  tab.click("Hint")
  tab.reload()
  expect not tab.is_visible(damage_message) and medals(tab) == "1: star, 2: tick"
  expect kept_aside(tab) == damaged
}

test "a medal whose field is misspelled doesn't go silently" {
  tab = win_two_medals()
  damaged = saved_text(tab).replace(`"medal":"solved_unaided"`, `"medxl":"solved_unaided"`)
  store_text(tab, damaged)
  tab.visit("/?puzzle=4")
  expect tab.is_visible(damage_message) and medals(tab) == "2: tick"
  tab.click("Hint")
  expect kept_aside(tab) == damaged
}

test "what earlier versions saved isn't damaged" {
  tab = win_two_medals()
  added_since = each(`,"is_own":false,"title_code":""`, `,"title_code":""`)
  expect saved_text(tab).contains(added_since)
  store_text(tab, saved_text(tab).replace(added_since, ""))
  tab.visit("/?puzzle=4")
  expect not tab.is_visible(damage_message) and medals(tab) == "1: star, 2: tick"
  tab.click("Hint")
  expect kept_aside(tab) is none
}

test "Finish saves what was rescued from text that's cut short, with no title typed" {
  tab = win_two_medals()
  text = saved_text(tab)
  store_text(tab, text[..text.size - 20])
  store_draft(tab, sample_draft())
  tab.visit("/?make")
  tab.click("Finish")
  tab.click("Close")
  tab.reload()
  expect medals(tab) == "1: star" and listed_titles(tab) == ["A homemade puzzle"]
}

test "if nothing can be read, everything starts afresh, and the page says so" {
  tab = open_muted()
  store_text(tab, `{"records":`)
  tab.reload()
  expect gauges(tab) == "0 of 7, 0 of 8" and tab.is_visible(damage_message)
  solve_first_lesson(tab)
  tab.reload()
  expect medals(tab) == "1: star" and not tab.is_visible(damage_message)
  expect kept_aside(tab) == `{"records":`
}

test "a second damaged text is kept aside too, under a number" {
  tab = open_muted()
  for damaged in ["?", "!"] {
    store_text(tab, damaged)
    tab.reload()
    tab.click("Hint")
  }

  expect kept_aside(tab) == "?" and kept_aside(tab, number: 2) == "!"
  expect not tab.is_visible(damage_message)
}

test "Hint works with the largest count that can be saved" {
  tab = open_muted()
  solve_first_lesson(tab)
  take_hint_in(tab, 2)
  edit_second_lesson(tab, "hints_taken", "72057594037927936")
  tab.reload()
  tab.click("Hint")
  expect gauges(tab) == "8 of 8, 9 of 9"
  tab.reload()
  expect not tab.is_visible(damage_message)
  expect medals(tab) == "1: star, 2: tick"
}

test "Hint works with a count that can't be read" {
  tab = open_muted()
  take_hint_in(tab, 2)
  edit_second_lesson(tab, "hints_taken", each("72057594037927937", "9223372036854775808", "-1"))
  tab.reload()
  tab.click("Hint")
  tab.click("Hint")
  expect gauges(tab) == "8 of 8, 9 of 9" and medals(tab) == "2: tick"
}

test "the message stays until a move is saved, and moves that couldn't be saved go on" {
  tab = open_muted()
  take_hint_in(tab, 3)
  take_hint_in(tab, 2)
  edit_second_lesson(tab, "turn", "7")
  tab.visit("/?puzzle=3")
  press_keys(tab, "b escape")
  expect tab.is_visible(damage_message)
  tab.set_storage_full(true)
  tab.click("Hint")
  tab.click("Hint")
  expect tab.is_visible(damage_message) and medals(tab) == "3: tick"
  tab.set_storage_full(false)
  tab.click("Start over")
  tab.reload()
  expect not tab.is_visible(damage_message) and medals(tab) == "3: tick"
}

test "tabs that are open on damaged progress share what's rescued" {
  (first, second) = (open_muted(), open_muted())
  first.click("Hint")
  take_hint_in(second, 2)
  edit_second_lesson(second, "turn", "7")
  for tab in [first, second] { tab.reload() }
  expect first.is_visible(damage_message) and second.is_visible(damage_message)
  second.click("Hint")
  expect not first.is_visible(damage_message) and gauges(first) == "4 of 7, 3 of 8"
  first.click("Hint")
  second.reload()
  expect second.count(css(".pair")) == 1 and medals(second) == "1: tick"
}

test "a frozen tab catches up with its own rescued record before it moves" {
  tab = open_muted()
  trays_alone = `"1":{"placement":[` + amber_in_place + `,null]}`
  damaged = `{"records":{` + each(`"2":7,`, "") + trays_alone + `}}`
  store_text(tab, damaged, is_heard: false)
  press_keys(tab, "b left down r enter")
  expect gauges(tab) == "7 of 7, 8 of 8" and kept_aside(tab) == damaged
}

test "a rescued pair that doesn't fit is left on the shelf" {
  places = "{amber_in_place},{each(amber_in_place, far_off_the_grid)},{amber_in_place}"
  tab = open_blank_tab()
  store_text(tab, `{"records":{"1":{"placement":[` + places + `]}}}`)
  tab.visit("/")
  expect gauges(tab) == "4 of 7, 3 of 8" and tab.is_visible(damage_message)
}

// Replaces a stretch of the text with junk, which may leave it no longer JSON.
fn mangled(text: Str, edit rng: Rng) -> Text {
  junk = ["", "7", "-1", "null", "x", "é", ",", ":", `"`, `\`, "[", "]", `{`, `}`, `}}}`, `{"`]
  from = rng.below(text.size)
  to = if rng.chance(0.2) { text.size } else { min(from + rng.below(4), text.size) }
  "{text[..from]}{junk[rng.below(junk.size)]}{text[to..]}"
}

// When a tab comes across the damage. One that was frozen has also missed the saves before it.
type Meeting = on_opening | while_open | after_freezing

// The played records are saved, and then replaced by this text.
fn meet_damage(tab: BrowserTab, damaged: Str, meeting: Meeting) {
  erase_progress(tab)
  tab.reload()
  is_heard = meeting == :while_open
  store_text(tab, text_of(played_records()), is_heard: is_heard)
  store_text(tab, damaged, is_heard: is_heard)
  if meeting == :on_opening { tab.reload() }
}

fn text_of(records: [(Text, Record)]) -> Text {
  json.encode(Progress { records: Map.of(records, entry => entry) })
}

// What's saved now has each of the played records that's whole in this text.
fn expect_whole_records_kept(tab: BrowserTab, text: Str) {
  kept = stored_progress(tab)
  for (key, record) in played_records() {
    is_whole = text.contains("\"{key}\":{json.encode(record)}")
    if is_whole { expect kept.records.get(key) == record }
  }
}

test "damage to one record never costs another puzzle its medal, trays or notes" {
  set_time_limit(480s)
  meeting = Meeting.all[each(0..Meeting.all.size)]
  var rng = random.new(Int(meeting))
  (tab, records) = (open_muted(), played_records())
  for _ in 0..30 {
    var members = records.map(((key, record)) => "\"{key}\":{json.encode(record)}")
    victim = rng.below(members.size)
    members[victim] = mangled(members[victim], edit rng)
    damaged = `{"records":{` + members.join(",") + `}}`
    meet_damage(tab, damaged, meeting)
    tab.click("Hint")
    expect_whole_records_kept(tab, damaged)
  }
}

// Texts that are still JSON, in which a field's first use is misspelled, null, doubled or missing.
fn with_field_spoiled(text: Str, field: Str) -> List<Text> {
  (before, some(rest)) = text.cut_text("\"{field}\":") else panic("the field should be there")
  var end = 1
  while rest[end] is not ',' | '}' or json.find_error(rest[..end], false) is not none { end += 1 }
  (value, after) = (rest[..end], rest[end..])
  var spoiled: List<Text> = [
    "{before}\"{field}x\":{value}{after}",
    "{before}\"{field}\":null{after}",
    "{before}\"{field}\":{value},\"{field}\":{value}{after}",
  ]

  // Without its title, a record is as an earlier version saved it.
  if field != "title_code" {
    spoiled.push("{before}{after}".replace(",,", ",").replace(`{,`, `{`).replace(`,}`, `}`))
  }

  spoiled
}

// The page meets this damage and makes a move, which has to save every record that's still whole.
fn expect_survives(tab: BrowserTab, damaged: Str, meeting: Meeting, must_notice: Bool) {
  meet_damage(tab, damaged, meeting)
  tab.press("a")
  if must_notice { expect tab.is_visible(damage_message) }
  tab.press("r")
  if must_notice { expect kept_aside(tab) == damaged }
  expect_whole_records_kept(tab, damaged)

  // A tab that had read the records goes on with its own copies.
  if must_notice and meeting == :while_open {
    expect_whole_records_kept(tab, text_of(played_records()))
  }
}

test "damage to any field is noticed, and costs no record that's whole or was read before" {
  set_time_limit(240s)
  field = each(0..fields.size)
  tab = open_muted()
  for index, damaged in with_field_spoiled(text_of(played_records()), fields[field]) {
    meeting = Meeting.all[(field + index) % Meeting.all.size]
    expect_survives(tab, damaged, meeting, true)
  }
}

test "damage anywhere costs no record that's whole, and is noticed if a field has gone" {
  set_time_limit(240s)
  var rng = random.new(each(0..2))
  (tab, text) = (open_muted(), text_of(played_records()))
  for _ in 0..15 {
    // Half of it falls on the first few characters, since they belong to no record.
    reach = if rng.chance(0.5) { 16 } else { text.size }
    damaged = "{mangled(text[..reach], edit rng)}{text[reach..]}"
    meeting = Meeting.all[rng.below(Meeting.all.size)]
    expect_survives(tab, damaged, meeting, has_lost_field(text, damaged))
  }
}
