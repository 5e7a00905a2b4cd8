import json
import test_tabs { open_tab }
import ./catalog { LessonNumber, Name }
import ./progress { Progress, Record }
import ./playing { advice, gauges, press_keys }
import ./samples { at, sample }

test "hints take out what's wrong, and then finish the puzzle" {
  var played = Board(sample())
  expect played.set_down(0, at(2, 0, turn: 1))
  expect give(edit played) == :shelved(0)
  expect give(edit played) == :placed(0)
  expect give(edit played) == :placed(1)
  expect played.is_solved()
  expect give(edit played) is none
}

test "a hint says what it did, and is counted even if it's undone" with test_tabs {
  tab = open_tab("/")
  tab.click("Hint")
  expect advice(tab) == "Amber belongs here." and gauges(tab) == "4 of 7, 3 of 8"
  tab.click("Undo")
  expect advice(tab).starts_with("Fill both trays.") and gauges(tab) == "0 of 7, 0 of 8"
  tab.click("Hint")
  tab.click("Hint")
  expect advice(tab) == "Both trays are full, with 3 hints." and tab.is_disabled("Hint")
}

test "a hint keeps a pair that's being held in the right place" with test_tabs {
  tab = open_tab("/")
  press_keys(tab, "a left up r enter b left down r")
  tab.click("Hint")
  expect advice(tab) == "Both trays are full!"
}

test "a hint that takes a pair out says so" with test_tabs {
  tab = open_tab("/")
  press_keys(tab, "a left down enter")
  tab.click("Hint")
  expect advice(tab) == "Amber fitted, but it belongs somewhere else."
  expect gauges(tab) == "0 of 7, 0 of 8"
}

test "a hint doesn't cost the player a pair that they've lifted from its place" with test_tabs {
  tab = open_tab("/")
  press_keys(tab, "b left down r enter b r")
  tab.click("Hint")
  expect gauges(tab) == "7 of 7, 8 of 8"
}

test "hints finish the puzzle from any record that can be read" (
  number: LessonNumber,
  record: Record,
) {
  set_time_limit(120s)
  name = Name.lesson(number)
  var saved = Progress {}
  saved.keep(name.key(), record)
  var played = saved.resume(name)
  for _ in 0..2 * played.board.placement.size {
    before = played.hints_taken
    if played.take_hint() is none { break }
    expect played.hints_taken >= max(before, 1)
  }

  expect played.board.is_solved()
  saved.keep(name.key(), Record.of(played))
  expect json.try_decode<Progress>(json.encode(saved)) == saved
}
