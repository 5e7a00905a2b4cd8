// Reads and writes the browser's saved progress, and has the records that several tests use.
import json
import test_tabs { BrowserTab }
import ./catalog { Name }
import ./game { Game }
import ./progress { Progress, Record }

// This is written out, and not taken from the page, since what people have saved is under it.
const progress_key = "two-trays-progress"

pub const damage_message = "Some saved progress couldn't be read"

pub fn stored_text(tab: BrowserTab) -> Text? { tab.stored(:local, progress_key) }

// The same, where something has to have been saved.
pub fn saved_text(tab: BrowserTab) -> Text { stored_text(tab) else panic("nothing is saved") }

pub fn stored_progress(tab: BrowserTab) -> Progress {
  json.decode<Progress>(stored_text(tab) else return Progress {})
}

// A damaged text that the page kept aside. All but the first have a number.
pub fn kept_aside(tab: BrowserTab, number: Int = 1) -> Text? {
  tab.stored(:local, "{progress_key}.unread{if number == 1 { "" } else { ".{number}" }}")
}

// Writes as another tab would. A tab that's frozen doesn't hear of it.
pub fn store_text(tab: BrowserTab, text: Str?, is_heard: Bool = true) {
  tab.store(:local, progress_key, text, is_heard: is_heard)
}

// Erases the progress, and whatever was kept aside.
pub fn erase_progress(tab: BrowserTab) {
  for key in tab.stored_keys(:local) {
    if key.starts_with(progress_key) { tab.store(:local, key, none) }
  }
}

// Where lesson 1's answer has Amber, as it's saved.
pub const amber_in_place = `{"pin":{"x":0,"y":0},"turn":1}`

pub const far_off_the_grid = `{"pin":{"x":-9223372036854775808,"y":0},"turn":0}`

// Text that isn't damaged, in which lesson 1's pairs have these places.
pub fn first_lesson_with(places: Str) -> Text {
  rest = `"tried":[],"hints_taken":0,"medal":"unsolved","is_own":false,"title_code":""`
  `{"records":{"1":{"placement":[` + places + "]," + rest + `}}}`
}

// Each of these has trays and notes, and the first two have a star.
pub fn played_records() -> List<(Text, Record)> {
  var records = List<(Text, Record)>()
  for index, key in ["2", "gentle-7", "2027-02-28", "3"] {
    var played = Game((Name.parse(key) else panic("it should be a name")).puzzle())
    played.pick_up(0, :left)
    played.turn(1)
    played.shelve()
    for _ in 0..=index { _ = played.take_hint() }
    medal: progress.Medal = if index < 2 { :solved_unaided } else { :solved }
    records.push((key, Record { ..Record.of(played), medal }))
  }

  records
}

pub const fields: List<Text> = [
  "records", "placement", "pin", "x", "y", "turn", "tried", "pair", "motion", "hints_taken",
  "medal", "is_own", "title_code",
]

// No change to just a value or a puzzle's name can do this.
pub fn has_lost_field(text: Str, damaged: Str) -> Bool {
  fields.any(field => uses_of(field, damaged) < uses_of(field, text))
}

fn uses_of(field: Str, text: Str) -> Int { text.split_text("\"{field}\":").list().size - 1 }
