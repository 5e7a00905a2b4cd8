// Tells whether saved text has been damaged, and picks out the records that can still be read.
import json { Json }
import ./catalog { Name }
import ./game { Game }
import ./progress { Medal, Progress, Record }

// The progress, unless the text is one that no version of the page would have saved.
pub fn undamaged(text: Str) -> Progress? {
  saved = try json.try_decode<Progress>(text)
  if is_whole(saved, text) { saved } else { none }
}

// Reading skips a field that's misspelled, and makes up one that's missing. So this asks whether
// saving what was read would give the same text again.
fn is_whole<T: Json>(found: T, text: Str) -> Bool {
  again = json.encode(found)
  again == text or again == in_todays_form(text)
}

// A record ended at its medal before there was a maker, and at `is_own` before there were titles.
// Spaces don't matter, since no string that the page saves has one.
fn in_todays_form(text: Str) -> Text {
  var updated = text.words().list().join("")
  for medal in Medal.all {
    updated = updated.replace("\"{medal.name}\"}", "\"{medal.name}\",\"is_own\":false}")
  }

  for is_own in [false, true] {
    updated = updated.replace(":{is_own}}", ":{is_own},\"title_code\":\"\"}")
  }

  updated
}

// One stray character can stop the whole text being JSON, so this doesn't parse it. It tries each
// pair of braces that follows a puzzle's name. No record that the page writes has a brace in a
// string, so a sound record's braces match each other, whatever is round them.
//
// Of a record that isn't whole, it gives what's left, unless `known` has a copy from before.
pub fn readable_records(text: Str, known: Progress = Progress {}) -> Progress {
  var found = Progress {}, opened = List<Int>()
  for at, byte in text.bytes {
    if byte == '{' { opened.push(at) }
    if byte != '}' { continue }
    start = opened.pop() else continue
    key = last_label(text[..start]) else continue

    // A key is a code with no title, so it names its puzzle too.
    name = Name.parse(key) else continue
    braces = text[start..at + 1]
    record = json.try_decode<Record>(braces) else continue
    if known.records.has(key) and not is_whole(record, braces) { continue }
    if found.records.get(key) is some(rival) and not is_likelier(record, rival, name) { continue }
    found.records[key] = record
  }

  found
}

// The word in quotes, if the text ends with one and a colon.
fn last_label(text: Str) -> Str? {
  quoted = try text.trim().strip_suffix(":")
  (try quoted.trim().strip_suffix(`"`)).cut_last('"').1
}

// Damage to a name can give a puzzle two records, as when "12" becomes "1". Its own has trays that
// fit it. If both do, the better medal is kept.
fn is_likelier(record: Record, rival: Record, name: Name) -> Bool {
  (fits(record, name), Int(record.medal)) > (fits(rival, name), Int(rival.medal))
}

fn fits(record: Record, name: Name) -> Bool {
  Game.resume(name.puzzle(), record.placement, [], 0).board.placement == record.placement
}
