// Picks the records that can still be read out of saved text that has been damaged.
import json
import ./catalog { Name }
import ./game { Game }
import ./progress { Progress, Record }

// One stray character can stop the whole text being JSON, so this doesn't parse it. It tries each
// pair of braces that follows a puzzle's name. No record that the page writes has a brace in a
// string, so a sound record's braces match each other, whatever is round them.
pub fn readable_records(text: Str) -> Progress {
  var found = Progress {}, opened = List<Int>()
  for at, byte in text.bytes {
    if byte == '{' { opened.push(at) }
    if byte != '}' { continue }
    start = opened.pop() else continue
    code = last_label(text[..start]) else continue
    name = Name.parse(code) else continue
    record = json.try_decode<Record>(text[start..at + 1]) else continue
    if found.records.get(code) is some(rival) and not is_likelier(record, rival, name) { continue }
    found.records[code] = record
  }

  found
}

// The word in quotes, if the text ends with one and a colon.
fn last_label(text: Str) -> Str? {
  quoted = try text.trim().strip_suffix(":")
  (try quoted.trim().strip_suffix(`"`)).cut_last('"').1
}

// Damage to a name can give a puzzle two records, as when "12" becomes "1". Its own has trays that
// fit it. If both do, the better medal is kept.
fn is_likelier(record: Record, rival: Record, name: Name) -> Bool {
  (fits(record, name), Int(record.medal)) > (fits(rival, name), Int(rival.medal))
}

fn fits(record: Record, name: Name) -> Bool {
  Game.resume(name.puzzle(), record.placement, [], 0).board.placement == record.placement
}
