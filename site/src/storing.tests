// The saved progress that several tests use.
import ./catalog { Name }
import ./game { Game }
import ./progress { Record }

// Each of these has trays and notes, and the first two have a star.
pub fn played_records() -> List<(Text, Record)> {
  var records = List<(Text, Record)>()
  for index, code in ["2", "gentle-7", "2027-02-28", "3"] {
    var played = Game((Name.parse(code) else panic("it should be a name")).puzzle())
    played.pick_up(0, :left)
    played.turn(1)
    played.shelve()
    for _ in 0..=index { _ = played.take_hint() }
    medal: progress.Medal = if index < 2 { :solved_unaided } else { :solved }
    records.push((code, Record { ..Record.of(played), medal }))
  }

  records
}

pub const fields: List<Text> = [
  "records", "placement", "pin", "x", "y", "turn", "tried", "pair", "motion", "hints_taken",
  "medal", "is_own", "title_code",
]

// No change to just a value or a puzzle's name can do this.
pub fn has_lost_field(text: Str, damaged: Str) -> Bool {
  fields.any(field => uses_of(field, damaged) < uses_of(field, text))
}

fn uses_of(field: Str, text: Str) -> Int { text.split_text("\"{field}\":").list().size - 1 }
