import ./drafts { sample_code, typed }
import ./storing { has_lost_field, played_records }

fn played() -> Progress {
  Progress { records: Map.of(played_records(), entry => entry) }
}

test "text that isn't damaged gives all of its records, however it's spaced" {
  text = json.encode(played())
  spaced = each(text, json.pretty(text))
  expect undamaged(spaced) == played() and readable_records(spaced) == played()
}

test "each version's records are undamaged, but not one that lacks only an earlier field" {
  start = `{"placement":[null,null],"tried":[],"hints_taken":0,"medal":"solved"`
  (first, second) = (start + `}`, start + `,"is_own":true}`)
  expect undamaged(`{"records":{"1":` + first + `,"2":` + second + `}}`)?.records.size == 2
  expect undamaged(`{"records":{"1":` + start + `,"title_code":""}}}`) is none
  expect undamaged(`{"records":{}}`) == Progress {} and undamaged(`{}`) is none
}

test "text that's cut short gives just the records that are whole" {
  saved = played()
  text = json.encode(saved)
  for end in 0..text.size {
    found = readable_records(text[..end])
    for key, record in saved.records {
      is_whole = text[..end].contains("\"{key}\":{json.encode(record)}")
      expect found.records.get(key) == if is_whole { some(record) } else { none }
    }
  }
}

test "no change to one character costs more than one record" {
  saved = played()
  text = json.encode(saved)
  junk = each("", "7", "x", "é", ",", ":", `"`, `\`, "[", "]", `{`, `}`)
  for at in 0..text.size {
    found = readable_records("{text[..at]}{junk}{text[at + 1..]}")
    expect saved.records.count((key, record) => found.records.get(key) != record) <= 1
  }
}

test "a change to one character is noticed unless it leaves every field and record there" {
  saved = played()
  text = json.encode(saved)
  junk = each("", "7", "x", " ", ",", ":", `"`, `\`, "[", "]", `{`, `}`)
  for at in 0..text.size {
    changed = "{text[..at]}{junk}{text[at + 1..]}"
    found = undamaged(changed) else continue
    expect not has_lost_field(text, changed) and found.records.size == saved.records.size
  }
}

test "a record that's given another's name doesn't take its place" {
  saved = played()
  (own, other) = each(("2", "3"), ("3", "2"), ("3", "gentle-7"))
  text = json.encode(saved).replace("\"{other}\":", "\"{own}\":")
  expect readable_records(text).records.get(own) == saved.records.get(own)
}

test "of two records that both fit a puzzle, the one with the better medal is kept" {
  (star, blank) = (`"1":{"medal":"solved_unaided"}`, `"1":{}`)
  found = readable_records(each("{star},{blank}", "{blank},{star}"))
  expect found.medal(:lesson(1)) == :solved_unaided
}

test "a record is rescued with its title, whatever that has in it" {
  title = typed(each(`{`, `}`, `"`, `\`, `"2":{}`, "🍵"))
  var saved = played()
  saved.keep(sample_code, Record { medal: :solved_unaided })
  saved.set_title(sample_code, title)
  found = readable_records("{json.encode(saved)},")
  expect found == saved and found.title(sample_code) == title
}

test "any text at all can be searched" (text: Text) {
  _ = undamaged(text)
  _ = readable_records(text)
}
