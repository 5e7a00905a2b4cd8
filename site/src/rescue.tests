import ./damage { played_records }
import ./drafts { sample_code }
import ./titles { typed }

fn played() -> Progress {
  Progress { records: Map.of(played_records(), entry => entry) }
}

test "text that isn't damaged gives all of its records, however it's spaced" {
  text = json.encode(played())
  expect readable_records(each(text, json.pretty(text))) == played()
}

test "text that's cut short gives just the records that are whole" {
  saved = played()
  text = json.encode(saved)
  for end in 0..text.size {
    found = readable_records(text[..end])
    for code, record in saved.records {
      is_whole = text[..end].contains("\"{code}\":{json.encode(record)}")
      expect found.records.get(code) == if is_whole { some(record) } else { none }
    }
  }
}

test "no change to one character costs more than one record" {
  saved = played()
  text = json.encode(saved)
  junk = each("", "7", "x", "é", ",", ":", `"`, `\`, "[", "]", `{`, `}`)
  for at in 0..text.size {
    found = readable_records("{text[..at]}{junk}{text[at + 1..]}")
    expect saved.records.count((code, record) => found.records.get(code) != record) <= 1
  }
}

test "a record that's given another's name doesn't take its place" {
  saved = played()
  (own, other) = each(("2", "3"), ("3", "2"), ("3", "gentle-7"))
  text = json.encode(saved).replace("\"{other}\":", "\"{own}\":")
  expect readable_records(text).records.get(own) == saved.records.get(own)
}

test "of two records that both fit a puzzle, the one with the better medal is kept" {
  (star, blank) = (`"1":{"medal":"solved_unaided"}`, `"1":{}`)
  found = readable_records(each("{star},{blank}", "{blank},{star}"))
  expect found.medal(:lesson(1)) == :solved_unaided
}

test "a record is rescued with its title, whatever that has in it" {
  title = typed(each(`{`, `}`, `"`, `\`, `"2":{}`, "🍵"))
  var saved = played()
  saved.keep(sample_code, Record { medal: :solved_unaided })
  saved.set_title(sample_code, title)
  found = readable_records("{json.encode(saved)},")
  expect found == saved and found.title(sample_code) == title
}

test "any text at all can be searched" (text: Text) { _ = readable_records(text) }
