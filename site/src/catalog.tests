import ./board { Board }

fn named(code: Str) -> Name { Name.parse(code) else panic("that isn't a name") }

fn can_be_solved(name: Name) -> Bool {
  dealt = name.puzzle()
  var played = Board(dealt)
  for pair, place in dealt.solution {
    if not (place is some(pose) and played.set_down(pair, pose)) { return false }
  }

  played.is_solved()
}

test "a name reads back from its code" {
  code = each("1", "12", "2027-03-01", "gentle-0", "fiendish-4294967295")
  expect named(code).code() == code
}

// So no two puzzles share an address, or each other's saved trays.
test "every name's code reads back as that name" (
  lesson: LessonNumber,
  days: u16,
  level: Level,
  seed: u32,
) {
  date = (time.Date.parse("2000-01-01") else panic("that isn't a date")).plus_days(days)
    else panic("that's too late")
  for name in [Name.lesson(lesson), :daily(date), :surprise(level, seed)] {
    expect Name.parse(name.code()) == name
  }
}

expect Name.parse(each("", "0", "13", "-1", "2027-02-30", "gentle", "gentle--1", "hard-1")) is none

test "every tray is drawn on a square" (tray: Tray) {
  expect tray.drawing.words().list().all(row => row.size == tray.size())
}

test "every lesson can be solved" { expect can_be_solved(:lesson(each(1..=12))) }

test "surprises can be solved" {
  set_time_limit(120s)
  expect can_be_solved(
    :surprise(each(Level.gentle, Level.tricky, Level.fiendish), u32(each(0..20)))
  )
}

test "a day has the same puzzle for everyone, and the next day has another" {
  expect named("2027-03-01").puzzle() == named("2027-03-01").puzzle()
  expect named("2027-03-01").puzzle() != named("2027-03-02").puzzle()
  expect can_be_solved(named(each("0001-01-01", "2027-03-01", "9999-12-31")))
}
