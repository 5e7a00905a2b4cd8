// Holds the puzzles that people play to what the help promises, without the solver's help.
import time
import ./board { Board }
import ./brute_force { count_answers, every_pose }
import ./catalog { Level, Name }
import ./course { lessons }
import ./kit { Kit, Side }

// The squares that each pair has in one tray, as a bit for each square of the tray.
type Packing = List<Int>

// Every way to pack one tray, if the other didn't matter.
fn packings(parts: Kit, side: Side) -> List<Packing> {
  tray = parts.tray(side)
  var found: List<Packing> = [[]]
  for pair in parts.pairs {
    var patches = Set<Int>()
    for pose in every_pose(parts.size) {
      squares = pose.footprint(pair.shape(side)).filter_map(cell => tray.find(cell))
      if squares.size == pair.shape(side).size { patches.add(squares.sum(square => 1 << square)) }
    }

    var longer = List<Packing>()
    for packing in found {
      taken = packing.sum()
      for patch in patches {
        if (patch & taken) == 0 { longer.push(packing + [patch]) }
      }
    }

    found = longer
  }

  found.filter(packing => packing.sum() == (1 << tray.size) - 1)
}

fn expect_fair(name: Name) {
  dealt = name.puzzle()
  expect count_answers(Board(dealt)) == 1
  expect packings(dealt.kit, :left).size > 1 and packings(dealt.kit, :right).size > 1
}

test "every lesson has one answer, though each tray has more than one packing" {
  set_time_limit(120s)
  expect_fair(:lesson(each(1..=lessons.size)))
}

test "so does any surprise" (level: Level, seed: u32) {
  set_time_limit(120s)
  expect_fair(:surprise(level, seed))
}

test "so does any day's puzzle" (days: u16) {
  set_time_limit(120s)
  first = time.Date.parse("2027-01-01") else panic("that isn't a date")
  expect_fair(:daily(first.plus_days(days) else panic("that's too late")))
}

// Whether every packing cuts the tray along the same lines, so that they differ only by an exchange
// of pieces that have the same shape.
fn has_one_pattern(parts: Kit, side: Side) -> Bool {
  Set.of(packings(parts, side).map(packing => packing.sorted())).size == 1
}

test "in two of the course's trays, the only other packing exchanges two pieces of one shape" {
  set_time_limit(120s)
  var found = List<(Int, Side)>()
  for number in 1..=lessons.size {
    parts = Name.lesson(number).puzzle().kit
    for side in Side.all {
      if has_one_pattern(parts, side) { found.push((number, side)) }
    }
  }

  expect found == [(4, :left), (5, :right)]
}
