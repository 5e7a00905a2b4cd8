// Writes a whole draft in letters and digits, and reads it back. People keep these links, so the
// way that they're written mustn't change.
//
// After the prefix comes a digit for the size, one for each square of both grids at once, and three
// for each pair. The digits are in base 62. Each is shifted by an amount that goes by its place, so
// that a run of one color doesn't show.
//
// A title adds a hyphen, a digit for its length, and seven digits for each two code points. With
// four for each one, the longest title would take a code past 150 characters.
import ./draft { Color, Draft, GridSize, Plan, most_pairs, widest }
import ./grid { Cell, Pose }
import ./ties { Slide, Spin }
import ./titles { Title }

const prefix = "made-"
const base = 62
const area = widest * widest
const digit_count = 1 + area + 3 * most_pairs
const code_points = 0x110000
const place_values = [1, base, base.pow(2), base.pow(3), base.pow(4), base.pow(5), base.pow(6)]

// A title's part of a code starts here.
pub const draft_size = prefix.size + digit_count

type Digit = Int where 0 <= it < base

pub fn write(made: Draft) -> Text {
  claim result.size == prefix.size + digit_count
  claim every place in 0..digit_count { digit_in(result, place) == digit_at(made, place) }
  claim result.size <= 150
  claim every byte in result.bytes { byte is '0'..='9' | 'A'..='Z' | 'a'..='z' | '-' }

  var code = Text(prefix)
  for place in 0..digit_count {
    code.push(symbol((digit_at(made, place) + shift(place)) % base))
  }

  code
}

// It reads only what `write` writes, so a draft has just one code.
pub fn read(code: Str) -> Draft? {
  claim if result is some(made) { write(made) == code }

  if code.size != prefix.size + digit_count { return none }
  squares = List.filled_by(2 * area, index => square_in(code, index))
  plans = List.filled_by(most_pairs, pair => plan_in(code, pair))
  made = try Draft.checked(try GridSize.of(digit_in(code, 0)), squares, plans)
  if write(made) == code { made } else { none }
}

fn digit_in(code: Str, place: Int) -> Digit {
  (value_of(code[prefix.size + place]) - shift(place)).floor_mod(base)
}

// Wherever something may be missing, 0 stands for none, and the rest count from 1.
fn digit_at(made: Draft, place: Int) -> Digit {
  if place == 0 { return made.size }
  if place <= area {
    return number_of(made.squares[place - 1]) * 7 + number_of(made.squares[place - 1 + area])
  }

  plan = made.plans[(place - 1 - area) / 3]
  match (place - 1 - area) % 3 {
    0 => plan.pose.map(pose => 1 + pose.pin.y * widest + pose.pin.x) else 0
    1 => plan.slide.map(slide => 1 + Int(slide)) else 0
    else => (plan.spin.map(spin => 1 + Int(spin)) else 0) * 4 + (plan.pose?.turn else 0)
  }
}

fn number_of(color: Color?) -> Int { color.map(pair => pair + 1) else 0 }

fn square_in(code: Str, index: Int) -> Color? {
  both = digit_in(code, 1 + index % area)
  Color.of((if index < area { both / 7 } else { both % 7 }) - 1)
}

fn plan_in(code: Str, pair: Int) -> Plan {
  first = 1 + area + 3 * pair
  (square, steps, turns) =
    (digit_in(code, first), digit_in(code, first + 1), digit_in(code, first + 2))
  pin = Cell((square - 1) % widest, (square - 1) / widest)
  Plan {
    pose: if square == 0 { none } else { Pose { pin, turn: grid.to_turn(turns) } },
    slide: Slide.all.get(steps - 1),
    spin: Spin.all.get(turns / 4 - 1),
  }
}

fn shift(place: Int) -> Digit {
  ((place + 5) * (place + 11) * (place + 23)).floor_mod(101) % base
}

fn symbol(digit: Digit) -> u8 {
  u8(if digit < 10 { 48 + digit } else if digit < 36 { 55 + digit } else { 61 + digit })
}

// A byte that's no symbol gets some value too, but `read` then finds that it wasn't written so.
fn value_of(byte: u8) -> Int {
  Int(byte) - if byte < 'A' { 48 } else if byte < 'a' { 55 } else { 61 }
}

pub proof fn reads_back(made: Draft) {
  claim read(write(made)) == made

  spec code = write(made)
  prove every index in 0..2 * area { square_in(code, index) == made.squares[index] }
  prove every pair in 0..most_pairs { plan_in(code, pair) == made.plans[pair] }
}

// With no title there's nothing to add.
pub fn write_title(title: Title?) -> Text {
  claim never panics
  claim terminates
  claim if title is none { result.is_empty() }
  claim if title is some(given) {
    result.size == 2 + title_digit_count(given.chars.size)
      and value_of(result[1]) == given.chars.size
      and every place in 0..result.size - 2 {
        value_of(result[2 + place]) == title_digit_at(given, place)
      }
  }

  claim draft_size + result.size <= 150
  claim every byte in result.bytes { byte is '0'..='9' | 'A'..='Z' | 'a'..='z' | '-' }

  given = title else return ""
  var code = Text("-")
  code.push(symbol(given.chars.size))
  for place in 0..title_digit_count(given.chars.size) {
    invariant code.size == 2 + place

    code.push(symbol(title_digit_at(given, place)))
  }

  code
}

// It reads only what `write_title` writes, so a title has just one code.
pub fn read_title(code: Str) -> Title? {
  claim never panics
  claim terminates
  claim if result is not none { write_title(result) == code }

  length = value_of(try code.get(1))
  if length < 1 or code.size != 2 + title_digit_count(length) { return none }
  title = Title.checked(List.filled_by(length, index => char_in(code, index)))
  if write_title(title) == code { title } else { none }
}

fn title_digit_count(length: Int) -> Int { (length + 1) / 2 * 7 }

fn title_digit_at(title: Title, place: Int) -> Digit {
  couple_at(title, place / 7) / place_values[place % 7] % base
}

// Two code points as one number. A title of odd length is padded with 0.
fn couple_at(title: Title, couple: Int) -> Int {
  second = title.chars.get(2 * couple + 1).map(c => Int(u32(c))) else 0
  Int(u32(title.chars[2 * couple])) + second * code_points
}

fn couple_in(code: Str, couple: Int) -> Int {
  first = 2 + 7 * couple
  three_digits_in(code, first)
    + three_digits_in(code, first + 3) * place_values[3]
    + value_of(code[first + 6]) * place_values[6]
}

fn three_digits_in(code: Str, at: Int) -> Int {
  value_of(code[at]) + base * (value_of(code[at + 1]) + base * value_of(code[at + 2]))
}

// A number that's no code point gives a control character, which no title has.
fn char_in(code: Str, index: Int) -> Char {
  both = couple_in(code, index / 2)
  point = u32.of(if index % 2 == 0 { both % code_points } else { both / code_points })
  Char.of(point else 0) else '\u{0}'
}

pub proof fn title_reads_back(title: Title?) {
  claim read_title(write_title(title)) == title

  if title is some(given) {
    spec code = write_title(title)
    prove every couple in 0..(given.chars.size + 1) / 2 {
      couple_in(code, couple) == couple_at(given, couple)
    } by {
      couple_reads_back(given, couple)
    }

    prove every index, c in given.chars { char_in(code, index) == c }
  }
}

proof fn couple_reads_back(title: Title, couple: Int) {
  require 0 <= couple < (title.chars.size + 1) / 2
  claim couple_in(write_title(title), couple) == couple_at(title, couple)

  spec code = write_title(title)
  spec both = couple_at(title, couple)
  prove every place in 0..7 {
    value_of(code[2 + 7 * couple + place]) == both / place_values[place] % base
  }
}
