// A homemade puzzle's title, and what the box for it takes.
import unicode

pub const most_chars = 24

pub type Title { pub readonly chars: List<Char> }
  claim is_title(@chars)
  // Whatever link it came from, it's short, and can't break its line or reverse what's round it.
  claim 1 <= @chars.size <= 24
  claim every c in @chars {
    u32(c) is not 0..=0x1f | 0x7f..=0x9f | 0x2028..=0x202e | 0x2066..=0x2069
  }

fn is_title(chars: [Char]) -> Bool {
  fits_box(chars)
    and chars.any(is_seen)
    and not chars[0].is_space()
    and not chars[chars.size - 1].is_space()
}

fn fits_box(chars: [Char]) -> Bool { chars.size <= most_chars and chars.all(is_allowed) }

// Emoji and some scripts need invisible characters, such as the joiner, so those are allowed.
fn is_allowed(c: Char) -> Bool { not c.is_unsafe_to_print() }

fn is_seen(c: Char) -> Bool { not c.is_space() and not unicode.is_default_ignorable(c) }

pub fn Title.checked(chars: [Char]) -> Title? {
  if is_title(chars) { Title { chars } } else { none }
}

pub fn Title.text(self) -> Text { Text.from_chars(@chars) }

// What's in the box, and how much of it comes before the caret.
pub type Entry { pub readonly chars: List<Char>, pub readonly caret: Int }
  claim fits_box(@chars) and 0 <= @caret <= @chars.size

// Takes what's on each side of the caret after an edit. What was just typed or pasted ends at the
// caret, so that's where any excess is cut.
pub fn Entry.new(before: [Char], after: [Char]) -> Entry {
  claim if before.all(is_allowed) and fits_box(after) {
    result.caret == min(before.size, 24 - after.size)
      and result.chars == before[..result.caret] + after
  }

  tail = allowed_start(after, most_chars)
  head = allowed_start(before, most_chars - tail.size)
  Entry { chars: head + tail, caret: head.size }
}

fn allowed_start(chars: [Char], room: Size) -> List<Char> {
  claim result.size <= room and result.all(is_allowed)
  claim if chars.all(is_allowed) { result == chars[..min(chars.size, room)] }

  var kept = List<Char>()
  for c in chars {
    if kept.size == room { break }
    if is_allowed(c) { kept.push(c) } else if c.is_space() { kept.push(' ') }
  }

  kept
}

pub fn Entry.text(self) -> Text { Text.from_chars(@chars) }

pub fn Entry.title(self) -> Title? {
  claim (result is none) == not @chars.any(is_seen)
  claim if result is some(title) { is_trimmed_from(title.chars, @chars) }

  first = try @chars.find_where(c => not c.is_space())
  last = try @chars.find_last_where(c => not c.is_space())
  Title.checked(@chars[first..last + 1])
}

spec fn is_trimmed_from(part: [Char], whole: [Char]) -> Bool {
  any start in 0..=whole.size - part.size {
    part == whole[start..start + part.size]
      and every at, c in whole { start <= at < start + part.size or c.is_space() }
  }
}

// So no link has a title that the box wouldn't allow.
pub proof fn can_be_typed(title: Title) { claim Entry(title.chars, []).title() == title }
