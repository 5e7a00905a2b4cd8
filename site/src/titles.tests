import ./drafts { odd_titles, typed }

test "a title is just what was typed, in any script" {
  for text in odd_titles { expect typed(text)?.text() == text }
}

expect typed(each("  Two for tea  ", "\u{3000}Two for tea\u{a0}"))?.text() == "Two for tea"
expect typed(each("", "   ", "\t\n", "\u{3000}", " \u{200b} \u{200d}", "\u{3164}")) is none

test "a paste is cut to 24 code points" {
  expect typed("abcdefghijklmnopqrstuvwxyz")?.text() == "abcdefghijklmnopqrstuvwx"
  expect typed("🍵".repeat(25))?.text() == "🍵".repeat(24)
  expect typed("e\u{308}".repeat(13))?.text() == "e\u{308}".repeat(12)
}

test "what's put in the middle is cut, and not what was there" {
  entry = Entry("abc12345".char_list(), "defghijklmnopqrstuv".char_list())
  expect entry.text() == "abc12defghijklmnopqrstuv" and entry.caret == 5
}

test "breaks become spaces, and other controls take up no room" {
  expect typed("a\tb\nc\u{2028}d\u{85}e")?.text() == "a b c d e"
  expect typed("\u{0}\u{7f}\u{202e}\u{2067}".repeat(9) + "tea")?.text() == "tea"
}

test "only what the box could give is a title" {
  for text in ["", " a", "a ", "a\nb", "a\u{202e}b", "\u{200b}", "a".repeat(25)] {
    expect Title.checked(text.char_list()) is none
  }
}

test "a title can be typed again" (text: Text) {
  if typed(text) is some(title) { expect typed(title.text()) == title }
}
