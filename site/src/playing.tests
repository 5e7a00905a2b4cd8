// Steps and questions that the page tests share. Most of them play lesson 1, where both partners
// mirror their piece and turn against it. This is its answer, with capitals for the pins.
//
//     A a a     . a A
//     b b a     b a b
//     B . .     b b B
import test_tabs { BrowserTab, css, open_blank_tab, open_tab, wait }

// Without sound, a tab doesn't need Chromium.
pub fn open_muted(address: Str = "/?puzzle=1", browser: Str = "tab") -> BrowserTab {
  tab = open_blank_tab(browser: browser)
  tab.store(:local, "two-trays-sound", "false")
  tab.visit(address)
  tab
}

// Nothing is animated, so it can be measured at once.
pub fn open_by_touch(window: (Int, Int), address: Str) -> BrowserTab {
  tab = open_blank_tab()
  tab.add_touch_screen()
  tab.resize(window.0, window.1)
  tab.set_reduced_motion(true)
  tab.visit(address)
  tab
}

// Opens a whole link in a friend's browser.
pub fn open_elsewhere(whole_link: Str) -> BrowserTab {
  open_tab(address_in(whole_link), browser: "friend")
}

// A whole link without its host.
pub fn address_in(whole_link: Str) -> Text {
  "/?{whole_link.cut_text("/?").1 else panic("the link should have a query")}"
}

pub fn press_keys(tab: BrowserTab, keys: Str) {
  for key in keys.words() { tab.press(key) }
}

pub fn solve_first_lesson(tab: BrowserTab) {
  press_keys(tab, "a left up r enter b left down r enter")
}

pub fn heading(tab: BrowserTab) -> Text { tab.texts(css(".masthead h2")).join("") }

pub fn advice(tab: BrowserTab) -> Text { tab.texts(css(".advice")).join("") }

// The two gauges, as in "4 of 7, 3 of 8".
pub fn gauges(tab: BrowserTab) -> Text {
  tab.texts(css(".gauge")).map(text => text.cut_text(" squares").0).join(", ")
}

// The gauges and then the cards' answers, as in "4 of 7, 3 of 8 ←↓↺???".
pub fn trays_and_notes(tab: BrowserTab) -> Text {
  "{gauges(tab)} {tab.texts(css(".answer")).join("")}"
}

// What one tray looks like on the screen, with a word for each row. A square has the initial of the
// piece that's drawn over it, or `-` if there's none, and `.` isn't part of the tray.
pub fn picture(tab: BrowserTab, side: Str, size: Int = 3) -> Text {
  wait(1s)
  sockets = tab.bounding_boxes(css(".tray-{side} .socket"))
  left = sockets.map(box => box.x).min() else 0.0
  pitch = sockets[0].width / 0.9
  var rows = List.filled(size, List.filled(size, "."))
  for socket in sockets {
    x = ((socket.x - left) / pitch).round().to_int_clamped(0, 99)
    y = ((socket.y - sockets[0].y) / pitch).round().to_int_clamped(0, 99)
    rows[y][x] = "-"
    for paint in ["amber", "blue", "coral", "dusk", "emerald", "flamingo"] {
      squares = css(".pair-{paint} .half-{side} .square")
      if tab.count(squares) > 0 and tab.bounding_boxes(squares).any(box => box.overlaps(socket)) {
        rows[y][x] = paint.first_bytes(1)
      }
    }
  }

  rows.map(row => row.join("")).join(" ")
}

pub fn listed_titles(tab: BrowserTab) -> List<Text> {
  tab.click("Puzzles")
  listed = tab.texts(css(".homemade > span:not(.medal)"))
  tab.click("Close")
  listed
}

pub fn tab_to(tab: BrowserTab, label: Str) {
  for _ in 0..40 {
    if tab.is_focused(label) { return }
    tab.press("tab")
  }

  panic("Tab doesn't reach {label}")
}

pub fn press_button(tab: BrowserTab, label: Str) {
  tab_to(tab, label)
  tab.press("enter")
}

// Every medal that Puzzles shows, after its tile, as in "1: star, 2: tick, homemade: maker's tick".
pub fn medals(tab: BrowserTab) -> Text {
  tiles = List.filled_by(12, index => ("{index + 1}", ".lesson:nth-child({index + 1})"))
    + [("today", ".others"), ("homemade", ".homemade")]

  var shown = List<Text>()
  tab.click("Puzzles")
  for (puzzle, tile) in tiles {
    medal = css("{tile} .medal")
    for sign in tab.texts(medal) {
      shown.push("{puzzle}: {medal_word(sign, tab.name_of(medal))}")
    }
  }

  expect tab.count(css(".medal")) == shown.size
  tab.click("Close")
  shown.join(", ")
}

// A medal's sign has to agree with what a screen reader says.
table medal_word(sign: Str, label: Str) -> Str {
  "★" | "Solved without hints" => "star"
  "✓" | "Solved with hints"    => "tick"
  "✓" | "Solved by its maker"  => "maker's tick"
  _   | _                      => "unknown"
}
