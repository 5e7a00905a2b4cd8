// Steps and questions that the maker's page tests share. Rows and columns count from 1.
import json
import test_tabs { BrowserTab, css, wait }
import ./draft { Draft }
import ./drafts { sample_painting }
import ./grid
import ./kit { Side }
import ./measuring { center_of, way }
import ./paints { Paint }
import ./playing { address_in, advice, open_elsewhere, open_muted, picture }

pub const draft_key = "two-trays-draft"

pub fn open_maker(browser: Str = "tab") -> BrowserTab {
  open_muted(address: "/?make", browser: browser)
}

fn grid_size(tab: BrowserTab) -> Int {
  squares = tab.count(css(".sheet-left .blank"))
  [3, 4, 5, 6].first_where(size => size * size == squares) else panic("the grid isn't square")
}

// The middle of a square, in the units of the drawing.
pub fn middle_of(tab: BrowserTab, side: Side, row: Int, column: Int) -> (F64, F64) {
  (F64(column - 1 + if side == :left { 0 } else { grid_size(tab) + 2 }), F64(row - 1))
}

pub fn point_at_square(tab: BrowserTab, side: Side, row: Int, column: Int) {
  (x, y) = middle_of(tab, side, row, column)
  tab.point_at(css("#stage"), x, y)
}

pub fn click_square(tab: BrowserTab, side: Side, row: Int, column: Int) {
  point_at_square(tab, side, row, column)
  tab.pointer_down()
  tab.pointer_up()
}

// Clicks each square of one color.
pub fn paint_pair(tab: BrowserTab, pair: Int, painting: (Str, Str)) {
  tab.click(Paint.all[pair].title)
  for (side, drawing) in [(Side.left, painting.0), (Side.right, painting.1)] {
    for cell in grid.drawn(drawing, mark: "ABCDEF"[pair]) {
      click_square(tab, side, cell.y + 1, cell.x + 1)
    }
  }
}

pub fn paint(tab: BrowserTab, painting: (Str, Str)) {
  for pair in 0..6 {
    if painting.0.has("ABCDEF"[pair]) { paint_pair(tab, pair, painting) }
  }
}

// Puts a pair's pin on a square, turns its pointer clockwise from up, and chooses its tie.
pub fn tie_pair(tab: BrowserTab, row: Int, column: Int, quarters: Int, steps: Str, turns: Str) {
  tab.click("Pin")
  click_square(tab, :left, row, column)
  for _ in 0..quarters { tab.click("Turn pointer") }
  tab.type("Steps", steps)
  tab.type("Turns", turns)
}

pub fn make_sample(tab: BrowserTab, order: [Int] = [0, 1, 2]) {
  for pair in order {
    paint_pair(tab, pair, sample_painting)
    match pair {
      0 => tie_pair(tab, 2, 1, 0, "Trades up for down", "turns the same way")
      1 => tie_pair(tab, 2, 2, 3, "Swaps across for down", "swings round its tray")
      else => tie_pair(tab, 4, 2, 0, "Trades up for down", "turns the other way")
    }
  }
}

// Opens the maker on a draft that was saved earlier, which is quicker than making it.
pub fn open_draft(made: Draft) -> BrowserTab {
  tab = open_maker()
  store_draft(tab, made)
  tab
}

pub fn store_draft(tab: BrowserTab, made: Draft) { tab.store(:local, draft_key, json.encode(made)) }

// Where a pin is drawn and which way it points, as in "3,1 up".
pub fn pin_at(tab: BrowserTab, side: Side, paint: Paint) -> Text {
  wait(1s)
  drawn = ".pins-{side.name} .pin-{paint.name}"
  if tab.count(css(drawn)) == 0 { return "none" }
  (pin, tip) = (tab.bounding_box(css("{drawn} .pin")), tab.bounding_box(css("{drawn} .pointer")))
  (row, column) = square_under(tab, side, pin)
  "{row},{column} {way(pin, tip)}"
}

// The pairs that are marked as at fault, both on the grids and on their cards.
pub fn marked(tab: BrowserTab) -> List<Paint> {
  on_grids = Paint.all.filter(paint => tab.count(css(".fault-{paint.name}")) > 0)
  on_cards =
    Paint.all.filter(paint => tab.count(css("[aria-label={paint.title}] .warning-mark")) > 0)
  expect on_grids == on_cards
  on_grids
}

// The row and the column of the square that's under the middle of something.
pub fn square_under(tab: BrowserTab, side: Side, box: test_tabs.BoundingBox) -> (Int, Int) {
  first = tab.bounding_box(css(".sheet-{side.name} .blank:first-of-type"))
  pitch = first.width / 0.9
  (
    ((center_of(box).y - first.y) / pitch).floor().to_int_clamped(-9, 99) + 1,
    ((center_of(box).x - first.x) / pitch).floor().to_int_clamped(-9, 99) + 1,
  )
}

// Both grids as they're drawn on the screen.
pub fn grids(tab: BrowserTab) -> (Text, Text) { (drawn_grid(tab, :left), drawn_grid(tab, :right)) }

fn drawn_grid(tab: BrowserTab, side: Side) -> Text {
  size = grid_size(tab)
  var rows: List<List<Text>> = List.filled(size, List.filled(size, "."))
  letters = tab.texts(css(".painting-{side.name} .letter"))
  if not letters.is_empty() {
    for index, box in tab.bounding_boxes(css(".painting-{side.name} .square")) {
      (row, column) = square_under(tab, side, box)
      rows[row - 1][column - 1] = letters[index]
    }
  }

  rows.map(row => row.join("")).join(" ")
}

// Opens a whole link in another browser, and takes six hints.
pub fn expect_hints_paint(whole_link: Str, painting: (Str, Str)) {
  friend = open_elsewhere(whole_link)
  for _ in 0..6 { friend.click("Hint") }
  expect advice(friend) == "Both trays are full, with 6 hints."
  expect picture(friend, "left", size: 6).upper_ascii() == painting.0
  expect picture(friend, "right", size: 6).upper_ascii() == painting.1
}

// Finishes the draft, and gives its link without the host.
pub fn finish(tab: BrowserTab) -> Text {
  tab.click("Finish")
  whole = tab.value("Link")
  expect whole.starts_with("http") and whole.size <= 150
  address_in(whole)
}
