// Steps and questions that the maker's page tests share. Rows and columns count from 1.
import test_tabs { BrowserTab, css, open_blank_tab }
import ./grid
import ./kit { Side }
import ./paints { Paint }

pub const draft_key = "two-trays-draft"

pub fn open_maker(browser: Str = "tab") -> BrowserTab {
  tab = open_blank_tab(browser: browser)
  tab.store(:local, "two-trays-sound", "false")
  tab.visit("/?make")
  tab
}

fn grid_size(tab: BrowserTab) -> Int {
  squares = tab.count(css(".sheet-left .blank"))
  [3, 4, 5, 6].first_where(size => size * size == squares) else panic("the grid isn't square")
}

// The middle of a square, in the units of the drawing.
pub fn middle_of(tab: BrowserTab, side: Side, row: Int, column: Int) -> (F64, F64) {
  (F64(column - 1 + if side == :left { 0 } else { grid_size(tab) + 2 }), F64(row - 1))
}

pub fn point_at_square(tab: BrowserTab, side: Side, row: Int, column: Int) {
  (x, y) = middle_of(tab, side, row, column)
  tab.point_at(css("#stage"), x, y)
}

pub fn click_square(tab: BrowserTab, side: Side, row: Int, column: Int) {
  point_at_square(tab, side, row, column)
  tab.pointer_down()
  tab.pointer_up()
}

// Clicks each square of one color.
pub fn paint_pair(tab: BrowserTab, pair: Int, painting: (Str, Str)) {
  tab.click(Paint.all[pair].title)
  for (side, drawing) in [(Side.left, painting.0), (Side.right, painting.1)] {
    for cell in grid.drawn(drawing, mark: "ABCDEF"[pair]) {
      click_square(tab, side, cell.y + 1, cell.x + 1)
    }
  }
}

pub fn paint(tab: BrowserTab, painting: (Str, Str)) {
  for pair in 0..6 {
    if painting.0.has("ABCDEF"[pair]) { paint_pair(tab, pair, painting) }
  }
}

// The row and the column of the square that's under the middle of something.
pub fn square_under(tab: BrowserTab, side: Side, box: test_tabs.BoundingBox) -> (Int, Int) {
  first = tab.bounding_box(css(".sheet-{side.name} .blank:first-of-type"))
  pitch = first.width / 0.9
  (
    ((box.y + box.height / 2.0 - first.y) / pitch).floor().to_int_clamped(-9, 99) + 1,
    ((box.x + box.width / 2.0 - first.x) / pitch).floor().to_int_clamped(-9, 99) + 1,
  )
}

// Both grids as they're drawn on the screen.
pub fn grids(tab: BrowserTab) -> (Text, Text) { (drawn_grid(tab, :left), drawn_grid(tab, :right)) }

fn drawn_grid(tab: BrowserTab, side: Side) -> Text {
  size = grid_size(tab)
  var rows: List<List<Text>> = List.filled(size, List.filled(size, "."))
  letters = tab.texts(css(".painting-{side.name} .letter"))
  if not letters.is_empty() {
    for index, box in tab.bounding_boxes(css(".painting-{side.name} .square")) {
      (row, column) = square_under(tab, side, box)
      rows[row - 1][column - 1] = letters[index]
    }
  }

  rows.map(row => row.join("")).join(" ")
}
