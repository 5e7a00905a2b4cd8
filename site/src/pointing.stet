// Where a mouse or a finger is, for both the game and the maker.
import page
import ./layout { Point }

// Where the pointer is, on a stage whose grids have `size` squares each way.
pub fn on_stage(event: PointerEvent, size: Int) -> Point? {
  box = try page.rect("#stage")
  scale = layout.width(size) / box.width
  Point {
    x: layout.corner + (event.client_x - box.x) * scale,
    y: layout.corner + (event.client_y - box.y) * scale,
  }
}
