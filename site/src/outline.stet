// Draws round a set of squares. Each square is one unit wide, and centered on its coordinates.
import ./grid { Cell }
import ./layout { Point }

// One side of a square, which is walked with the square on the right hand.
data Edge { cell: Cell, heading: Cell }

// An SVG path with rounded corners, `inset` inside the squares' edge. It goes round holes too.
pub fn path(cells: [Cell], inset: F64, radius: F64) -> Text {
  var walked = Set<Edge>(), loops = List<Text>()
  for cell in cells {
    // Every loop has a top edge somewhere, so those are the only ones to start from.
    var edge = Edge { cell, heading: grid.east }
    if cells.has(cell.plus(grid.north)) or walked.has(edge) { continue }

    var corners = List<Text>()
    while not walked.has(edge) {
      walked.add(edge)
      next = edge.next(cells)
      if next.heading != edge.heading { corners.push(corner(edge, next, inset, radius)) }
      edge = next
    }

    loops.push("M{corners.join("L")}Z")
  }

  loops.join("")
}

fn Edge.outward(self) -> Cell { @heading.turned(3) }

fn Edge.next(self, cells: [Cell]) -> Edge {
  ahead = @cell.plus(@heading)
  beyond = ahead.plus(@outward())
  if not cells.has(ahead) { return Edge { cell: @cell, heading: @heading.turned(1) } }
  if cells.has(beyond) { return Edge { cell: beyond, heading: @outward() } }
  Edge { cell: ahead, heading: @heading }
}

fn corner(from: Edge, to: Edge, inset: F64, radius: F64) -> Text {
  tip = Point.of(from.cell)
    .along(from.heading, 0.5)
    .along(from.outward(), 0.5 - inset)
    .along(to.outward(), -inset)

  "{tip.along(from.heading, -radius).svg()}Q{tip.svg()} {tip.along(to.heading, radius).svg()}"
}
