expect drawn(".# ##") == [Cell(1, 0), Cell(0, 1), Cell(1, 1)]
expect bounds(drawn("... .## ..#")) == (Cell(1, 1), Cell(2, 2))

test "a piece turns clockwise round its pin" {
  pose = Pose { pin: Cell(2, 3) }
  expect pose.footprint([origin, east]) == [Cell(2, 3), Cell(3, 3)]
  expect pose.turned(1).footprint([origin, east]) == [Cell(2, 3), Cell(2, 4)]
  expect pose.turned(2).footprint([origin, east]) == [Cell(2, 3), Cell(1, 3)]
  expect pose.turned(-1).footprint([origin, east]) == [Cell(2, 3), Cell(2, 2)]
}

test "the shape that's cut from some squares covers them again" (x: i8, y: i8, turn: Turn) {
  pose = Pose { pin: Cell(x, y), turn }
  cells = drawn("##. .## .#.")
  expect pose.footprint(pose.shape_covering(cells)) == cells
}

test "shapes are alike if they're slid, turned or flipped, and not otherwise" {
  hook = drawn("### #..")
  expect are_alike(
    hook,
    drawn(each(".... .### .#..", "## .# .#", "..# ###", "### ..#", ".# .# ##")),
  )
  expect not are_alike(hook, drawn(each("### .#.", "###", "### ##.", "##. .##")))
}

expect is_connected(drawn(each("#", "### #.# ###", "#.# #.# ###", "..# ###")))
expect not is_connected(drawn(each("#.#", "#. .#", "##.. ..##", "### ... ###")))

// Every way to choose `count` squares of a 5 by 5 grid that uses its top row and its left column.
fn arrangements(count: Int) -> List<Shape> {
  var chosen: List<Shape> = [[]]
  for cell in drawn("##### ##### ##### ##### #####") {
    chosen.append(chosen.filter(cells => cells.size < count).map(cells => cells + [cell]))
  }

  chosen.filter(cells => cells.size == count and bounds(cells).0 == origin)
}

// The numbers of fixed and of free polyominoes are well known, as A001168 and A000105 in the OEIS.
test "there are as many whole shapes, and as many different ones, as there should be" {
  set_time_limit(120s)
  (count, fixed, free) = each((1, 1, 1), (2, 2, 1), (3, 6, 2), (4, 19, 5), (5, 63, 12))
  whole = arrangements(count).filter(cells => is_connected(cells))
  var different = List<Shape>()
  for shape in whole {
    if not different.any(other => are_alike(shape, other)) { different.push(shape) }
  }

  expect whole.size == fixed and different.size == free
}
