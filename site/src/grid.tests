expect drawn(".# ##") == [Cell(1, 0), Cell(0, 1), Cell(1, 1)]
expect bounds(drawn("... .## ..#")) == (Cell(1, 1), Cell(2, 2))

test "a piece turns clockwise round its pin" {
  pose = Pose { pin: Cell(2, 3) }
  expect pose.footprint([origin, east]) == [Cell(2, 3), Cell(3, 3)]
  expect pose.turned(1).footprint([origin, east]) == [Cell(2, 3), Cell(2, 4)]
  expect pose.turned(2).footprint([origin, east]) == [Cell(2, 3), Cell(1, 3)]
  expect pose.turned(-1).footprint([origin, east]) == [Cell(2, 3), Cell(2, 2)]
}

test "the shape that's cut from some squares covers them again" (x: i8, y: i8, turn: Turn) {
  pose = Pose { pin: Cell(x, y), turn }
  cells = drawn("##. .## .#.")
  expect pose.footprint(pose.shape_covering(cells)) == cells
}

test "shapes are alike if they're slid, turned or flipped, and not otherwise" {
  hook = drawn("### #..")
  expect are_alike(
    hook,
    drawn(each(".... .### .#..", "## .# .#", "..# ###", "### ..#", ".# .# ##")),
  )
  expect not are_alike(hook, drawn(each("### .#.", "###", "### ##.", "##. .##")))
}
