fn tips(drawing: Str, inset: F64 = 0.0) -> Text {
  curves = path(grid.drawn(drawing), inset, 0.1).split('Q').list()
  curves[1..].map(curve => curve.cut(' ').0).join(" ")
}

expect tips("##", inset: 0.1) == "1.40,-0.40 1.40,0.40 -0.40,0.40 -0.40,-0.40"

expect tips("#. ##", inset: 0.1)
  == "0.40,-0.40 0.40,0.60 1.40,0.60 1.40,1.40 -0.40,1.40 -0.40,-0.40"

test "a ring has a second loop, round its hole" {
  expect path(grid.drawn("### #.# ###"), 0.0, 0.1).bytes.count(byte => byte == 'M') == 2
  expect tips("### #.# ###").ends_with("1.50,1.50 1.50,0.50 0.50,0.50 0.50,1.50")
}
