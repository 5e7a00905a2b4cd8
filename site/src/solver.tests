import ./samples { sample_kit }

expect count_answers(sample_kit()) == 1

test "a kit whose tie has been changed has no answer" {
  var parts = sample_kit()
  parts.pairs[0].tie = parts.pairs[1].tie
  expect count_answers(parts) == 0
}

test "a tray has a false trail only if its pieces can cover it in another way" {
  var parts = sample_kit()
  parts.left = grid.drawn("### ##. ##.")
  parts.pairs[0].piece = grid.drawn("###")
  parts.pairs[1].piece = grid.drawn("## ##")
  expect not has_false_trail(parts, :left)

  parts.left = grid.drawn("### ### ###")
  parts.pairs[1].piece = grid.drawn("### ###")
  expect has_false_trail(parts, :left)
}
