import ./samples { sample_kit }

expect survey(sample_kit()).solutions == 1

test "a kit whose tie has been changed has no answer" {
  var parts = sample_kit()
  parts.pairs[0].tie = parts.pairs[1].tie
  expect survey(parts).solutions == 0
}
