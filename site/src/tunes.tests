import ./grid
import ./samples { sample }

expect Note { side: :left, degree: 4, length: 1.0 }.hertz().round() == 440.0
expect Note { side: :left, degree: -1, length: 1.0 }.hertz().round() == 220.0

test "a mirrored partner sings lower as its piece sings higher, and a blocked step is silent" {
  var current = Game(sample())
  current.pick_up(0, :left)
  in_middle = current.hand
  current.step(grid.east)
  expect for_move(in_middle, 0, current).map(note => note.degree) == [5, 3]
  at_edge = current.hand
  current.step(grid.east)
  expect for_move(at_edge, 0, current).is_empty()
}
