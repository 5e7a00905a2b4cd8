fn partner_of(slide: Slide, spin: Spin, turn: grid.Turn = 0) -> (Int, Int, Int) {
  pose = Tie { slide, spin }.follow(Pose { pin: Cell(1, 0), turn }, 5)
  (pose.pin.x, pose.pin.y, pose.turn)
}

test "each slide sends the partner to its own square" {
  expect partner_of(:shadow, :against) == (1, 0, 0)
  expect partner_of(:mirror, :along) == (3, 0, 0)
  expect partner_of(:seesaw, :along) == (1, 4, 0)
  expect partner_of(:rebel, :along) == (3, 4, 0)
  expect partner_of(:swap, :along) == (0, 1, 0)
  expect partner_of(:crab, :along) == (4, 1, 0)
}

test "each spin answers a quarter turn in its own way" {
  expect partner_of(:mirror, :along, turn: 1) == (3, 0, 1)
  expect partner_of(:mirror, :against, turn: 1) == (3, 0, 3)
  expect partner_of(:mirror, :rolling, turn: 1) == (3, 0, 2)
  expect partner_of(:mirror, :orbiting, turn: 1) == (0, 1, 3)
}
