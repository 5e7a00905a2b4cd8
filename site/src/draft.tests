import ./drafts { painting_of, sample_draft, sample_painting }
import ./samples { at }

test "the sample's partners have their pins where the ties put them" {
  made = sample_draft()
  expect painting_of(made) == sample_painting and made.pair_count() == 3
  expect made.pose_of(0, :right) == at(0, 2)
  expect made.pose_of(1, :right) == at(2, 1, turn: 1)
  expect made.pose_of(2, :right) == at(1, 0)
}

test "a pin goes when its square changes color, and not otherwise" {
  var made = sample_draft()
  made.paint(:left, Cell(0, 1), 0)
  made.paint(:right, Cell(0, 1), none)
  made.paint(:left, Cell(0, 0), 1)
  expect made.plans == sample_draft().plans
  made.paint(:left, Cell(0, 1), each(some(1), none))
  expect made.plans[0] == Plan { slide: :seesaw, spin: :along } and made.pose_of(0, :right) is none
}

test "a pin goes only on a piece, and keeps its pointer as it moves" {
  var made = sample_draft()
  made.put_pin(Cell(3, 0))
  made.set_plan(0, Plan { pose: at(2, 2) })
  expect made == sample_draft()
  made.put_pin(Cell(2, 2))
  expect made.pose_of(1, :left) == at(2, 2, turn: 3)
  made.turn_pointer(1, 1)
  expect made.pose_of(1, :left) == at(2, 2)
}

test "a smaller size drops what no longer fits, for good" {
  var made = sample_draft()
  made.resize(3)
  expect painting_of(made) == ("AAB ABB ABB", "CCC BBB AAA")
  expect made.plans.map(plan => plan.pose is not none) == [true, true, false, false, false, false]
  made.resize(4)
  expect painting_of(made) == ("AAB. ABB. ABB. ....", "CCC. BBB. AAA. ....")
}

test "a saved draft reads back, unless it breaks a draft's rules" {
  text = json.encode(sample_draft())
  expect json.try_decode<Draft>(text) == sample_draft()
  (good, bad) = each(
    (`"size":4`, `"size":3`),
    (`"size":4`, `"size":7`),
    (`[0,0,1,`, `[0,0,6,`),
    (`[0,0,1,`, `[0,1,`),
    (`"x":0,"y":1`, `"x":2,"y":1`),
    (`"x":0,"y":1`, `"x":0,"y":9223372036854775807`),
    (`"plans":[`, `"plans":[{},`),
  )

  expect text.contains(good) and json.try_decode<Draft>(text.replace(good, bad)) is none
}
