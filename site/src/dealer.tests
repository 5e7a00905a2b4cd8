import ./board { Board }
import ./kit { Side }

fn recipe() -> Recipe {
  ties: List<Tie> = [
    Tie { slide: :mirror, spin: :against },
    Tie { slide: :crab, spin: :rolling },
    Tie { slide: :shadow, spin: :orbiting },
  ]
  left = grid.drawn(".##. #### #### .##.")
  Recipe { size: 4, left, right: grid.drawn("###. #### #### .###"), ties }
}

// Counts the answers by trying every pose of every pair on a real board.
fn count_answers(edit played: Board, pair: Int = 0) -> Int {
  if pair == played.placement.size { return Int(played.is_solved()) }
  var answers = 0
  for code in 0..64 {
    pose = Pose { pin: Cell(code % 4, code / 4 % 4), turn: code / 16 }
    if played.set_down(pair, pose) { answers += count_answers(edit played, pair: pair + 1) }
    played.shelve(pair)
  }

  answers
}

test "a dealt puzzle follows its recipe, and has just one answer" {
  var rng = random.new(each(0..12))
  dealt = deal(recipe(), edit rng, 2000) else panic("nothing was dealt")
  expect dealt.kit.pairs.map(pair => pair.tie) == recipe().ties
  expect solver.has_false_trail(dealt.kit, :left) and solver.has_false_trail(dealt.kit, :right)
  for shape in Side.all.flat_map(side => dealt.kit.pairs.map(pair => pair.shape(side))) {
    expect 3 <= shape.size <= 6 and shape.all(cell => cell.x.abs() <= 2 and cell.y.abs() <= 2)
  }

  var played = Board(dealt)
  expect count_answers(edit played) == 1
}

test "the solver counts as many answers as trying everything does" {
  var rng = random.new(7), counts = Set<Int>()
  for _ in 0..300 {
    var played = Board(cut(recipe(), edit rng) else continue)
    answers = count_answers(edit played)
    expect solver.count_answers(played.puzzle.kit) == min(answers, 2)
    counts.add(answers)
  }

  expect counts.has(1) and counts.has(2)
}

test "a recipe that can't be met gives up" {
  var rng = random.new(1)
  expect deal(Recipe { ..recipe(), right: recipe().left }, edit rng, 50) is none
}
