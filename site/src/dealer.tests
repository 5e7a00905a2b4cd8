import ./board { Board }
import ./brute_force { count_answers }
import ./kit { Side }

fn recipe() -> Recipe {
  ties: List<Tie> = [
    Tie { slide: :mirror, spin: :against },
    Tie { slide: :crab, spin: :rolling },
    Tie { slide: :shadow, spin: :orbiting },
  ]
  left = grid.drawn(".##. #### #### .##.")
  Recipe { size: 4, left, right: grid.drawn("###. #### #### .###"), ties }
}

test "a dealt puzzle follows its recipe, and has just one answer" {
  var rng = random.new(each(0..12))
  dealt = deal(recipe(), edit rng, 2000) else panic("nothing was dealt")
  expect dealt.kit.pairs.map(pair => pair.tie) == recipe().ties
  expect solver.has_false_trail(dealt.kit, :left) and solver.has_false_trail(dealt.kit, :right)
  for shape in Side.all.flat_map(side => dealt.kit.pairs.map(pair => pair.shape(side))) {
    expect 3 <= shape.size <= 6 and shape.all(cell => cell.x.abs() <= 2 and cell.y.abs() <= 2)
  }

  expect count_answers(Board(dealt)) == 1
}

test "the solver counts as many answers as trying everything does" {
  var rng = random.new(7), counts = Set<Int>()
  for _ in 0..300 {
    played = Board(cut(recipe(), edit rng) else continue)
    answers = count_answers(played)
    expect solver.count_answers(played.puzzle.kit) == min(answers, 2)
    counts.add(answers)
  }

  expect counts.has(1) and counts.has(2)
}

test "a recipe that can't be met gives up" {
  var rng = random.new(1)
  expect deal(Recipe { ..recipe(), right: recipe().left }, edit rng, 50) is none
}
