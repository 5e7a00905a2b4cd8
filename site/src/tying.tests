import ./board { Board }
import ./brute_force { count_answers }
import ./drafts { large_painting, painted, painting_of, random_painting, sample_draft }
import ./kit
import ./puzzle

fn outcome_for(painting: Draft, seed: Int = 0) -> Outcome {
  var rng = random.new(seed)
  tie_up(painting, edit rng, () => true)
}

test "the large painting is tied, with varied ties and pointers" (seed: u32) {
  set_time_limit(120s)
  :tied(made) = outcome_for(painted(large_painting.0, large_painting.1), seed: seed)
    else panic("it should be tied")

  expect painting_of(made.draft) == large_painting
  expect Set.of(made.draft.plans.map(plan => plan.tie())).size >= 4
  expect Set.of(made.draft.plans.map(plan => plan.pose?.turn)).size >= 3
}

test "the first pair that no tie can join is named" {
  expect outcome_for(painted("BBB. .AA. .AA. ....", "AAA. BBB. .B.. ...."))
    == :stuck(:unjoinable(0))
  expect outcome_for(painted("AAA. .BB. .BB. ....", "BBB. AAA. .A.. ...."))
    == :stuck(:unjoinable(1))
}

test "whatever is tied has its paint, and just one answer by brute force" (seed: u32) {
  set_time_limit(120s)
  var rng = random.new(seed)
  painting = random_painting(edit rng)
  if outcome_for(painting, seed: seed) is :tied(made) {
    expect homemade.repainted(made.draft, made.puzzle.solution).squares == painting.squares
    expect count_answers(Board(made.puzzle)) == 1
  }
}

// Amber's pin has to be in the middle of the grid, where a half turn changes neither of its halves.
test "nothing is found if every tie leaves a second answer" {
  painting = painted("..... BBB.. AAAAA ..... .....", "..... BB... BAAA. ..... .....")
  expect outcome_for(painting) == :stuck(:nothing_found)

  var rng = random.new(0), asked = 0
  expect tie_up(painting, edit rng, () => {
    asked += 1
    asked < 3
  }) == :stuck(:nothing_found)

  expect asked == 3
}

test "whatever one of the sample's pairs is tied by, check 6 agrees with brute force" {
  set_time_limit(120s)
  :ready(sample) = homemade.judge(sample_draft()) else panic("the sample should be ready")
  pair = each(0..3)
  for plan in joining_plans(sample.draft, pair) {
    (some(pose), some(tie)) = (plan.pose, plan.tie()) else panic("it should be whole")
    var made = copy sample.draft, parts = sample.puzzle.kit, solution = sample.puzzle.solution
    made.set_plan(pair, plan)
    piece = pose.shape_covering(made.half(pair, :left))
    partner = tie.follow(pose, made.size).shape_covering(made.half(pair, :right))
    parts.pairs[pair] = kit.Pair { piece, partner, tie }
    solution[pair] = pose
    var played = Board(puzzle.Puzzle.checked(parts, solution) else panic("it should be a puzzle"))
    answers = count_answers(played)
    match homemade.judge(made) {
      :ready(_) => expect answers == 1
      :faulty(:another_answer(other)) => {
        for moved, place in other { expect place is some(spot) and played.set_down(moved, spot) }
        expect answers > 1 and played.is_solved() and other != solution
      }
      :faulty(_) => panic("it should pass the other checks")
    }
  }
}
