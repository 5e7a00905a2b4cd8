// Counts a puzzle's answers the slow way, for the tests that check the solver and the dealer.
import ./board { Board }
import ./grid { Cell, Pose }

pub fn every_pose(size: Int) -> List<Pose> {
  var poses = List<Pose>()
  for x in 0..size {
    for y in 0..size {
      for turn in 0..4 { poses.push(Pose { pin: Cell(x, y), turn }) }
    }
  }

  poses
}

// Counts the answers by trying every pose of every pair on a real board.
pub fn count_answers(empty: Board) -> Int {
  poses = every_pose(empty.puzzle.kit.size)
  choices = List.filled_by(empty.placement.size, pair => poses.filter(it => empty.fits(pair, it)))
  var played = empty
  count_endings(edit played, choices, 0)
}

fn count_endings(edit played: Board, choices: [List<Pose>], pair: Int) -> Int {
  if pair == choices.size { return Int(played.is_solved()) }
  var answers = 0
  for pose in choices[pair] {
    if played.set_down(pair, pose) { answers += count_endings(edit played, choices, pair + 1) }
    played.shelve(pair)
  }

  answers
}
