// A puzzle has just one answer, so a hint compares the board with the placement it was built from.
import ./board { Board }

pub type Hint = shelved(pair: Int) | placed(pair: Int)

// Takes out one pair that's in the wrong place. If there's none, it sets one down where it belongs.
pub fn give(edit played: Board) -> Hint? {
  // A hint never undoes good work.
  claim every pair, place in old played.placement {
    if place == played.puzzle.solution[pair] { played.placement[pair] == place }
  }

  for pair in 0..played.placement.size {
    if played.placement[pair] is none or played.placement[pair] == played.puzzle.solution[pair] {
      continue
    }

    played.shelve(pair)
    return :shelved(pair)
  }

  waiting = try played.placement.find_where(place => place is none)
  pose = try played.puzzle.solution[waiting]
  if played.set_down(waiting, pose) { :placed(waiting) } else { none }
}
