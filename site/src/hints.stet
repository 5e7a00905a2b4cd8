// A puzzle has just one answer, so a hint compares the board with the placement it was built from.
import ./board { Board }

pub type Hint = shelved(pair: Int) | placed(pair: Int)

// Takes out one pair that's in the wrong place. If there's none, it sets one down where it belongs.
pub fn give(edit played: Board) -> Hint? {
  spec before = old played.placement
  spec answer = old played.puzzle.solution
  claim played.puzzle == old played.puzzle
  claim match result {
    some(:shelved(pair)) =>
      is_astray(old played, pair) and played.placement == before.with_item_at(pair, none)
    some(:placed(pair)) => before[pair] is none
      and played.placement == before.with_item_at(pair, answer[pair])
      and every other in 0..before.size { not is_astray(old played, other) }
    none => before == answer and played.placement == before
  }

  // A hint always brings the answer nearer, so taking enough of them reaches it.
  claim if result is not none { hints_left(played) == hints_left(old played) - 1 }

  // A hint never undoes good work.
  claim every pair, place in old played.placement {
    if place == played.puzzle.solution[pair] { played.placement[pair] == place }
  }

  for pair in 0..played.placement.size {
    if played.placement[pair] is none or played.placement[pair] == played.puzzle.solution[pair] {
      continue
    }

    played.shelve(pair)
    return :shelved(pair)
  }

  waiting = try played.placement.find_where(place => place is none)
  pose = try played.puzzle.solution[waiting]
  if played.set_down(waiting, pose) { :placed(waiting) } else { none }
}

spec fn is_astray(played: Board, pair: Int) -> Bool {
  played.placement[pair] is not none and played.placement[pair] != played.puzzle.solution[pair]
}

// A pair on the shelf is one hint from its place, and one that's astray is two.
spec fn hints_left(played: Board) -> Int {
  range_list(0, played.placement.size).sum(pair => {
    if is_astray(played, pair) { 2 } else { Int(played.placement[pair] is none) }
  })
}
