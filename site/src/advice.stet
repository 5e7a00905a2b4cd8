// What the page says about how the game stands.
import ./game { Game }
import ./hints { Hint }
import ./paints

pub fn about(current: Game, hint: Hint?) -> Text {
  if current.hand is some(held) {
    fit = verdict(current.clashes(:left).is_empty(), current.clashes(:right).is_empty())
    has_turned = current.tried.any(trial => trial.motion == :turn)
    tip = if has_turned or current.hand_fits() { "" } else { " Tap it to turn it." }
    return "{paints.of(held.pair).title}: {fit}{tip}"
  }

  if current.board.is_solved() { return praise(current.hints_taken) }
  if hint is some(given) { return explanation(given) }
  waiting = current.board.placement.count(place => place is none)
  if waiting == current.board.placement.size {
    return "Fill both trays. Drag a piece in, and watch its partner."
  }

  "{waiting.with_noun("pair", "pairs")} to go."
}

fn praise(hints_taken: Int) -> Text {
  if hints_taken == 0 { return "Both trays are full!" }
  "Both trays are full, with {hints_taken.with_noun("hint", "hints")}."
}

fn explanation(hint: Hint) -> Text {
  match hint {
    :shelved(pair) => "{paints.of(pair).title} fitted, but it belongs somewhere else."
    :placed(pair) => "{paints.of(pair).title} belongs here."
  }
}

table verdict(piece_fits: Bool, partner_fits: Bool) -> Str {
  true  | true  => "both halves fit."
  true  | false => "the piece fits, but its partner doesn’t."
  false | true  => "the partner fits, but its piece doesn’t."
  false | false => "neither half fits yet."
}
