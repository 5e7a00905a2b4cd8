// What the page says about how the game or the draft stands.
import ./checks { Fault }
import ./game { Game }
import ./hints { Hint }
import ./homemade { Verdict }
import ./kit { Kit, Side }
import ./paints
import ./solver
import ./tying { Setback }

pub fn about(current: Game, hint: Hint?) -> Text {
  if current.hand is some(held) {
    fit = about_fit(current.clashes(:left).is_empty(), current.clashes(:right).is_empty())
    has_turned = current.tried.any(trial => trial.motion == :turn)
    tip = if has_turned or current.hand_fits() { "" } else { " Tap it to turn it." }
    return "{paints.of(held.pair).title}: {fit}{tip}"
  }

  if current.board.is_solved() { return praise(current.hints_taken) }
  if hint is some(given) { return explanation(given) }
  waiting = current.board.placement.count(place => place is none)
  if waiting == current.board.placement.size {
    return "Fill both trays. Drag a piece in, and watch its partner."
  }

  "{waiting.with_noun("pair", "pairs")} to go."
}

fn praise(hints_taken: Int) -> Text {
  if hints_taken == 0 { return "Both trays are full!" }
  "Both trays are full, with {hints_taken.with_noun("hint", "hints")}."
}

fn explanation(hint: Hint) -> Text {
  match hint {
    :shelved(pair) => "{paints.of(pair).title} fitted, but it belongs somewhere else."
    :placed(pair) => "{paints.of(pair).title} belongs here."
  }
}

table about_fit(piece_fits: Bool, partner_fits: Bool) -> Str {
  true  | true  => "both halves fit."
  true  | false => "the piece fits, but its partner doesn’t."
  false | true  => "the partner fits, but its piece doesn’t."
  false | false => "neither half fits yet."
}

pub fn about_draft(judged: Verdict) -> Text {
  match judged {
    :ready(made) => "The draft is ready!{giveaways(made.puzzle.kit)}"
    :faulty(fault) => complaint(fault)
  }
}

pub fn about_tying(why: Setback) -> Text {
  match why {
    :unjoinable(pair) => "No tie can join {paints.of(pair).title}’s halves. Move or reshape one."
    :nothing_found => "Nothing was found that leaves just one answer. Try changing the paint."
  }
}

// Names each tray that could be solved without the other.
fn giveaways(parts: Kit) -> Text {
  match Side.all.filter(side => not solver.has_false_trail(parts, side)) {
    [] => ""
    [side] => " The {side.name} tray packs only one way by itself."
    else => " The left tray packs only one way by itself, and so does the right tray."
  }
}

fn complaint(fault: Fault) -> Text {
  who = fault.pair().map(pair => paints.of(pair).title) else ""
  match fault {
    :too_few_pairs =>
      "Paint at least two pairs. Each colour needs a piece on the left and a partner on the right."
    :wrong_size(_, side, squares) =>
      "{who}’s {side.noun} has {squares.with_noun("square", "squares")}. Every half needs 3 to 6."
    :broken_half(_, side) => "{who}’s {side.noun} is in parts. Join its squares edge to edge."
    :alike_halves(_) =>
      "{who}’s piece has its partner’s shape. They must differ, even turned or flipped."
    :broken_tray(side) => "The {side.name} tray is in parts. Join its squares edge to edge."
    :alike_trays => "The trays have the same shape. They must differ, even turned or flipped."
    :no_pin(_) => "{who} needs a pin. Choose Pin and tap its piece, or try Tie them for me."
    :no_tie(_) => "{who} needs a tie. Choose its steps and its turns."
    :stray_pin(_, side) => "{who}’s pin is off its {side.noun}. Try another pin, pointer or tie."
    :long_reach(_, side) => "{who}’s {side.noun} reaches too far. No square may be more than two across or down from its pin."
    :another_answer(_) => "There’s more than one answer. Try another pin, pointer or tie."
  }
}
