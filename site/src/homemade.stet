// A draft that has passed all six checks, and the puzzle that it makes.
import ./checks { Fault }
import ./draft { Draft, Plan }
import ./kit { Kit, Pair, Placement, Side }
import ./link
import ./puzzle { Puzzle }
import ./solver

pub type Homemade { pub readonly draft: Draft, pub readonly puzzle: Puzzle }
  claim checks.is_well_painted(@draft)
  claim every pair in 0..@draft.pair_count() { checks.is_well_tied(@draft, pair) }

pub type Verdict = ready(Homemade) | faulty(Fault)

// This is the only way to make a Homemade. Otherwise it gives the first fault.
pub fn judge(untidy: Draft) -> Verdict {
  made = untidy.tidied()
  if checks.paint_fault(made) is some(fault) { return :faulty(fault) }
  for pair in 0..made.pair_count() {
    if checks.tie_fault(made, pair) is some(fault) { return :faulty(fault) }
  }

  dealt = cut_out(made) else panic("a draft that passes five checks should fill its trays")
  if solver.another_answer(dealt.kit, dealt.solution) is some(other) {
    return :faulty(:another_answer(other))
  }

  :ready(Homemade { draft: made, puzzle: dealt })
}

pub fn Homemade.code(self) -> Text { link.write(@draft) }

// Returns none for a code that Finish couldn't have written.
pub fn Homemade.parse(code: Str) -> Homemade? {
  claim if result is some(made) { made.code() == code }

  written = try link.read(code)
  if judge(written) is :ready(made) and made.draft == written { made } else { none }
}

// Each half's shape is taken with its pointer up, which is how its card shows it.
fn cut_out(made: Draft) -> Puzzle? {
  var pairs = List<Pair>(), solution: Placement = []
  for pair in 0..made.pair_count() {
    (pose, tie) = (try made.plans[pair].pose, try made.plans[pair].tie())
    piece = pose.shape_covering(made.half(pair, :left))
    partner = tie.follow(pose, made.size).shape_covering(made.half(pair, :right))
    pairs.push(Pair { piece, partner, tie })
    solution.push(pose)
  }

  parts = Kit { size: made.size, left: made.tray(:left), right: made.tray(:right), pairs }
  Puzzle.checked(parts, solution)
}

// The draft as it would be if another of its answers had been painted.
pub fn repainted(made: Draft, answer: Placement) -> Draft {
  dealt = cut_out(made) else panic("only a draft that passes five checks has answers")
  var other = Draft(made.size)
  for pair, place in answer {
    pose = place else continue
    for side in Side.all {
      for cell in dealt.kit.cells(pair, side, pose) { other.paint(side, cell, pair) }
    }

    other.set_plan(pair, Plan { ..made.plans[pair], pose })
  }

  other
}
