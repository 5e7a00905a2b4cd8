// A draft that has passed all six checks, and the puzzle that it makes.
import ./checks { Fault }
import ./draft { Draft, Plan }
import ./grid { Cell, Pose }
import ./kit { Kit, Pair, Placement, Side }
import ./link
import ./puzzle { Puzzle }
import ./solver
import ./titles { Title }
import ./uniqueness

pub type Homemade {
  pub readonly draft: Draft,
  pub readonly puzzle: Puzzle,
  pub readonly title: Title? = none,
}
  claim checks.is_well_painted(@draft)
  claim every pair in 0..@draft.pair_count() { checks.is_well_tied(@draft, pair) }
  claim uniqueness.has_one_answer(@puzzle)
  claim is_as_painted(@draft, @puzzle)

// The trays are the painted squares, and the answer puts each half on its own paint, with its pin
// and pointer as they were drawn.
spec fn is_as_painted(made: Draft, dealt: Puzzle) -> Bool {
  dealt.kit.size == made.size
    and dealt.kit.pairs.size == made.pair_count()
    and (every side: Side { dealt.kit.tray(side) == made.tray(side) })
    and every pair, place in dealt.solution {
      is_pair_as_painted(made, dealt.kit.pairs[pair], pair, place)
    }
}

spec fn is_pair_as_painted(made: Draft, halves: Pair, pair: Int, place: Pose?) -> Bool {
  place == made.plans[pair].pose
    and halves.tie == made.plans[pair].tie()
    and place is some(pose)
    and lies_on(pose, halves.piece, made.half(pair, :left))
    and if halves.tie.follow(pose, made.size) returns partner {
      lies_on(partner, halves.partner, made.half(pair, :right))
    }
}

spec fn lies_on(pose: Pose, shape: [Cell], cells: [Cell]) -> Bool {
  if pose.footprint(shape) returns covered { covered == cells }
}

pub type Verdict = ready(Homemade) | faulty(Fault)

// This is the only way to make a Homemade. Otherwise it gives the first fault.
pub fn judge(made: Draft) -> Verdict { judge_tidy(made.tidied()) }

fn judge_tidy(made: Draft) -> Verdict {
  spec passes_five = checks.is_well_painted(made)
    and every pair in 0..made.pair_count() { checks.is_well_tied(made, pair) }
  claim (result is :ready(_) | :faulty(:another_answer(_))) == passes_five
  claim if result is :ready(finished) { finished.draft == made and finished.title is none }

  if checks.paint_fault(made) is some(fault) { return :faulty(fault) }
  for pair in 0..made.pair_count() {
    if checks.tie_fault(made, pair) is some(fault) { return :faulty(fault) }
  }

  dealt = cut_out(made) else panic("a draft that passes five checks should fill its trays")
  if solver.another_answer(dealt) is some(other) { return :faulty(:another_answer(other)) }

  :ready(Homemade { draft: made, puzzle: dealt })
}

pub fn Homemade.titled(self, title: Title?) -> Homemade { Homemade { ..self, title } }

// What it's saved under. That leaves the title out, or a new one would bring a new chance of a
// star.
pub fn Homemade.key(self) -> Text { link.write(@draft) }

pub fn Homemade.code(self) -> Text {
  claim result.size <= 150
  claim every byte in result.bytes { byte is '0'..='9' | 'A'..='Z' | 'a'..='z' | '-' }
  claim if @title is none { result == link.write(@draft) }

  @key() + link.write_title(@title)
}

// Returns none for a code that Finish couldn't have written.
pub fn Homemade.parse(code: Str) -> Homemade? {
  claim if result is some(made) { made.code() == code }

  untitled = try Homemade.from_key(try code.slice(0, link.draft_size))
  made = untitled.titled(link.read_title(code[link.draft_size..]))
  if made.code() == code { made } else { none }
}

pub fn Homemade.from_key(key: Str) -> Homemade? {
  written = try link.read(key)
  if judge(written) is :ready(made) and made.draft == written { made } else { none }
}

pub proof fn finished_link_opens(made: Draft, title: Title?) {
  claim if judge(made) returns verdict {
    if verdict is :ready(finished) {
      if Homemade.parse(finished.titled(title).code()) returns opened {
        opened == Homemade { ..finished, title }
      }
    }
  }

  link.reads_back(made.tidied())
  link.title_reads_back(title)
  prove made.tidied().tidied() == made.tidied()
}

// Each half's shape is taken with its pointer up, which is how its card shows it.
fn cut_out(made: Draft) -> Puzzle? {
  claim if result is some(dealt) { is_as_painted(made, dealt) }

  var pairs = List<Pair>(), solution: Placement = []
  for pair in 0..made.pair_count() {
    invariant pairs.size == pair and solution.size == pair
    invariant every done in 0..pair { is_pair_as_painted(made, pairs[done], done, solution[done]) }

    (pose, tie) = (try made.plans[pair].pose, try made.plans[pair].tie())
    piece = pose.shape_covering(made.half(pair, :left))
    partner = tie.follow(pose, made.size).shape_covering(made.half(pair, :right))
    pairs.push(Pair { piece, partner, tie })
    solution.push(pose)
  }

  parts = Kit { size: made.size, left: made.tray(:left), right: made.tray(:right), pairs }
  Puzzle.checked(parts, solution)
}

// The draft as it would be if another of its answers had been painted.
pub fn repainted(made: Draft, answer: Placement) -> Draft {
  dealt = cut_out(made) else panic("only a draft that passes five checks has answers")
  var other = Draft(made.size)
  for pair, place in answer {
    pose = place else continue
    for side in Side.all {
      for cell in dealt.kit.cells(pair, side, pose) { other.paint(side, cell, pair) }
    }

    other.set_plan(pair, Plan { ..made.plans[pair], pose })
  }

  other
}
