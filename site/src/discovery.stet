// What the player has found out about a tie by handling its pair.
import json { Json }
import ./grid { Cell, Pose }
import ./ties { Tie }

// The three things to try with a piece.
pub table Motion | sign: Str | words: Str {
  across         | "→"       | "Right"
  down           | "↓"       | "Down"
  turn           | "↻"       | "Clockwise"
}

Motion is Json

// Something that a partner does.
pub table Answer   | sign: Str | words: Str {
  left             | "←"       | "left"
  right            | "→"       | "right"
  up               | "↑"       | "up"
  down             | "↓"       | "down"
  clockwise        | "↻"       | "clockwise"
  counterclockwise | "↺"       | "counterclockwise"
  swing            | "◎"       | "round the tray"
}

// The motions that it takes to get a pin from one square to another.
pub fn steps_between(from: Cell, to: Cell) -> List<Motion> {
  claim result.has(:across) == (from.x != to.x) and result.has(:down) == (from.y != to.y)
  claim not result.has(:turn)

  var motions = List<Motion>()
  if from.x != to.x { motions.push(:across) }
  if from.y != to.y { motions.push(:down) }
  motions
}

// What the partner does if its piece makes this motion from `pose`. That's found by trying it,
// since a partner that swings round its tray answers a step differently after each turn.
pub fn answers(tie: Tie, motion: Motion, pose: Pose, size: Int) -> List<Answer> {
  // A card lists all that the partner does, and nothing else.
  claim every answer: Answer {
    result.has(answer)
      == does(answer, motion, tie.follow(pose, size), tie.follow(motion.apply(pose), size), tie)
  }

  before = tie.follow(pose, size)
  after = tie.follow(motion.apply(pose), size)
  var found = List<Answer>()
  if motion != :turn { found.push(direction(after.pin.minus(before.pin))) }
  if after.turn == before.turned(1).turn { found.push(:clockwise) }
  if after.turn == before.turned(-1).turn { found.push(:counterclockwise) }
  if motion == :turn and tie.spin == :orbiting { found.push(:swing) }
  found
}

spec fn does(answer: Answer, motion: Motion, before: Pose, after: Pose, tie: Tie) -> Bool {
  match answer {
    :left => motion != :turn and after.pin.x < before.pin.x
    :right => motion != :turn and after.pin.x > before.pin.x
    :up => motion != :turn and after.pin.y < before.pin.y
    :down => motion != :turn and after.pin.y > before.pin.y
    :clockwise => (after.turn - before.turn).floor_mod(4) == 1
    :counterclockwise => (after.turn - before.turn).floor_mod(4) == 3
    :swing => motion == :turn and tie.spin == :orbiting
  }
}

// A tie in two lines of words. A partner that swings has no fixed answer to a step, so none is
// given.
pub fn summary(tie: Tie) -> (Str, Str) {
  steps = if tie.spin == :orbiting { "Changes its steps" } else { tie.slide.meaning }
  (steps, tie.spin.meaning)
}

// A summary's first line is true of every step. This goes by the words, as a player does.
pub proof fn summary_tells_the_steps(tie: Tie, pose: Pose, step: Cell, size: Int) {
  require step.x.abs() + step.y.abs() == 1

  spec answer = partner_step(tie, pose, step, size)
  claim match summary(tie).0 {
    "Copies every step" => answer == (step.x, step.y)
    "Trades left for right" => answer == (-step.x, step.y)
    "Trades up for down" => answer == (step.x, -step.y)
    "Reverses every step" => answer == (-step.x, -step.y)
    "Swaps across for down" => answer == (step.y, step.x)
    "Veers to its right" => answer == (-step.y, step.x)
    "Changes its steps" => answer != partner_step(tie, pose.turned(1), step, size)
    else => false
  }
}

// Its second line is true of every turn, and says whether a step turns the partner too.
pub proof fn summary_tells_the_turns(tie: Tie, pose: Pose, step: Cell, size: Int) {
  require step.x.abs() + step.y.abs() == 1

  spec partner = tie.follow(pose, size)
  spec turned = tie.follow(pose.turned(1), size)
  spec tumble = (tie.follow(pose.moved(step), size).turn - partner.turn).floor_mod(4)
  claim match summary(tie).1 {
    "turns the same way" => turned == partner.turned(1) and tumble == 0
    "turns the other way" => turned == partner.turned(-1) and tumble == 0
    "tumbles as it goes" => turned == partner.turned(1) and tumble == step.x.floor_mod(4)
    "swings round its tray" => (turned.pin.x, turned.pin.y)
        == (partner.pin.y, size - 1 - partner.pin.x)
      and turned.turn == partner.turned(-1).turn
      and tumble == 0
    else => false
  }
}

spec fn partner_step(tie: Tie, pose: Pose, step: Cell, size: Int) -> (Int, Int) {
  (before, after) = (tie.follow(pose, size).pin, tie.follow(pose.moved(step), size).pin)
  (after.x - before.x, after.y - before.y)
}

fn Motion.apply(self, pose: Pose) -> Pose {
  match self {
    :across => pose.moved(grid.east)
    :down => pose.moved(grid.south)
    :turn => pose.turned(1)
  }
}

fn direction(step: Cell) -> Answer {
  if step.x != 0 {
    return if step.x < 0 { :left } else { :right }
  }

  if step.y < 0 { :up } else { :down }
}
