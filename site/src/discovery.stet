// What the player has found out about a tie by handling its pair.
import json { Json }
import ./grid { Cell, Pose }
import ./ties { Tie }

// The three things to try with a piece.
pub table Motion | sign: Str | words: Str {
  across         | "→"       | "Right"
  down           | "↓"       | "Down"
  turn           | "↻"       | "Clockwise"
}

Motion is Json

// Something that a partner does.
pub table Answer   | sign: Str | words: Str {
  left             | "←"       | "left"
  right            | "→"       | "right"
  up               | "↑"       | "up"
  down             | "↓"       | "down"
  clockwise        | "↻"       | "clockwise"
  counterclockwise | "↺"       | "counterclockwise"
  swing            | "◎"       | "round the tray"
}

// The motions that it takes to get a pin from one square to another.
pub fn steps_between(from: Cell, to: Cell) -> List<Motion> {
  var motions = List<Motion>()
  if from.x != to.x { motions.push(:across) }
  if from.y != to.y { motions.push(:down) }
  motions
}

// What the partner does if its piece makes this motion from `pose`. That's found by trying it,
// since a partner that swings round its tray answers a step differently after each turn.
pub fn answers(tie: Tie, motion: Motion, pose: Pose, size: Int) -> List<Answer> {
  before = tie.follow(pose, size)
  after = tie.follow(motion.apply(pose), size)
  var found = List<Answer>()
  if motion != :turn { found.push(direction(after.pin.minus(before.pin))) }
  if after.turn == before.turned(1).turn { found.push(:clockwise) }
  if after.turn == before.turned(-1).turn { found.push(:counterclockwise) }
  if motion == :turn and tie.spin == :orbiting { found.push(:swing) }
  found
}

// A tie in two lines of words. A partner that swings has no fixed answer to a step, so none is
// given.
pub fn summary(tie: Tie) -> (Str, Str) {
  steps = if tie.spin == :orbiting { "Changes its steps" } else { tie.slide.meaning }
  (steps, tie.spin.meaning)
}

fn Motion.apply(self, pose: Pose) -> Pose {
  match self {
    :across => pose.moved(grid.east)
    :down => pose.moved(grid.south)
    :turn => pose.turned(1)
  }
}

fn direction(step: Cell) -> Answer {
  if step.x != 0 {
    return if step.x < 0 { :left } else { :right }
  }

  if step.y < 0 { :up } else { :down }
}
