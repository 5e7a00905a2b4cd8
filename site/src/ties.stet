// A tie works out a partner's pose from its piece's pose and from nothing else, so the path that
// the piece took can't matter. Both trays lie on square grids of the same `size`.
import json { Json }
import ./grid { Cell, Pose, to_turn }

// How the partner answers a step.
pub table Slide | meaning: Str {
  shadow        | "Copies every step"
  mirror        | "Trades left for right"
  seesaw        | "Trades up for down"
  rebel         | "Reverses every step"
  swap          | "Swaps across for down"
  crab          | "Veers to its right"
}

Slide is Json

// How the partner turns.
pub table Spin | meaning: Str {
  along        | "turns the same way"
  against      | "turns the other way"
  rolling      | "tumbles as it goes"
  orbiting     | "swings round its tray"
}

Spin is Json

pub data Tie { slide: Slide, spin: Spin } where not only_copies(slide, spin)

// A partner that copied both steps and turns wouldn't be contrary, so there's no such tie.
pub fn only_copies(slide: Slide, spin: Spin) -> Bool { slide == :shadow and spin == :along }

// Where the partner is when the piece is at `pose`.
pub fn Tie.follow(self, pose: Pose, size: Int) -> Pose {
  claim result.pin.is_within(size) == pose.pin.is_within(size)

  pin = @slide.apply(pose.pin, size)
  backward = to_turn(-pose.turn)
  match @spin {
    :along => Pose { pin, turn: pose.turn }
    :against => Pose { pin, turn: backward }
    :rolling => Pose { pin, turn: to_turn(pose.turn + pose.pin.x) }
    :orbiting => Pose { pin: round_center(pin, backward, size), turn: backward }
  }
}

// Where the piece has to be for its partner to be at `partner`.
pub fn Tie.lead(self, partner: Pose, size: Int) -> Pose {
  claim result.pin.is_within(size) == partner.pin.is_within(size)

  backward = to_turn(-partner.turn)
  slid = if @spin == :orbiting { round_center(partner.pin, backward, size) } else { partner.pin }
  pin = @slide.undo(slid, size)
  match @spin {
    :along => Pose { pin, turn: partner.turn }
    :against | :orbiting => Pose { pin, turn: backward }
    :rolling => Pose { pin, turn: to_turn(partner.turn - pin.x) }
  }
}

// A pair can be held by either half, and it's the same tie from both ends.
pub proof fn works_from_both_ends(tie: Tie, pose: Pose, size: Int) {
  claim tie.lead(tie.follow(pose, size), size) == pose
  claim tie.follow(tie.lead(pose, size), size) == pose
}

// The partner is related to its piece: it takes one step for each step, and turns for each turn.
pub proof fn is_related(tie: Tie, pose: Pose, step: Cell, size: Int) {
  require step.x.abs() + step.y.abs() == 1

  spec partner = tie.follow(pose, size)
  spec answer = tie.follow(pose.moved(step), size).pin.minus(partner.pin)
  claim answer.x.abs() + answer.y.abs() == 1
  claim to_turn(tie.follow(pose.turned(1), size).turn - partner.turn) is 1 | 3
}

// It's contrary too: wherever the piece is, there's a step or a turn that the partner won't copy.
pub proof fn is_contrary(tie: Tie, pose: Pose, size: Int) {
  spec partner = tie.follow(pose, size)
  claim tie.follow(pose.moved(grid.east), size) != partner.moved(grid.east)
    or tie.follow(pose.moved(grid.south), size) != partner.moved(grid.south)
    or tie.follow(pose.turned(1), size) != partner.turned(1)
}

fn Slide.apply(self, cell: Cell, size: Int) -> Cell {
  match self {
    :shadow => cell
    :mirror => Cell(size - 1 - cell.x, cell.y)
    :seesaw => Cell(cell.x, size - 1 - cell.y)
    :rebel => round_center(cell, 2, size)
    :swap => Cell(cell.y, cell.x)
    :crab => round_center(cell, 1, size)
  }
}

// Every slide but the crab's undoes itself.
fn Slide.undo(self, cell: Cell, size: Int) -> Cell {
  if self == :crab { round_center(cell, 3, size) } else { @apply(cell, size) }
}

// Where a square goes when the whole grid is turned.
fn round_center(cell: Cell, turn: grid.Turn, size: Int) -> Cell {
  last = size - 1
  match turn {
    0 => cell
    1 => Cell(last - cell.y, cell.x)
    2 => Cell(last - cell.x, last - cell.y)
    else => Cell(cell.y, last - cell.x)
  }
}
