// The puzzles that several tests use. The sample is small enough to work out by hand. Capitals are
// its pins.
//
//     A a a     B b A
//     a b b     . b a
//     . . B     . b .
import ./catalog { Name }
import ./grid { Cell, Pose, drawn }
import ./kit { Kit, Pair }
import ./puzzle { Puzzle }
import ./ties { Tie }

pub fn at(x: Int, y: Int, turn: grid.Turn = 0) -> Pose { Pose { pin: Cell(x, y), turn } }

pub fn sample_kit() -> Kit {
  hook = Pair {
    piece: [Cell(0, 0), Cell(1, 0), Cell(2, 0), Cell(0, 1)],
    partner: [Cell(0, 0), Cell(0, 1)],
    tie: Tie { slide: :mirror, spin: :against },
  }

  corner = Pair {
    piece: [Cell(0, 0), Cell(0, -1), Cell(-1, -1)],
    partner: [Cell(0, 0), Cell(1, 0), Cell(1, 1), Cell(1, 2)],
    tie: Tie { slide: :rebel, spin: :along },
  }

  Kit { size: 3, left: drawn("### ### ..#"), right: drawn("### .## .#."), pairs: [hook, corner] }
}

pub fn sample() -> Puzzle {
  Puzzle.checked(sample_kit(), [at(0, 0), at(2, 2)]) else panic("the sample should be a puzzle")
}

// Between them, these puzzles have every tie.
pub const samplers: List<Name> = [
  :surprise(:fiendish, 3), :surprise(:fiendish, 17), :surprise(:fiendish, 90),
  :surprise(:fiendish, 98),
]
