// What each move sounds like. Each half sings a note for where it is, so a tie can be heard.
import ./game { Game, Hand }
import ./kit { Kit, Side }

// `degree` counts up a pentatonic scale, in which any two notes go together. Times are in seconds.
pub data Note { side: Side, degree: Int, delay: F64 = 0.0, length: F64 }

// `held` is what was in the hand before the move, and `filled` how full the left tray was.
pub fn for_move(held: Hand?, filled: Int, after: Game) -> List<Note> {
  if after.filled(:left) > filled {
    return if after.board.is_solved() { fanfare() } else { chord() }
  }

  if after.hand is some(now) and after.hand != held { return voices(after.kit(), now) }
  []
}

// A half sings higher as it goes up, goes right or turns.
fn voices(parts: Kit, held: Hand) -> List<Note> {
  Side.all.map(side => {
    half = parts.half_pose(held.pair, side, held.pose)
    Note { side, degree: 4 + half.pin.x - half.pin.y + half.turn, length: 0.14 }
  })
}

fn chord() -> List<Note> {
  [
    Note { side: :left, degree: 0, length: 0.6 },
    Note { side: :right, degree: 3, delay: 0.06, length: 0.6 },
  ]
}

// One side climbs while the other falls, until they meet on the keynote.
fn fanfare() -> List<Note> {
  var notes = List<Note>()
  for beat in 0..=5 {
    (delay, length) = (F64(beat) * 0.12, if beat == 5 { 1.6 } else { 0.4 })
    notes.push(Note { side: :left, degree: beat, delay, length })
    notes.push(Note { side: :right, degree: 10 - beat, delay, length })
  }

  notes
}

pub fn Note.hertz(self) -> F64 {
  middle_c = 261.63
  semitones = 12 * @degree.floor_div(5) + [0, 2, 4, 7, 9][@degree.floor_mod(5)]
  middle_c * 2.0.pow(F64(semitones) / 12.0)
}
