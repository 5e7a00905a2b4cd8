// What's kept between visits.
import json { Json }
import ./catalog { LessonNumber, Name }
import ./course { lessons }
import ./game { Game, Trial }
import ./grid { Pose }

// These go from worst to best.
pub type Medal = unsolved | solved | solved_unaided
Medal is Json

pub data Record {
  placement: List<Pose?> = [],
  tried: List<Trial> = [],
  hints_taken: Size = 0,
  medal: Medal = :unsolved,
}

Record is Json

// There's a record for each puzzle that has been touched, under its name's code.
pub data Progress { records: Map<Text, Record> = Map() }
Progress is Json

pub fn Record.of(current: Game) -> Record {
  earned: Medal = if current.hints_taken == 0 { :solved_unaided } else { :solved }
  Record {
    placement: current.board.placement,
    tried: current.tried,
    hints_taken: current.hints_taken,
    medal: if current.board.is_solved() { earned } else { :unsolved },
  }
}

pub fn Progress.keep(edit self, code: Str, take record: Record) {
  // Playing again, here or in another tab, never costs a medal.
  claim every other, earlier in old @records {
    @records.get(other) is some(later) and Int(later.medal) >= Int(earlier.medal)
  }

  if @records.get(code) is some(earlier) {
    if Int(earlier.medal) > Int(record.medal) { record.medal = earlier.medal }
    record.hints_taken = max(record.hints_taken, earlier.hints_taken)
  }

  @records[code] = record
}

pub fn Progress.resume(self, name: Name) -> Game {
  record = @records.get(name.code()) else Record {}
  Game.resume(name.puzzle(), record.placement, record.tried, record.hints_taken)
}

pub fn Progress.medal(self, name: Name) -> Medal { @records.get(name.code())?.medal else :unsolved }

// The first lesson that hasn't been solved, or the last if they all have.
pub fn Progress.next_lesson(self) -> LessonNumber {
  for number in 1..lessons.size {
    if @medal(:lesson(number)) == :unsolved { return number }
  }

  lessons.size
}
