// What's kept between visits.
import json { Json }
import ./catalog { LessonNumber, Name }
import ./course { lessons }
import ./game { Game, Trial }
import ./grid { Pose }
import ./homemade { Homemade }
import ./link
import ./titles { Title }

// These go from worst to best.
pub type Medal = unsolved | solved | solved_by_maker | solved_unaided
Medal is Json

pub data Record {
  placement: List<Pose?> = [],
  tried: List<Trial> = [],
  hints_taken: Size = 0,
  medal: Medal = :unsolved,
  // Whether the puzzle was finished in this browser's maker, so that its answer is known here.
  is_own: Bool = false,
  // The title that it's listed by, as a link has it. As plain text it could have braces, and then
  // the record couldn't be rescued from damage.
  title_code: Text = "",
}

Record is Json

// There's a record for each puzzle that has been touched, under its `Name.key`. That isn't its
// `Name.code`, which has a title in it, and would give a puzzle a new record with each one.
pub data Progress { records: Map<Text, Record> = Map() }
Progress is Json

pub fn Record.of(current: Game) -> Record {
  claim (result.medal == :unsolved) == not current.board.is_solved()
  claim (result.medal == :solved_unaided)
    == (current.board.is_solved() and current.hints_taken == 0)
  claim result.medal != :solved_by_maker and not result.is_own
  claim result.placement == current.board.placement
  claim result.tried == current.tried and result.hints_taken == current.hints_taken

  earned: Medal = if current.hints_taken == 0 { :solved_unaided } else { :solved }
  Record {
    placement: current.board.placement,
    tried: current.tried,
    hints_taken: current.hints_taken,
    medal: if current.board.is_solved() { earned } else { :unsolved },
  }
}

// Adds what another copy of this record has, so that nothing is forgotten. Its trays and its title
// stay as they are, since those can't be added together.
fn Record.join(edit self, other: Record) {
  @tried = other.tried + @tried.filter(trial => not other.tried.has(trial))
  @hints_taken = max(@hints_taken, other.hints_taken)
  @is_own = @is_own or other.is_own
  @medal = better(@medal, other.medal)
}

fn better(first: Medal, second: Medal) -> Medal {
  if Int(second) > Int(first) { second } else { first }
}

// What a game's medal comes to, given the hints and the maker's mark in its puzzle's record.
fn Record.award(self, earned: Medal) -> Medal {
  if @is_own and earned != :unsolved { return :solved_by_maker }
  if @hints_taken > 0 and earned == :solved_unaided { :solved } else { earned }
}

// Puts a move in its puzzle's record. It has the move's trays and the record's title. The move's
// medal hasn't been won yet, so a hint or a mark in the record can still lower it.
pub fn Progress.keep(edit self, key: Str, take record: Record) {
  spec saved = (old @records).get(key) else Record {}
  spec played = old record
  claim @records.get(key)?.placement == played.placement
  claim @records.get(key)?.title_code == saved.title_code
  claim @records.get(key)?.hints_taken == max(saved.hints_taken, played.hints_taken)
  claim @records.get(key)?.is_own == (saved.is_own or played.is_own)
  claim @records.get(key) is some(kept) and every trial: Trial {
    kept.tried.has(trial) == (saved.tried.has(trial) or played.tried.has(trial))
  }

  // It has a medal if either had one.
  claim @records.get(key) is some(kept)
    and (kept.medal == :unsolved) == (saved.medal == :unsolved and played.medal == :unsolved)

  // That's a star if one was won before, or is won now with no hint and no maker's mark.
  claim @records.get(key) is some(kept)
    and (kept.medal == :solved_unaided)
      == (saved.medal == :solved_unaided
        or (played.medal == :solved_unaided and kept.hints_taken == 0 and not kept.is_own))

  // Short of a star, it's the maker's tick if either had that, or if its maker has just solved it.
  claim @records.get(key) is some(kept)
    and (kept.medal == :solved_by_maker)
      == (kept.medal != :solved_unaided
        and (saved.medal == :solved_by_maker
          or played.medal == :solved_by_maker
          or (kept.is_own and played.medal != :unsolved)))

  claim every other: Text {
    other == key or @records.get(other) == (old @records).get(other)
  }

  // Nobody wins a star after a hint, even one that was taken in another tab.
  claim if saved.hints_taken > 0 and saved.medal != :solved_unaided {
    @records.get(key)?.medal != :solved_unaided
  }

  // Nor does anyone win one for a puzzle that they've made.
  claim if saved.is_own and saved.medal != :solved_unaided {
    @records.get(key)?.medal != :solved_unaided
  }

  // A tie that was found in any tab stays found.
  claim every trial in saved.tried { @records.get(key) is some(kept) and kept.tried.has(trial) }

  // Playing again, here or in another tab, never costs a medal.
  claim keeps_medals(old self, self)

  earlier = @records.get(key) else Record {}
  earned = replace(edit record.medal, :unsolved)
  record.join(earlier)
  record.title_code = earlier.title_code
  record.medal = better(record.medal, record.award(earned))
  @records[key] = record
}

// Notes that a puzzle was made here. `unplayed` is its record if it hasn't one yet.
pub fn Progress.mark_own(edit self, key: Str, unplayed: Record) {
  claim @records.get(key) == Record { ..((old @records).get(key) else unplayed), is_own: true }
  claim every other: Text {
    other == key or @records.get(other) == (old @records).get(other)
  }

  @records.get_or_insert(key, unplayed).is_own = true
}

// Lists a puzzle by this title, or by none. One that has no record isn't listed.
pub fn Progress.set_title(edit self, key: Str, title: Title?) {
  claim @records.has(key) == (old @records).has(key)
  claim if @records.has(key) { @title(key) == title }

  // A title never costs or wins anything, here or in another puzzle.
  claim if (old @records).get(key) is some(before) {
    @records.get(key) is some(after) and after == Record { ..before, title_code: after.title_code }
  }

  claim every other: Text {
    other == key or @records.get(other) == (old @records).get(other)
  }

  proof link.title_reads_back(title)
  if edit @records.get(key) is some(record) { record.title_code = link.write_title(title) }
}

pub fn Progress.title(self, key: Str) -> Title? {
  link.read_title(try @records.get(key)?.title_code)
}

// The puzzles whose trays, and whose titles, have changed in a tab since it was last able to save.
pub data Waiting { trays: Set<Text> = Set(), titles: Set<Text> = Set() }

// Adds to a tab's own copy the records that other tabs have saved, or that were rescued from
// damage. Their trays and titles stand, unless this tab has its own waiting to be saved. Both
// copies' medals have already been won, so nothing lowers either.
pub fn Progress.take_in(edit self, stored: Progress, waiting: Waiting) {
  claim every key: Text {
    stored.records.has(key) or @records.get(key) == (old @records).get(key)
  }

  claim every key, theirs in stored.records {
    @records.get(key) is some(kept)
      and combines(kept, (old @records).get(key) else theirs, theirs, waiting, key)
  }

  // Nobody loses a medal, whichever tab won it.
  claim keeps_medals(old self, self) and keeps_medals(stored, self)

  for key, theirs in stored.records {
    invariant every other: Text {
      if stored.records.get(other) is some(done) and not _rest.has(other) {
        @records.get(other) is some(kept)
          and combines(kept, (old @records).get(other) else done, done, waiting, other)
      } else {
        @records.get(other) == (old @records).get(other)
      }
    }

    edit record = @records.get_or_insert(key, theirs)
    if not waiting.trays.has(key) { record.placement = theirs.placement }
    if not waiting.titles.has(key) { record.title_code = theirs.title_code }
    record.join(theirs)
  }
}

spec fn combines(kept: Record, own: Record, theirs: Record, waiting: Waiting, key: Str) -> Bool {
  kept.placement == (if waiting.trays.has(key) { own } else { theirs }).placement
    and kept.title_code == (if waiting.titles.has(key) { own } else { theirs }).title_code
    and Int(kept.medal) == max(Int(own.medal), Int(theirs.medal))
    and kept.hints_taken == max(own.hints_taken, theirs.hints_taken)
    and kept.is_own == (own.is_own or theirs.is_own)
    and every trial: Trial {
      kept.tried.has(trial) == (own.tried.has(trial) or theirs.tried.has(trial))
    }
}

spec fn keeps_medals(before: Progress, after: Progress) -> Bool {
  every key, earlier in before.records {
    after.records.get(key) is some(later) and Int(later.medal) >= Int(earlier.medal)
  }
}

pub fn Progress.resume(self, name: Name) -> Game {
  record = @records.get(name.key()) else Record {}
  Game.resume(name.puzzle(), record.placement, record.tried, record.hints_taken)
}

pub fn Progress.medal(self, name: Name) -> Medal { @records.get(name.key())?.medal else :unsolved }

// The homemade puzzles that were finished or played here, with the newest first.
pub fn Progress.homemade(self) -> List<Homemade> {
  @records.keys().filter_map(key => Homemade.from_key(key)?.titled(@title(key))).reversed()
}

// The first lesson that hasn't been solved, or the last if they all have.
pub fn Progress.next_lesson(self) -> LessonNumber {
  claim every number in 1..result { @medal(:lesson(number)) != :unsolved }
  claim result == lessons.size or @medal(:lesson(result)) == :unsolved

  for number in 1..lessons.size {
    if @medal(:lesson(number)) == :unsolved { return number }
  }

  lessons.size
}
