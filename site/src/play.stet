// The game that's being played.
import storage
import ./catalog { Name }
import ./game { Game }
import ./grid { Cell }
import ./hints { Hint }
import ./homemade { Homemade }
import ./kit { Side }
import ./progress { Progress, Record }
import ./rescue
import ./sound
import ./titles { Title }
import ./tunes

const slot_key = "two-trays-progress"

live slot =
  storage.slot(slot_key, Progress {}, from_text: rescue.undamaged, on.outside_change: catch_up())

// This lasts until a move has been saved, when the slot keeps the damaged text aside.
pub live is_damaged = @slot.is_unreadable

// The slot reads all of its text or none, so this follows the text itself.
live source = storage.slot(
  slot_key,
  "",
  from_text: as_written,
  on.outside_change: if @is_damaged { catch_up() },
)

fn as_written(text: Str) -> Text? { Text(text) }

// After a save that failed, the slot has these records already, and the moves since.
live rescued = if @is_damaged and not @slot.has_failed {
  rescue.readable_records(@source.value, known: @slot.value)
} else {
  Progress {}
}

pub live saved = {
  var all = @slot.value
  all.restore(@rescued)
  all
}

pub var name = Name.lesson(1)
pub var current = Game(@name.puzzle())

// The pair that was handled last, which is drawn above the others.
pub var front_pair = 0

// The hint that was just given. The next move clears it.
pub var hint: Hint? = none

pub fn open(chosen: Name) {
  @name = chosen
  @hint = none
  @current = @saved.resume(chosen)
}

fn catch_up() {
  record = @saved.records.get(@name.key()) else return
  if record.placement != @current.board.placement { @hint = none }
  @current.catch_up(record.placement, record.tried, record.hints_taken)
}

// Every move in the game goes through here.
pub fn change(make_move: fn(edit Game)) {
  // A tab that was frozen hasn't heard what the others saved meanwhile.
  @slot.read_again()
  @source.read_again()
  (record, hand, filled) = (Record.of(@current), @current.hand, @current.filled(:left))
  make_move(edit @current)
  @hint = none
  if @current.hand is some(held) { @front_pair = held.pair }
  if Record.of(@current) != record { save() }
  sound.play(tunes.for_move(hand, filled, @current))
}

fn save() {
  (code, record, others) = (@name.key(), Record.of(@current), @rescued)
  title = if @name is :homemade(made) { made.title } else { none }
  @slot.change(it => {
    it.restore(others)
    it.keep(code, record)
    if title is not none { it.set_title(code, title) }
  })
}

// Lists a puzzle that has just been made, and rules out its star.
pub fn mark_own(made: Homemade) {
  @slot.read_again()
  @source.read_again()
  (code, unplayed, others) = (made.key(), Record.of(Game(made.puzzle)), @rescued)
  @slot.change(it => {
    it.restore(others)
    it.mark_own(code, unplayed)
  })
}

pub fn set_title(made: Homemade, title: Title?) {
  @slot.read_again()
  @source.read_again()
  others = @rescued
  @slot.change(it => {
    it.restore(others)
    it.set_title(made.key(), title)
  })
}

pub fn pick_up(pair: Int, side: Side, over: Cell? = none) {
  change(it => it.pick_up(pair, side, over: over))
  Window.focus("stage")
}

pub fn set_down() {
  change(it => _ = it.set_down())
  if @current.hand is not none { refuse() }
}

pub fn take_hint() {
  var given: Hint? = none
  change(it => given = it.take_hint())
  @hint = given
}

// The held pair shakes for as long as this runs.
pub action refuse() {
  restart if running

  await sleep(350ms)
}
