// The game that's being played.
import json
import storage
import ./catalog { Name }
import ./game { Game }
import ./grid { Cell }
import ./hints { Hint }
import ./homemade { Homemade }
import ./kit { Side }
import ./progress { Progress, Record, Waiting }
import ./rescue
import ./sound
import ./titles { Title }
import ./tunes

const slot_key = "two-trays-progress"

live slot =
  storage.slot(slot_key, Progress {}, from_text: rescue.undamaged, on.outside_change: catch_up())

// The slot reads all of its text or none, and stops reading it after a save that failed.
live is_slot_behind = @slot.is_unreadable or @slot.has_failed

// So this follows the text itself.
live source = storage.slot(
  slot_key,
  json.encode(Progress {}),
  from_text: as_written,
  on.outside_change: if @is_slot_behind { catch_up() },
)

fn as_written(text: Str) -> Text? { Text(text) }

// This lasts until a move has been saved, when the slot keeps the damaged text aside.
pub live is_damaged = @reread is none

live reread: Progress? = if @is_slot_behind { rescue.undamaged(@source.value) } else { Progress {} }

// What's stored, if the slot may not have it.
live missed = @reread else rescue.readable_records(@source.value, known: @slot.value)

var waiting = Waiting {}

pub live saved = {
  var all = @slot.value
  all.take_in(@missed, @waiting)
  all
}

pub var name = Name.lesson(1)
pub var current = Game(@name.puzzle())

// The pair that was handled last, which is drawn above the others.
pub var front_pair = 0

// The hint that was just given. The next move clears it.
pub var hint: Hint? = none

pub fn open(chosen: Name) {
  @name = chosen
  @hint = none
  @current = @saved.resume(chosen)
}

fn catch_up() {
  record = @saved.records.get(@name.key()) else return
  if record.placement != @current.board.placement { @hint = none }
  @current.catch_up(record.placement, record.tried, record.hints_taken)
}

// Every move in the game goes through here.
pub fn change(make_move: fn(edit Game)) {
  read_again()
  (record, hand, filled) = (Record.of(@current), @current.hand, @current.filled(:left))
  make_move(edit @current)
  @hint = none
  if @current.hand is some(held) { @front_pair = held.pair }
  if @current.board.placement != record.placement { @waiting.trays.add(@name.key()) }
  if Record.of(@current) != record {
    save_game()
  } else if @slot.has_failed and @current.hand != hand {
    save(@saved)
  }

  sound.play(tunes.for_move(hand, filled, @current))
}

// A tab that was frozen hasn't heard what the others saved meanwhile.
fn read_again() {
  @slot.read_again()
  @source.read_again()
}

// The slot's own `change` won't do, since once it has failed and another tab has saved, it always
// fails.
fn save(all: Progress) {
  @slot.set(all)
  if not @slot.has_failed { @waiting = Waiting {} }
}

fn save_game() {
  var all = copy @saved
  all.keep(@name.key(), Record.of(@current))
  if @name is :homemade(made) and made.title is not none {
    all.set_title(made.key(), made.title)
    @waiting.titles.add(made.key())
  }

  save(all)
}

// Lists a puzzle that has just been made, and rules out its star.
pub fn mark_own(made: Homemade) {
  read_again()
  var all = copy @saved
  all.mark_own(made.key(), Record.of(Game(made.puzzle)))
  save(all)
}

pub fn set_title(made: Homemade, title: Title?) {
  read_again()
  var all = copy @saved
  all.set_title(made.key(), title)
  @waiting.titles.add(made.key())
  save(all)
}

pub fn pick_up(pair: Int, side: Side, over: Cell? = none) {
  change(it => it.pick_up(pair, side, over: over))
  Window.focus("stage")
}

pub fn set_down() {
  change(it => _ = it.set_down())
  if @current.hand is not none { refuse() }
}

pub fn take_hint() {
  var given: Hint? = none
  change(it => given = it.take_hint())
  @hint = given
}

// The held pair shakes for as long as this runs.
pub action refuse() {
  restart if running

  await sleep(350ms)
}
