// The game that's being played.
import ./catalog { Name }
import ./game { Game }
import ./grid { Cell }
import ./hints { Hint }
import ./kit { Side }
import ./progress { Record }
import ./saving
import ./sound
import ./tunes

pub var name = Name.lesson(1)
pub var current = Game(@name.puzzle())

// The pair that was handled last, which is drawn above the others.
pub var front_pair = 0

// The hint that was just given. The next move clears it.
pub var hint: Hint? = none

pub fn open(chosen: Name) {
  @name = chosen
  @hint = none
  @current = saving.saved.resume(chosen)
}

// Takes in what another tab has saved for this puzzle.
pub fn catch_up() {
  record = saving.saved.records.get(@name.key()) else return
  if record.placement != @current.board.placement { @hint = none }
  @current.catch_up(record.placement, record.tried, record.hints_taken)
}

// Every move in the game goes through here.
pub fn change(make_move: fn(edit Game)) {
  saving.read_again()
  (before, hand, filled) = (Record.of(@current), @current.hand, @current.filled(:left))
  make_move(edit @current)
  @hint = none
  if @current.hand is some(held) { @front_pair = held.pair }
  after = Record.of(@current)
  if after != before {
    saving.keep_move(@name, before, after)
  } else if @current.hand != hand {
    // Only the hand has changed, which isn't saved, and mustn't list the puzzle as played. But it's
    // still a move, and any move saves what was waiting for room.
    saving.retry()
  }

  sound.play(tunes.for_move(hand, filled, @current))
}

pub fn pick_up(pair: Int, side: Side, over: Cell? = none) {
  change(it => it.pick_up(pair, side, over: over))
  Window.focus("stage")
}

pub fn set_down() {
  change(it => _ = it.set_down())
  if @current.hand is not none { refuse() }
}

pub fn take_hint() {
  var given: Hint? = none
  change(it => given = it.take_hint())
  @hint = given
}

// The held pair shakes for as long as this runs.
pub action refuse() {
  restart if running

  await sleep(350ms)
}
