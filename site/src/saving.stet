// Keeps progress in the browser, through damage, refused saves and other tabs' saves.
import json
import storage
import ./catalog { Name }
import ./game { Game }
import ./homemade { Homemade }
import ./play
import ./progress { Progress, Record, Waiting }
import ./rescue
import ./titles { Title }

const storage_key = "two-trays-progress"

// This does all the writing, and keeps damaged text aside when it saves over it. The game has to
// hear of another tab's save at once, even in the middle of `read_again`, so it's called from here.
live slot = storage.slot(
  storage_key,
  Progress {},
  from_text: rescue.undamaged,
  on.outside_change: play.catch_up(),
)

// The slot reads all of its text or none, and stops reading it after a save that was refused.
live is_slot_behind = @slot.is_unreadable or @slot.has_failed

// So this follows the same text, for those times. Nothing is written through it.
live stored_text = storage.slot(
  storage_key,
  json.encode(Progress {}),
  from_text: as_written,
  on.outside_change: if @is_slot_behind { play.catch_up() },
)

fn as_written(text: Str) -> Text? { Text(text) }

// What's in the browser's storage. It's only read a second time if the slot may have missed it.
type Stored = same_as_slot | whole(Progress) | damaged

live stored: Stored = if not @is_slot_behind {
  :same_as_slot
} else if rescue.undamaged(@stored_text.value) is some(found) {
  :whole(found)
} else {
  :damaged
}

// This lasts until a move has been saved.
pub live is_damaged = @stored is :damaged

var waiting = Waiting {}

// All the progress that this tab knows of: its own copy, which has whatever it couldn't save,
// together with whatever can be read of what's stored.
pub live saved = {
  var all = @slot.value
  match @stored {
    :same_as_slot => {}
    :whole(found) => all.take_in(found, @waiting)
    :damaged =>
      all.take_in(rescue.readable_records(@stored_text.value, known: @slot.value), @waiting)
  }

  all
}

// A tab that was frozen hasn't heard what the others saved meanwhile, so each change starts here.
pub fn read_again() {
  @slot.read_again()
  @stored_text.read_again()
}

// Saves a move that has changed a puzzle's record. One that's played under a title is listed by it.
pub fn keep_move(name: Name, before: Record, after: Record) {
  key = name.key()
  title: Title? = if name is :homemade(made) { made.title } else { none }
  (sets_trays, sets_title) = (after.placement != before.placement, title is not none)
  save(key, sets_trays: sets_trays, sets_title: sets_title, all => {
    all.keep(key, after)
    if sets_title { all.set_title(key, title) }
  })
}

// Lists a puzzle that has just been made, and rules out its star.
pub fn mark_own(made: Homemade) {
  read_again()
  key = made.key()
  save(key, all => all.mark_own(key, Record.of(Game(made.puzzle))))
}

pub fn set_title(made: Homemade, title: Title?) {
  read_again()
  key = made.key()
  save(key, sets_title: true, all => all.set_title(key, title))
}

// Tries again to save what storage refused, if there's anything.
pub fn retry() {
  if @slot.has_failed { write(@saved) }
}

// Changes one puzzle's record. Trays or a title that the change sets are waiting until storage has
// taken them, and no other tab's replace them meanwhile.
fn save(
  key: Str,
  sets_trays: Bool = false,
  sets_title: Bool = false,
  make_change: fn(edit Progress),
) {
  var all = copy @saved
  make_change(edit all)
  if sets_trays { @waiting.trays.add(key) }
  if sets_title { @waiting.titles.add(key) }
  write(all)
}

// The slot's own `change` won't do, since once it has failed and another tab has saved, it always
// fails.
fn write(all: Progress) {
  @slot.set(all)
  if not @slot.has_failed { @waiting = Waiting {} }
}
