// The address says which puzzle is open, as in `?puzzle=3`, or is `?make` for the maker.
import router
import widgets/toasts
import ./catalog { LessonNumber, Level, Name }
import ./gestures
import ./making
import ./play
import ./saving
import ./strokes

pub const maker_address: Href = "?make"

pub live is_making = router.query("make") is not none and router.query("puzzle") is none

task follow_address {
  restart on router.query("puzzle"), @is_making

  if @is_making {
    strokes.forget()
    making.close_link()
    making.show_draft()
    return
  }

  code = router.query("puzzle") else ""
  name = Name.parse(code) else {
    if not code.is_empty() {
      toasts.show("That link doesn’t name a puzzle, so here’s another.")
    }

    router.replace(address_of(:lesson(saving.saved.next_lesson())))
    return
  }

  gestures.forget()
  play.open(name)
}

pub fn address_of(name: Name) -> Href { "?puzzle={name.code()}" }

pub fn open_surprise(level: Level) {
  router.push(address_of(:surprise(level, u32(Random.below(1_000_000)))))
}

// After the course, and after a daily or a homemade puzzle, the surprises go on for ever.
pub fn open_next() {
  match play.name {
    :lesson(number) if LessonNumber.of(number + 1) is some(next) =>
      router.push(address_of(:lesson(next)))
    :lesson(_) => open_surprise(:fiendish)
    :daily(_) | :homemade(_) => open_surprise(:tricky)
    :surprise(level, _) => open_surprise(level)
  }
}
