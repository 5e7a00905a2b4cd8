// Progress that's waiting to be saved, since storage was full.
import random
import test_tabs { BrowserTab, css, open_tab }
import ./catalog
import ./drafts { sample_code, sample_draft, titled_address }
import ./painting { open_draft }
import ./playing {
  advice, gauges, listed_titles, medals, open_muted, press_keys, solve_first_lesson,
  trays_and_notes,
}
import ./progress { Medal }
import ./storing { kept_aside, saved_text, store_text, stored_progress }

with test_tabs

const notice = "Your changes couldn't be saved on this device"

fn is_failing(tab: BrowserTab) -> Bool { tab.has_text(css("body"), notice) }

fn choose_lesson(tab: BrowserTab, lesson: Int) {
  tab.click("Puzzles")
  tab.click(css(".lesson:nth-child({lesson})"))
}

fn solve_with_hints(tab: BrowserTab, lesson: Int) {
  choose_lesson(tab, lesson)
  while tab.is_enabled("Hint") { tab.click("Hint") }
}

// Wins lesson 1's star while storage is full, and then frees it.
fn win_unsaved_star(tab: BrowserTab) {
  press_keys(tab, "a left up r enter")
  tab.set_storage_full(true)
  press_keys(tab, "b left down r enter")
  expect is_failing(tab)
  tab.set_storage_full(false)
}

test "once there's room, a tab saves what it had waiting, and keeps what another saved" {
  set_time_limit(120s)
  first = open_muted()
  win_unsaved_star(first)
  second = open_muted()
  solve_with_hints(second, 2)
  solve_with_hints(first, 3)
  expect not is_failing(first)
  for tab in [first, second] {
    expect medals(tab) == "1: star, 2: tick, 3: tick"
    tab.reload()
    expect medals(tab) == "1: star, 2: tick, 3: tick"
  }
}

test "just picking a pair up saves what was waiting, and doesn't list the puzzle as played" {
  tab = open_muted()
  win_unsaved_star(tab)
  choose_lesson(tab, 2)
  tab.press("a")
  expect not is_failing(tab) and stored_progress(tab).records.keys() == ["1"]
  tab.reload()
  expect medals(tab) == "1: star"
}

test "if both tabs played one puzzle, the better medal stands, and they share one game again" {
  set_time_limit(120s)
  first = open_muted()
  win_unsaved_star(first)
  second = open_muted()
  second.click("Hint")
  second.click("Start over")
  expect medals(first) == "1: star" and medals(second) == "1: tick"
  solve_with_hints(first, 2)
  expect medals(second) == "1: star, 2: tick"
    and advice(second) == "Both trays are full, with 1 hint."
  second.click("Start over")
  choose_lesson(first, 1)
  expect gauges(first) == "0 of 7, 0 of 8"
}

test "if both tabs played one puzzle, it gets the notes of both, and the trays that were waiting" {
  set_time_limit(120s)
  first = open_muted()
  first.set_storage_full(true)
  press_keys(first, "a left up r enter")
  expect is_failing(first)
  first.set_storage_full(false)
  second = open_muted()
  press_keys(second, "b left down r enter")
  expect trays_and_notes(second) == "3 of 7, 5 of 8 ???←↓↺"
  press_keys(first, "b escape")
  for _ in 0..2 {
    for tab in [first, second] {
      expect trays_and_notes(tab) == "4 of 7, 3 of 8 ←↓↺←↓↺"
      tab.reload()
    }
  }
}

test "damage that comes while a tab is waiting costs no medal, and is kept aside" {
  set_time_limit(120s)
  first = open_muted()
  win_unsaved_star(first)
  second = open_muted()
  solve_with_hints(second, 2)
  second.close()
  text = saved_text(first)
  damaged = text.replace(`"records"`, each(`"recorxs"`, `records"`))
  store_text(first, damaged, is_heard: each(true, false))
  choose_lesson(first, 3)
  first.press("a")
  first.reload()
  expect medals(first) == "1: star, 2: tick" and kept_aside(first) == damaged
}

test "a Finish and a title that were waiting are saved, and leave another tab's trays alone" {
  set_time_limit(120s)
  maker = open_draft(sample_draft())
  maker.set_storage_full(true)
  maker.click("Finish")
  maker.type("Title", "Te")
  maker.set_storage_full(false)
  player = open_tab(titled_address("Yours"))
  player.click("Hint")
  maker.click("Play")
  maker.press("b")
  player.reload()
  expect gauges(player) == "4 of 13, 3 of 12" and listed_titles(player) == ["Te"]
  expect stored_progress(player).records.get(sample_code)?.is_own == true
}

test "trays that were waiting don't undo a title that another tab has given" {
  set_time_limit(120s)
  (maker, player) = (open_draft(sample_draft()), open_tab("/?puzzle={sample_code}"))
  player.set_storage_full(true)
  player.click("Hint")
  player.set_storage_full(false)
  maker.click("Finish")
  maker.type("Title", "Tea")
  player.press("b")
  maker.click("Play")
  expect gauges(maker) == "4 of 13, 3 of 12" and listed_titles(maker) == ["Tea"]
}

// What one tab has done since it last moved with room to save.
data Owed { lesson: Int = 1, medals: Map<Int, Medal> = Map() }

fn make_random_move(tab: BrowserTab, lesson: Int, edit rng: random.Rng) {
  if tab.is_disabled("Hint") { return tab.click("Start over") }
  if lesson == 1 and tab.count(css(".pair")) == 0 and rng.chance(0.7) {
    return solve_first_lesson(tab)
  }

  if rng.chance(0.7) { tab.click("Hint") } else { press_keys(tab, "a escape") }
}

fn medal_on_show(tab: BrowserTab) -> Medal {
  if advice(tab) == "Both trays are full!" { return :solved_unaided }
  if advice(tab).starts_with("Both trays are full") { :solved } else { :unsolved }
}

test "any move with room saves every medal that its tab has won, and undoes no other tab's save" {
  set_time_limit(240s)
  var rng = random.new(each(0..4))
  tabs = [open_muted(), open_muted(), open_muted()]
  var owed = List.filled(tabs.size, Owed {}), is_full = true
  for _ in 0..30 {
    if rng.chance(0.3) { is_full = not is_full }
    for tab in tabs { tab.set_storage_full(is_full) }
    mover = rng.below(tabs.size)
    tab = tabs[mover]
    edit own = owed[mover]
    if rng.chance(0.3) {
      own.lesson = 1 + rng.below(3)
      choose_lesson(tab, own.lesson)
    }

    before = stored_progress(tab)
    make_random_move(tab, own.lesson, edit rng)
    edit best = own.medals.get_or_insert(own.lesson, :unsolved)
    if Int(medal_on_show(tab)) > Int(best) { best = medal_on_show(tab) }
    if is_full { continue }
    after = stored_progress(tab)
    expect not is_failing(tab)
    for lesson in 1..=3 {
      (key, name) = ("{lesson}", catalog.Name.lesson(lesson))
      if own.medals.get(lesson) is some(won) {
        expect Int(after.medal(name)) == max(Int(won), Int(before.medal(name)))
      } else {
        expect after.records.get(key) == before.records.get(key)
      }
    }

    own.medals = Map()
  }
}
