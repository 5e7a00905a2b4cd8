import test_tabs { css, open_blank_tab, open_tab }
import ./playing { gauges, medals, press_keys, solve_first_lesson }
import ./storing { amber_in_place, damage_message, far_off_the_grid, first_lesson_with, store_text }

with test_tabs

test "a reload keeps the trays and the notes, and puts a held pair back" {
  tab = open_tab("/")
  press_keys(tab, "a left up r enter a down")
  tab.reload()
  expect gauges(tab) == "4 of 7, 3 of 8" and tab.texts(css(".answer")).join("") == "←↓↺???"
  press_keys(tab, "b left down r enter")
  expect gauges(tab) == "7 of 7, 8 of 8"
}

test "a reload doesn't wipe out a hint" {
  tab = open_tab("/")
  tab.click("Hint")
  tab.click("Start over")
  tab.reload()
  solve_first_lesson(tab)
  expect medals(tab) == "1: tick"
}

test "a medal outlasts other tabs' moves, and the next visit opens the next lesson" {
  set_time_limit(120s)
  (first, second, third) = (open_tab("/"), open_tab("/"), open_tab("/?puzzle=3"))
  solve_first_lesson(first)
  second.click("Start over")
  press_keys(second, "a left up r enter")
  third.click("Hint")
  first.visit("/")
  expect first.address() == "/?puzzle=2"
  expect medals(first) == "1: star"
}

test "a saved pair that doesn't fit is left on the shelf" {
  bad = each(amber_in_place, far_off_the_grid)
  tab = open_blank_tab()
  store_text(tab, first_lesson_with("{amber_in_place},{bad},{amber_in_place}"))
  tab.visit("/")
  expect gauges(tab) == "4 of 7, 3 of 8" and not tab.is_visible(damage_message)
}

test "a hint in one tab costs the star in another" {
  set_time_limit(120s)
  (first, second) = (open_tab("/"), open_tab("/"))
  first.click("Hint")
  second.click("Start over")
  solve_first_lesson(second)
  expect playing.advice(second) == "Both trays are full, with 1 hint."
  expect medals(second) == "1: tick"
}

test "a star outlasts a hint that's taken when playing again" {
  tab = open_tab("/")
  solve_first_lesson(tab)
  for label in ["Start over", "Hint", "Hint"] { tab.click(label) }
  expect medals(tab) == "1: star"
}

test "a tab that was left open doesn't wipe out the trays and notes from another" {
  set_time_limit(120s)
  (busy, idle) = (open_tab("/"), open_tab("/"))
  press_keys(busy, "a left up r enter")
  press_keys(idle, "b left")
  busy.reload()
  expect gauges(busy) == "4 of 7, 3 of 8" and busy.texts(css(".answer")).join("") == "←↓↺←??"
}

test "a puzzle's maker earns a tick for it, and keeps a star that was won before" {
  (before, played, after) = each(
    (Medal.unsolved, Medal.unsolved, Medal.unsolved),
    (Medal.unsolved, Medal.solved_unaided, Medal.solved_by_maker),
    (Medal.unsolved, Medal.solved, Medal.solved_by_maker),
    (Medal.solved, Medal.unsolved, Medal.solved),
    (Medal.solved, Medal.solved, Medal.solved_by_maker),
    (Medal.solved_unaided, Medal.solved_unaided, Medal.solved_unaided),
  )

  var saved = Progress {}
  saved.keep("1", Record { medal: before })
  saved.mark_own("1", Record {})
  expect saved.medal(:lesson(1)) == before
  saved.keep("1", Record { medal: played })
  expect saved.medal(:lesson(1)) == after
}
