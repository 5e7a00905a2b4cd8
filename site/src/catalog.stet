// Names every puzzle there is. The same name always deals the same puzzle, so it can be shared.
import random { Rng }
import time
import ./course { lessons }
import ./dealer { Recipe }
import ./homemade { Homemade }
import ./puzzle { Puzzle }
import ./ties { Slide, Spin, Tie }
import ./trays { Tray }

// Some trays and ties go badly together, so a recipe that keeps failing is traded for another.
const attempts_per_recipe = 200
const most_recipes = 200

pub table Level | title: Str | size: Int | pairs: Int {
  gentle        | "Gentle"   | 4         | 3
  tricky        | "Tricky"   | 5         | 4
  fiendish      | "Fiendish" | 6         | 6
}

// Lessons are numbered from 1.
pub type LessonNumber = Int where 1 <= it <= lessons.size

pub type Name =
  | lesson(LessonNumber)
  | daily(time.Date)
  | surprise(level: Level, seed: u32)
  | homemade(Homemade)

// How a name is written in the page's address.
pub fn Name.code(self) -> Text {
  match self {
    :lesson(number) => "{number}"
    :daily(date) => "{date}"
    :surprise(level, seed) => "{level.name}-{seed}"
    :homemade(made) => made.code()
  }
}

// How it's written in what's saved, which is the same under any title.
pub fn Name.key(self) -> Text {
  if self is :homemade(made) { made.key() } else { @code() }
}

pub fn Name.parse(code: Str) -> Name? {
  if code.to_int() is some(number) { return :lesson(try LessonNumber.of(number)) }
  if time.Date.parse(code) is some(date) { return :daily(date) }
  if Homemade.parse(code) is some(made) { return :homemade(made) }
  (level, some(seed)) = code.cut('-') else return none
  :surprise(try Level.from_name(level), try u32.of(try seed.to_int()))
}

pub fn Name.title(self) -> Text {
  match self {
    :lesson(number) => "{number}. {lessons[number - 1].title}"
    :daily(date) => "Daily puzzle, {date}"
    :surprise(level, seed) => "{level.title} no. {seed}"
    :homemade(made) => made.title?.text() else "A homemade puzzle"
  }
}

pub fn Name.puzzle(self) -> Puzzle {
  match self {
    :lesson(number) => deal(number, _ => lesson_recipe(lessons[number - 1]))
    :daily(date) => deal(daily_seed(date), rng => random_recipe(:tricky, edit rng))
    :surprise(level, seed) => deal(seed, rng => random_recipe(level, edit rng))
    :homemade(made) => made.puzzle
  }
}

fn deal(seed: Int, next_recipe: fn(edit Rng) -> Recipe) -> Puzzle {
  var rng = random.new(seed)
  for _ in 0..most_recipes {
    recipe = next_recipe(edit rng)
    if dealer.deal(recipe, edit rng, attempts_per_recipe) is some(dealt) { return dealt }
  }

  panic("no recipe gave a puzzle")
}

// It's negative so that no surprise is the same as a daily puzzle.
fn daily_seed(date: time.Date) -> Int {
  -(Int(date.year) * 10_000 + Int(date.month) * 100 + Int(date.day))
}

fn lesson_recipe(lesson: course.Lesson) -> Recipe {
  (left, right) = lesson.trays
  Recipe { size: left.size(), left: left.cells(), right: right.cells(), ties: lesson.ties }
}

fn random_recipe(level: Level, edit rng: Rng) -> Recipe {
  chosen = rng.sample(Tray.all.filter(tray => tray.size() == level.size), 2)
  drawn_ties = rng.sample(ties_for(level), level.pairs)
  Recipe { size: level.size, left: chosen[0].cells(), right: chosen[1].cells(), ties: drawn_ties }
}

// A gentle puzzle has no partner that tumbles or swings.
pub fn ties_for(level: Level) -> List<Tie> {
  var allowed = List<Tie>()
  for slide in Slide.all {
    for spin in Spin.all {
      if level == :gentle and spin is :rolling | :orbiting { continue }
      if not ties.only_copies(slide, spin) { allowed.push(Tie { slide, spin }) }
    }
  }

  allowed
}
