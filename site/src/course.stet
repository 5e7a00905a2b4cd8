// The course, which brings in the ties a few at a time.
import ./ties { Slide, Spin, Tie }
import ./trays { Tray }

pub data Lesson { title: Text, trays: (Tray, Tray), ties: List<Tie> }

fn lesson(title: Str, trays: (Tray, Tray), steps_and_turns: [(Slide, Spin)]) -> Lesson {
  Lesson { title, trays, ties: steps_and_turns.map(((slide, spin)) => Tie { slide, spin }) }
}

pub const lessons: List<Lesson> = [
  lesson("Looking Glass", (:flag, :pebble), [(:mirror, :against), (:mirror, :against)]),
  lesson("Ups and Downs", (:pebble, :tile), [(:seesaw, :along), (:mirror, :against)]),
  lesson("Gears", (:boot, :cross), [(:shadow, :against), (:mirror, :along), (:seesaw, :against)]),
  lesson("Quite Contrary", (:cup, :stairs), [
    (:rebel, :along), (:rebel, :against), (:mirror, :against),
  ]),
  lesson("Across for Down", (:lemon, :dome), [
    (:swap, :against), (:swap, :along), (:seesaw, :along),
  ]),
  lesson("Heart and Home", (:heart, :house), [
    (:mirror, :against), (:swap, :along), (:rebel, :along), (:shadow, :against),
  ]),
  lesson("Crabwise", (:mushroom, :leaf), [
    (:crab, :along), (:seesaw, :against), (:crab, :against), (:mirror, :along),
  ]),
  lesson("Tumbleweed", (:cat, :ring), [
    (:shadow, :rolling), (:mirror, :rolling), (:swap, :against), (:rebel, :along),
  ]),
  lesson("Merry-Go-Round", (:ring, :heart), [
    (:shadow, :orbiting), (:seesaw, :along), (:mirror, :orbiting), (:crab, :against),
  ]),
  lesson("Pat Your Head", (:butterfly, :arch), [
    (:seesaw, :rolling), (:swap, :against), (:mirror, :along), (:rebel, :against), (:crab, :along),
  ]),
  lesson("Rub Your Belly", (:arch, :cat), [
    (:rebel, :orbiting), (:mirror, :against), (:swap, :rolling), (:seesaw, :along),
    (:shadow, :orbiting),
  ]),
  lesson("All at Once", (:fox, :oak), [
    (:shadow, :rolling), (:mirror, :orbiting), (:seesaw, :against), (:rebel, :along),
    (:swap, :against), (:crab, :along),
  ]),
]
