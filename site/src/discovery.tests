import ./samples { at }

fn signs(slide: ties.Slide, spin: ties.Spin, turn: grid.Turn = 0) -> Text {
  tie = Tie { slide, spin }
  Motion.all
    .map(motion => answers(tie, motion, at(1, 0, turn: turn), 5).map(it => it.sign).join(""))
    .join(" ")
}

expect signs(:shadow, :against) == "→ ↓ ↺"
expect signs(:mirror, :along) == "← ↓ ↻"
expect signs(:seesaw, :against) == "→ ↑ ↺"
expect signs(:rebel, :along) == "← ↑ ↻"
expect signs(:swap, :rolling) == "↓↻ → ↻"
expect signs(:crab, :along) == "↓ ← ↻"
expect signs(:shadow, :orbiting) == "→ ↓ ↺◎"
expect signs(:shadow, :orbiting, turn: 1) == "↑ → ↺◎"

expect summary(Tie { slide: :mirror, spin: :orbiting })
  == ("Changes its steps", "swings round its tray")

expect Motion.all.map(motion => "{motion.sign} {motion.words}")
  == ["→ Right", "↓ Down", "↻ Clockwise"]

expect Answer.all.map(answer => "{answer.sign} {answer.words}").join(", ")
  == "← left, → right, ↑ up, ↓ down, ↻ clockwise, ↺ counterclockwise, ◎ round the tray"
