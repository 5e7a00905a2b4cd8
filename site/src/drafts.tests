// The drafts, titles and links that several tests use. A painting has a word for each row, and a
// dot for a blank.
import random { Rng }
import ./checks
import ./draft { Color, Draft, GridSize, Plan }
import ./grid { Cell }
import ./kit { Side }
import ./link
import ./samples { at }
import ./titles { Entry, Title }
import ./tying

pub const sample_painting = ("AAB. ABB. ABB. CCCC", "CCCC BBBC AAAC ....")

pub const large_painting =
  ("E....B EAABBB EADDDC EADCCC .FFCC. ..FF..", ".EEEE. FFACEB FAACBB FDDCBB ..DD.. ..DD..")

pub const sample_plans: List<Plan> = [
  Plan { pose: at(0, 1), slide: :seesaw, spin: :along },
  Plan { pose: at(1, 1, turn: 3), slide: :swap, spin: :orbiting },
  Plan { pose: at(1, 3), slide: :seesaw, spin: :against },
]

pub fn painted(left: Str, right: Str) -> Draft {
  var made = Draft(left.words().list().size)
  for pair in 0..6 {
    for cell in grid.drawn(left, mark: "ABCDEF"[pair]) { made.paint(:left, cell, pair) }
    for cell in grid.drawn(right, mark: "ABCDEF"[pair]) { made.paint(:right, cell, pair) }
  }

  made
}

pub fn painting_of(made: Draft) -> (Text, Text) { (drawing(made, :left), drawing(made, :right)) }

fn drawing(made: Draft, side: Side) -> Text {
  letters = made.grid().map(cell => "{Char("ABCDEF."[made.color_at(side, cell) else 6])}")
  letters.chunks(made.size).map(row => row.join("")).join(" ")
}

pub fn sample_draft() -> Draft {
  var made = painted(sample_painting.0, sample_painting.1)
  for pair, plan in sample_plans { made.set_plan(pair, plan) }
  made
}

// The sample, except that Blue turns the other way.
pub fn ambiguous_draft() -> Draft {
  var made = sample_draft()
  made.set_plan(1, Plan { ..made.plans[1], spin: :against })
  made
}

// A painting that passes checks 1 to 4. Its halves are grown at random, each from a square that's
// beside those before it.
pub fn random_painting(edit rng: Rng) -> Draft {
  loop {
    size = rng.between(3, 6)
    pairs = rng.between(2, min(2 * size - 4, 6))
    for _ in 0..20 {
      var made = Draft(size)
      for side in Side.all {
        for pair in 0..pairs { grow(edit made, side, pair, edit rng) }
      }

      if checks.paint_fault(made) is none { return made }
    }
  }
}

fn grow(edit made: Draft, side: Side, pair: Color, edit rng: Rng) {
  for _ in 0..rng.between(3, 6) {
    half = made.half(pair, side)
    near = if half.is_empty() { made.tray(side) } else { half }
    free = made.grid().filter(cell => {
      made.color_at(side, cell) is none
        and (near.is_empty() or near.any(it => (it.x - cell.x).abs() + (it.y - cell.y).abs() == 1))
    })

    made.paint(side, rng.choice(free) else return, pair)
  }
}

pub const sample_code = "made-vL1dCa8PaQYoojGIaZF0t5wxXRlbQK2ed5j268ws0GVbJNaUJ9TNxJA"

// These solve the sample.
pub const sample_keys = "a left enter b shift+r enter c down down enter"

// A link to the large painting.
pub fn large_code() -> Text {
  var rng = random.new(0)
  outcome = tying.tie_up(painted(large_painting.0, large_painting.1), edit rng, () => true)
  if outcome is :tied(made) { made.code() } else { panic("it should be tied") }
}

// The title that the box gives when this is pasted into it.
pub fn typed(text: Str) -> Title? { Entry(text.char_list(), []).title() }

// Between them, these have marks, joiners, a variation selector and a flag's tags.
pub const odd_titles: List<Text> = [
  "x",
  "Gran’s teapot",
  "<b>Tea & cake?</b> #1",
  "Zoë’s 茶 🍵 100%",
  "Zoe\u{308}  +  two\u{a0}spaces",
  "می\u{200c}خواهم",
  "नमस्ते",
  "👩\u{200d}👩\u{200d}👧 ❤\u{fe0f}",
  "🏴\u{e0067}\u{e0062}\u{e0077}\u{e006c}\u{e0073}\u{e007f}",
  `}"1":{}\`,
  "🍵".repeat(24),
  "\u{e01ef}".repeat(23) + "𒐫",
]

pub fn titled_address(title: Str) -> Text {
  "/?puzzle={sample_code}{link.write_title(typed(title))}"
}
