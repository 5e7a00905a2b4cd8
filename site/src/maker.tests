// Pins, ties and the advice.
import test_tabs { BrowserTab, css }
import ./drafts { large_code, painted, sample_draft, sample_painting }
import ./kit
import ./painting {
  click_square, draft_key, grids, make_sample, marked, open_draft, open_maker, paint, pin_at,
}
import ./paints { Paint }
import ./playing { medals, solve_first_lesson }

with test_tabs

const ready = "The draft is ready!"

fn pins(tab: BrowserTab, side: kit.Side) -> List<Text> {
  Paint.all[..3].map(color => pin_at(tab, side, color))
}

test "the sample is ready, and its partners' pins show where the ties put them" {
  set_time_limit(120s)
  tab = open_maker()
  make_sample(tab)
  expect grids(tab) == sample_painting
  expect pins(tab, :left) == ["2,1 up", "2,2 left", "4,2 up"]
  expect pins(tab, :right) == ["3,1 up", "2,3 right", "1,2 up"]
  expect playing.advice(tab) == ready and marked(tab) == []
  expect tab.texts(css(".tie-words"))[1] == "Swaps across for down, swings round its tray."
}

fn expect_fault(tab: BrowserTab, words: Str, culprits: [Paint]) {
  expect playing.advice(tab).starts_with(words) and marked(tab) == culprits
  tab.click("Undo")
  expect playing.advice(tab) == ready and marked(tab) == []
}

test "each change to the sample fails its check, and one Undo makes it ready again" {
  set_time_limit(120s)
  tab = open_draft(sample_draft())
  tab.click("Eraser")
  click_square(tab, :left, 2, 3)
  expect_fault(tab, "Blue’s piece is in parts.", [:blue])
  click_square(tab, :left, 1, 2)
  expect_fault(tab, "Amber’s piece has its partner’s shape.", [:amber])
  click_square(tab, :left, 4, 4)
  expect_fault(tab, "The trays have the same shape.", [])
  tab.click("Pin")
  click_square(tab, :left, 4, 1)
  expect_fault(tab, "Coral’s piece reaches too far.", [:coral])
  tab.click("Blue")
  tab.type("Steps", "Trades left for right")
  expect pin_at(tab, :right, :blue) == "3,3 right"
  expect_fault(tab, "Blue’s pin is off its partner.", [:blue])
  expect tab.value("Steps") == "swap"
}

test "a tap on a pin turns it, and painting over it takes it away" {
  set_time_limit(120s)
  tab = open_draft(sample_draft())
  tab.click("Pin")
  click_square(tab, :left, 4, 2)
  expect pin_at(tab, :left, :coral) == "4,2 right" and pin_at(tab, :right, :coral) == "1,2 left"
  tab.click("Amber")
  click_square(tab, :left, 4, 2)
  tab.click("Coral")
  click_square(tab, :left, 4, 2)
  expect pin_at(tab, :left, :coral) == "none" and pin_at(tab, :right, :coral) == "none"
  expect playing.advice(tab).starts_with("Coral needs a pin.") and tab.is_disabled("Turn pointer")
}

test "every tie can be chosen, but not a partner that only copies" {
  tab = open_draft(sample_draft())
  expect tab.count(css("option:enabled")) == 9 and tab.count(css("[value=shadow]:disabled")) == 1
  tab.type("Turns", "tumbles as it goes")
  expect tab.count(css("option:enabled")) == 10
  tab.type("Steps", "Copies every step")
  expect tab.count(css("option:enabled")) == 9 and tab.count(css("[value=along]:disabled")) == 1
}

test "the draft outlasts a change of size, a reload and other puzzles, and damage costs only it" {
  set_time_limit(120s)
  tab = open_draft(sample_draft())
  tab.click("3 by 3")
  expect grids(tab) == ("AAB ABB ABB", "CCC BBB AAA") and pin_at(tab, :left, :coral) == "none"
  expect_fault(tab, "Coral’s piece has 0 squares.", [:coral])
  tab.reload()
  tab.visit("/?puzzle=1")
  solve_first_lesson(tab)
  tab.visit("/?puzzle={large_code()}")
  tab.click("Hint")
  tab.click("Puzzles")
  tab.click("Make a puzzle")
  expect grids(tab) == sample_painting and playing.advice(tab) == ready
  expect pins(tab, :left) == ["2,1 up", "2,2 left", "4,2 up"]
  tab.store(:local, draft_key, each("rubbish", `{"size":9}`, `{"size":4,"squares":[],"plans":[]}`))
  tab.reload()
  expect grids(tab) == (".... .... .... ....", ".... .... .... ....")
  expect tab.count(css(".damage")) == 0
  expect medals(tab) == "1: star"
}

test "Show another displays a second answer, and leaves the draft as it was" {
  set_time_limit(120s)
  tab = open_draft(sample_draft())
  expect not tab.is_visible("Show another")
  tab.click("Blue")
  tab.type("Turns", "turns the other way")
  expect playing.advice(tab).starts_with("There’s more than one answer.") and marked(tab) == []
  saved = tab.stored(:local, draft_key)
  tab.click("Show another")
  expect grids(tab) == ("BBA. BBA. BAA. CCCC", sample_painting.1)
  expect playing.advice(tab).starts_with("Here’s another answer.")
  if each(true, false) { tab.click("Back to the draft") } else { click_square(tab, :left, 1, 4) }
  expect grids(tab) == sample_painting and tab.stored(:local, draft_key) == saved
  tab.click("Show another")
  tab.click("Undo")
  expect grids(tab) == sample_painting and playing.advice(tab) == ready
}

test "Tie them for me names a pair that can't be joined, and ties a painting that can be" {
  set_time_limit(120s)
  tab = open_maker()
  expect tab.is_disabled("Tie them for me")
  paint(tab, ("BBB. .AA. .AA. ....", "AAA. BBB. .B.. ...."))
  saved = tab.stored(:local, draft_key)
  tab.click("Tie them for me")
  expect playing.advice(tab).starts_with("No tie can join Amber’s halves.")
  expect marked(tab) == [:amber] and tab.stored(:local, draft_key) == saved
  tab.click("Clear")
  expect playing.advice(tab).starts_with("Paint at least two pairs.")
  tab.click("3 by 3")
  paint(tab, ("AAA BBB BB.", "AA. ABB .BB"))
  tab.click("Tie them for me")
  expect playing.advice(tab) == "{ready} The left tray packs only one way by itself."
  expect grids(tab) == ("AAA BBB BB.", "AA. ABB .BB") and tab.count(css(".placed-pin")) == 4
  tab.click("Undo")
  expect grids(tab) == ("AAA BBB BB.", "AA. ABB .BB") and tab.count(css(".placed-pin")) == 0
}

test "Tie them for me says when it finds nothing, and the advice names either tray or both" {
  (left, right, words) = each(
    ("..... BBB.. AAAAA ..... .....", "..... BB... BAAA. ..... .....", "Nothing was found"),
    ("AA. ABB .BB", "AAA BBB BB.", "{ready} The right tray packs only one way by itself."),
    ("AAAA BB.. B... ....", "AAA. .ABB ...B ...B", "by itself, and so does the right tray."),
  )

  tab = open_draft(painted(left, right))
  tab.click("Tie them for me")
  expect playing.advice(tab).contains(words)
  expect tab.is_enabled("Undo") == playing.advice(tab).starts_with(ready)
}

test "the help explains making, and promises a second packing only of puzzles that are dealt" {
  tab = open_maker()
  tab.click("Help")
  expect tab.texts(css("dialog li b")).has("Tie them for me")
  tab.click("Keys")
  expect tab.has_text(css("dialog dl"), "Turn the pointer right")
  tab.visit("/?puzzle={drafts.sample_code}")
  tab.click("Help")
  expect tab.has_text(css("dialog"), "Unless the puzzle is homemade, each tray by itself can be")
  tab.click("Make a puzzle of your own")
  expect tab.has_text(css("dialog ol"), "A tray may pack only one way by itself")
}

test "random use never breaks the maker" {
  set_time_limit(120s)
  open_draft(each(sample_draft(), drafts.ambiguous_draft())).run_random_steps(60)
}
