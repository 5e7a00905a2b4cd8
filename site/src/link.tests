import random
import ./board { Board }
import ./brute_force { count_answers }
import ./catalog { Name }
import ./drafts { ambiguous_draft, odd_titles, random_painting, sample_code, sample_draft, typed }
import ./homemade { Homemade }
import ./tying

// If this fails, mend the code, and don't record its new answer.
test "the sample's code is as it was first released" {
  expect write(sample_draft()) == sample_code and read(sample_code) == sample_draft()
}

test "any ready draft's code names its puzzle" (seed: u32) {
  set_time_limit(120s)
  var rng = random.new(seed)
  painting = random_painting(edit rng)
  if tying.tie_up(painting, edit rng, () => true) is :tied(made) {
    expect Name.parse(made.code()) == :homemade(made)
  }
}

test "a tie that's left over from a color that was erased doesn't change the code" {
  var untidy = sample_draft()
  untidy.set_plan(4, Plan { slide: :crab, spin: :rolling })
  expect homemade.judge(untidy) is :ready(made) and made.code() == sample_code
  expect Homemade.parse(write(untidy)) is none
}

test "a draft that fails a check can be written, but its code names no puzzle" {
  for made in [ambiguous_draft(), Draft(3)] {
    expect read(write(made)) == made and Name.parse(write(made)) is none
  }
}

test "a code that's cut short or added to names no puzzle" {
  for end in 0..sample_code.size { expect Name.parse(sample_code[..end]) is none }
  expect Name.parse(sample_code + "a".repeat(each(1, 5000))) is none
}

test "a code with any one character changed names no puzzle, or one with just one answer" {
  set_time_limit(120s)
  var opened = 0
  for at in 0..sample_code.size {
    for point in 0..256 {
      code = "{sample_code[..at]}{Char(u8(point))}{sample_code[at + 1..]}"
      name = Name.parse(code) else continue
      expect name.code() == code and count_answers(Board(name.puzzle())) == 1
      opened += 1
    }
  }

  // Some changes give another pin or tie that works as well.
  expect opened > sample_code.size
}

test "any text at all can be read" (text: Text) { _ = (read(text), read_title(text)) }

// If this fails, mend the code, and don't record its new answer.
test "a title's code is as it was first released" {
  code = "-AKJtM800ts0Yz90PdaP200KLjP200NhnU200"
  expect write_title(typed("Zoë’s 茶 🍵!")) == code and read_title(code)?.text() == "Zoë’s 茶 🍵!"
}

test "a code names its puzzle and its title" {
  for text in odd_titles {
    code = sample_code + write_title(typed(text))
    name = Name.parse(code) else panic("it should open")
    expect name.title() == text and name.code() == code and name.key() == sample_code
  }
}

test "a code with a title that the box wouldn't give names no puzzle" {
  forged = each(
    // 25 letters
    "-PlfRJ700lfRJ700lfRJ700lfRJ700lfRJ700lfRJ700lfRJ700lfRJ700lfRJ700lfRJ700lfRJ700lfRJ700Z100000",
    "-48SGk800pfRJ700",  // A space first
    "-4G09c7007daP200",  // A space last
    "-33Lkk000a100000",  // Two lines
    "-3BJB81A0a100000",  // A right-to-left override
    "-2Z100000",         // A zero
    "-1J820000",         // Nothing to see
    "-2BXEEF51",         // Half of a surrogate pair
    "-0",                // Nothing
  )

  expect Name.parse(sample_code + forged) is none
}

test "a title that's cut short or added to names no puzzle" {
  title = write_title(typed(each("Gran’s teapot", "🍵".repeat(24))))
  for end in 1..title.size { expect Name.parse(sample_code + title[..end]) is none }
  expect Name.parse(sample_code + title + each("0", "0".repeat(7), "a".repeat(5000))) is none
}

test "a title's code with any one character changed gives no title, or one that can be typed" {
  code = write_title(typed("a 🍵"))
  for at in 0..code.size {
    for point in 0..256 {
      title = read_title("{code[..at]}{Char(u8(point))}{code[at + 1..]}") else continue
      expect typed(title.text()) == title
    }
  }
}
