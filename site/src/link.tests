import random
import ./board { Board }
import ./catalog { Name }
import ./drafts { ambiguous_draft, random_painting, sample_code, sample_draft }
import ./fairness
import ./homemade { Homemade }
import ./tying

// If this fails, mend the code, and don't record its new answer.
test "the sample's code is as it was first released" {
  expect write(sample_draft()) == sample_code and read(sample_code) == sample_draft()
}

test "any ready draft's code names its puzzle" (seed: u32) {
  set_time_limit(120s)
  var rng = random.new(seed)
  painting = random_painting(edit rng)
  if tying.tie_up(painting, edit rng, () => true) is :tied(made) {
    expect Name.parse(made.code()) == :homemade(made)
  }
}

test "a tie that's left over from a color that was erased doesn't change the code" {
  var untidy = sample_draft()
  untidy.set_plan(4, Plan { slide: :crab, spin: :rolling })
  expect homemade.judge(untidy) is :ready(made) and made.code() == sample_code
  expect Homemade.parse(write(untidy)) is none
}

test "a draft that fails a check can be written, but its code names no puzzle" {
  for made in [ambiguous_draft(), Draft(3)] {
    expect read(write(made)) == made and Name.parse(write(made)) is none
  }
}

test "a code that's cut short or added to names no puzzle" {
  for end in 0..sample_code.size { expect Name.parse(sample_code[..end]) is none }
  expect Name.parse(sample_code + "a".repeat(each(1, 5000))) is none
}

test "a code with any one character changed names no puzzle, or one with just one answer" {
  set_time_limit(120s)
  var opened = 0
  for at in 0..sample_code.size {
    for point in 0..256 {
      code = "{sample_code[..at]}{Char(u8(point))}{sample_code[at + 1..]}"
      name = Name.parse(code) else continue
      expect name.code() == code and fairness.count_answers(Board(name.puzzle())) == 1
      opened += 1
    }
  }

  // Some changes give another pin or tie that works as well.
  expect opened > sample_code.size
}

test "any text at all can be read" (text: Text) { _ = read(text) }
