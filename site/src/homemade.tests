import ./drafts { ambiguous_draft, painted, painting_of, sample_draft, sample_painting }
import ./grid { Cell }
import ./samples { at }

fn fault_of(made: Draft) -> Fault? {
  if judge(made) is :faulty(fault) { fault } else { none }
}

fn fault_after(change: fn(edit Draft)) -> Fault? {
  var made = sample_draft()
  change(edit made)
  fault_of(made)
}

test "the sample is ready, and its answer is what was painted" {
  :ready(made) = judge(sample_draft()) else panic("the sample should be ready")
  expect made.puzzle.solution == [at(0, 1), at(1, 1, turn: 3), at(1, 3)]
  expect repainted(made.draft, made.puzzle.solution) == sample_draft()
}

test "a small change to the sample fails the check that it breaks" {
  expect fault_of(Draft(4)) == :too_few_pairs
  expect fault_after(it => it.paint(:left, Cell(2, 1), none)) == :broken_half(1, :left)
  expect fault_after(it => it.paint(:left, Cell(1, 0), none)) == :alike_halves(0)
  expect fault_after(it => it.paint(:left, Cell(3, 3), none)) == :alike_trays
  expect fault_after(it => it.put_pin(Cell(0, 3))) == :long_reach(2, :left)
  expect fault_after(it => it.set_plan(1, Plan { ..it.plans[1], slide: :mirror }))
    == :stray_pin(1, :right)

  expect fault_after(it => it.resize(3)) == :wrong_size(2, :left, 0)
}

test "the first check that fails is given, for the first pair that fails it" {
  cases: List<(Str, Str, Fault)> = [
    ("CCC ... ...", "CC. C.. ...", :too_few_pairs),
    ("BBB CC. C..", "BB. B.. CCC", :wrong_size(0, :left, 0)),
    ("AAA BBB ...", "AAA BB. ...", :wrong_size(1, :right, 2)),
    ("AAAA AAA. BBB. ....", "AAA. BB.. B... ....", :wrong_size(0, :left, 7)),
    ("AAA B.. ...", "AA. ..A BBB", :broken_half(0, :right)),
    ("AAA. BB.. .BB. ....", "AA.. A... .BB. BB..", :alike_halves(1)),
    ("AAA. .... BB.. B...", "AA.. ABBB .... ....", :broken_tray(:left)),
    ("AAA. BB.. B... ....", "AA.. A... .BBB ....", :broken_tray(:right)),
    (sample_painting.0, sample_painting.1, :no_pin(0)),
  ]

  for (left, right, fault) in cases { expect fault_of(painted(left, right)) == fault }
}

test "a pair needs both its steps and its turns, and a partner has a reach too" {
  expect fault_after(it => it.set_plan(1, Plan { ..it.plans[1], spin: none })) == :no_tie(1)
  expect fault_after(it => it.set_plan(2, Plan { pose: at(1, 3), slide: :shadow, spin: :along }))
    == :no_tie(2)

  var made = painted("AA.. ABB. .B.. ....", "AAAA BBB. .... ....")
  made.set_plan(0, Plan { pose: at(0, 0), slide: :mirror, spin: :along })
  expect fault_of(made) == :long_reach(0, :right)
}

test "if Blue turns the other way, there's another answer" {
  some(:another_answer(other)) = fault_of(ambiguous_draft()) else panic("it should fail check 6")
  expect painting_of(repainted(ambiguous_draft(), other))
    == ("BBA. BBA. BAA. CCCC", sample_painting.1)
}

test "a different pointer makes another answer, even on the same squares" {
  var made = painted("..A.. ..A.. BBA.. B.... .....", "..... AAAAA BBB.. ..... .....")
  made.set_plan(0, Plan { pose: at(2, 1), slide: :shadow, spin: :against })
  made.set_plan(1, Plan { pose: at(0, 2), slide: :shadow, spin: :against })
  some(:another_answer(other)) = fault_of(made) else panic("it should fail check 6")
  expect other == [at(2, 1, turn: 2), at(0, 2)]
  expect painting_of(repainted(made, other)) == painting_of(made)
}
