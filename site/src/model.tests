// Plays the real game beside a plain one, mostly for what the claims leave out: Undo after several
// steps, what's seen on each square, the gauges, and saving as JSON.
import json
import random
import ./brute_force { every_pose }
import ./catalog { LessonNumber, Name }
import ./course
import ./discovery { Motion }
import ./game { Game, Hand, Trial }
import ./grid { Cell, Pose }
import ./kit { Placement, Side }
import ./progress { Progress, Record }
import ./puzzle { Puzzle }

type Coordinate = Int where -1 <= it <= 6

// A random pose seldom fits, so `place` picks a pair up and sets it down in one of those that do.
type Move =
  | pick_up(pair: u8, side: Side)
  | move_to(x: Coordinate, y: Coordinate)
  | turn(quarters: i8)
  | place(pair: u8, choice: u8)
  | set_down
  | shelve
  | put_back
  | hint
  | start_over
  | undo
  | reload

data Model {
  dealt: Puzzle,
  placement: Placement,
  earlier: List<Placement> = [],
  hand: Hand? = none,
  tried: Set<Trial> = Set(),
  hints_taken: Int = 0,
}

// The pair that's lying on a square, unless that's the one that has been lifted.
fn Model.lying_on(self, side: Side, cell: Cell) -> Int? {
  for pair, place in @placement {
    pose = place else continue
    if @hand?.pair != pair and @dealt.kit.cells(pair, side, pose).has(cell) { return pair }
  }

  none
}

fn Model.clashes(self, held: Hand, side: Side) -> List<Cell> {
  @dealt.kit.cells(held.pair, side, held.pose)
    .filter(cell => not @dealt.kit.tray(side).has(cell) or @lying_on(side, cell) is not none)
}

fn Model.fits(self, held: Hand) -> Bool { Side.all.all(side => @clashes(held, side).is_empty()) }

fn Model.advance_to(edit self, take placement: Placement) {
  if placement != @placement { @earlier.push(@placement) }
  @placement = placement
  @hand = none
}

fn Model.put(edit self, pair: Int, place: Pose?) {
  var placement = @placement
  placement[pair] = place
  @advance_to(placement)
}

fn Model.let_go(edit self) {
  held = @hand else return
  @put(held.pair, if @fits(held) { held.pose } else { none })
}

fn Model.pick_up(edit self, pair: Int, side: Side) {
  if @hand is some(held) and held.pair == pair {
    @hand = Hand { ..held, side }
    return
  }

  @let_go()
  if @placement.all(place => place is not none) { return }
  middle = (@dealt.kit.size - 1) / 2
  pose = @placement[pair] else @pose_with(pair, side, Pose { pin: Cell(middle, middle) })
  @hand = Hand { pair, side, pose }
}

// Finds the pose that puts one half at `half`, by trying them all.
fn Model.pose_with(self, pair: Int, side: Side, half: Pose) -> Pose {
  every_pose(@dealt.kit.size).first_where(pose => @dealt.kit.half_pose(pair, side, pose) == half)
    else panic("no pose puts the half there")
}

fn Model.move_to(edit self, x: Int, y: Int) {
  held = @hand else return
  last = @dealt.kit.size - 1
  turn = @dealt.kit.half_pose(held.pair, held.side, held.pose).turn
  pin = Cell(max(0, min(x, last)), max(0, min(y, last)))
  pose = @pose_with(held.pair, held.side, Pose { pin, turn })
  if pose.pin.x != held.pose.pin.x { @tried.add(Trial { pair: held.pair, motion: :across }) }
  if pose.pin.y != held.pose.pin.y { @tried.add(Trial { pair: held.pair, motion: :down }) }
  @hand = Hand { ..held, pose }
}

fn Model.turn(edit self, quarters: Int) {
  held = @hand else return
  half = @dealt.kit.half_pose(held.pair, held.side, held.pose)
  turned = Pose { pin: half.pin, turn: (half.turn + quarters).floor_mod(4) }
  @hand = Hand { ..held, pose: @pose_with(held.pair, held.side, turned) }
  @tried.add(Trial { pair: held.pair, motion: :turn })
}

fn Model.hint(edit self) {
  if @hand?.pair is some(pair) and @placement[pair] == @dealt.solution[pair] { @hand = none }
  @let_go()
  wrong = List
    .filled_by(@placement.size, pair => pair)
    .filter(pair => @placement[pair] != @dealt.solution[pair])

  first = wrong.first() else return
  match wrong.first_where(pair => @placement[pair] is not none) {
    some(pair) => @put(pair, none)
    none => @put(first, @dealt.solution[first])
  }

  @hints_taken += 1
}

fn play(move: Move, name: Name, edit real: Game, edit model: Model) {
  match move {
    :pick_up(pair, side) => {
      real.pick_up(Int(pair) % model.placement.size, side)
      model.pick_up(Int(pair) % model.placement.size, side)
    }
    :move_to(x, y) => {
      real.move_to(Cell(x, y))
      model.move_to(x, y)
    }
    :turn(quarters) => {
      real.turn(quarters)
      model.turn(quarters)
    }
    :place(pair, choice) => {
      play(:pick_up(pair, :left), name, edit real, edit model)
      held = model.hand else return
      poses = every_pose(model.dealt.kit.size).filter(pose => model.fits(Hand { ..held, pose }))
      if poses.is_empty() { return }
      to = poses[Int(choice) % poses.size]
      for part in [
        Move.move_to(to.pin.x, to.pin.y),
        :turn(i8(to.turn - held.pose.turn)),
        :set_down,
      ] {
        play(part, name, edit real, edit model)
      }
    }
    :set_down => {
      fits = model.hand is some(held) and model.fits(held)
      expect real.set_down() == fits
      if fits { model.let_go() }
    }
    :shelve => {
      real.shelve()
      if model.hand?.pair is some(pair) { model.put(pair, none) }
    }
    :put_back => {
      real.put_back()
      model.hand = none
    }
    :hint => {
      _ = real.take_hint()
      model.hint()
    }
    :start_over => {
      real.clear()
      model.advance_to(List.filled(model.placement.size, none))
    }
    :undo => {
      real.undo()
      if model.hand is none and model.earlier.pop() is some(placement) {
        model.placement = placement
      }

      model.hand = none
    }
    :reload => {
      real = reloaded(real, name)
      model.hand = none
      model.earlier.clear()
    }
  }
}

fn reloaded(real: Game, name: Name) -> Game {
  var saved = Progress {}
  saved.keep(name.key(), Record.of(real))
  (json.try_decode<Progress>(json.encode(saved)) else panic("it should read back")).resume(name)
}

fn expect_alike(real: Game, model: Model) {
  is_solved = model.placement.all(place => place is not none)
  expect real.board.puzzle == model.dealt and real.board.placement == model.placement
  expect real.hand == model.hand and real.hints_taken == model.hints_taken
  expect real.can_undo() == (model.hand is not none or not model.earlier.is_empty())
  for pair, place in model.placement {
    expect real.pose_of(pair) == if model.hand?.pair == pair { model.hand?.pose } else { place }
    for motion in Motion.all {
      expect real.knows(pair, motion) == (is_solved or model.tried.has(Trial { pair, motion }))
    }
  }

  for side in Side.all {
    tray = model.dealt.kit.tray(side)
    lifted = model.hand.map(held => model.dealt.kit.cells(held.pair, side, held.pose)) else []
    expect real.filled(side) == tray.count(cell => model.lying_on(side, cell) is not none)
    expect real.clashes(side) == (model.hand.map(held => model.clashes(held, side)) else [])
    for cell in tray + lifted {
      seen = if lifted.has(cell) { model.hand?.pair } else { model.lying_on(side, cell) }
      expect real.pair_at(side, cell) == seen
    }
  }
}

fn expect_agreement(name: Name, moves: [Move]) {
  dealt = name.puzzle()
  var real = Game(dealt)
  var model = Model { dealt, placement: List.filled(dealt.solution.size, none) }
  for move in moves {
    play(move, name, edit real, edit model)
    expect_alike(real, model)
  }

  while real.can_undo() {
    play(:undo, name, edit real, edit model)
    expect_alike(real, model)
  }
}

test "a game agrees with a plain one" (lesson: LessonNumber, moves: List<Move>) {
  set_time_limit(120s)
  expect_agreement(:lesson(lesson), moves)
}

// Generated lists are short, and seldom steer a pair that they've picked up.
test "so does a long and busy game" (seed: u32) {
  set_time_limit(120s)
  var rng = random.new(seed), moves = List<Move>()
  others: List<Move> = [:set_down, :shelve, :put_back, :hint, :start_over, :undo, :reload]
  for _ in 0..60 {
    moves.push(match rng.below(6) {
      0 => :pick_up(u8(rng.below(6)), Side.all[rng.below(2)])
      1 | 2 => :move_to(rng.between(-1, 6), rng.between(-1, 6))
      3 => :turn(i8(rng.between(-1, 1)))
      4 => :place(u8(rng.below(6)), u8(rng.below(256)))
      else => others[rng.below(others.size)]
    })
  }

  expect_agreement(:lesson(rng.between(1, course.lessons.size)), moves)
}
