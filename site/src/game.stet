// A game is a board, and the pair that the player is holding over it.
import json { Json }
import extra/undo
import ./board { Board }
import ./discovery { Motion }
import ./grid { Cell, Pose }
import ./hints { Hint }
import ./kit { Kit, Side }
import ./puzzle { Puzzle }

// The largest count of hints that can be saved and read back. The count stops there.
const most_hints: Size = 1 << 56

// `side` is the half that's being steered. Whichever that is, `pose` is the left half's.
pub data Hand { pair: Int, side: Side, pose: Pose }

// A motion that a pair has been put through. Undo and starting over don't forget these.
pub data Trial { pair: Int, motion: Motion }
Trial is Json

// The board doesn't change while a pair is in the hand, so the pair can always be put back.
pub type Game {
  pub readonly board: Board,
  pub readonly hand: Hand? = none,
  pub readonly tried: List<Trial> = [],
  pub readonly hints_taken: Size = 0,
  history: undo.History<Board> = undo.History<Board>.new(),
}
  // The hand holds one of the puzzle's pairs, and its pin never leaves the grid.
  claim if @hand is some(held) {
    0 <= held.pair < @board.placement.size and held.pose.pin.is_within(@board.puzzle.kit.size)
  }
  // A step that's recorded isn't forgotten at once.
  claim @history.max_steps > 0
  // Nothing is held over a solved puzzle.
  claim @hand is none or not @board.is_solved()

pub fn Game.new(take puzzle: Puzzle) -> Game { Game { board: Board(puzzle) } }

// What was saved may have been changed by hand, so each pair has to fit all over again.
pub fn Game.resume(
  take puzzle: Puzzle,
  placement: [Pose?],
  take tried: List<Trial>,
  hints_taken: Size,
) -> Game {
  claim result.board.puzzle == old puzzle and result.hand is none
  claim result.tried == old tried and result.hints_taken == hints_taken
  claim every pair, place in result.board.placement {
    place is none or placement.get(pair) == some(place)
  }

  // Whatever could have been on a board comes back just as it was.
  spec is_sound = board.is_sound((old puzzle).kit, placement)
  claim if is_sound { result.board.placement == placement }

  var played = Board(puzzle)
  for pair in 0..min(placement.size, played.placement.size) {
    invariant played.puzzle == old puzzle
    invariant every other, place in played.placement {
      place is none or (other < pair and place == placement[other])
    }

    invariant if is_sound {
      every other in 0..pair { played.placement[other] == placement[other] }
    }

    pose = placement[pair] else continue
    if pose.pin.is_within(played.puzzle.kit.size) { _ = played.set_down(pair, pose) }
  }

  Game { board: played, tried, hints_taken }
}

// Takes in what another tab has made of the same puzzle. If it has changed the trays, this tab's
// hand and its steps to undo are dropped, since they'd bring the old trays back.
pub fn Game.catch_up(edit self, placement: [Pose?], take tried: List<Trial>, hints_taken: Size) {
  claim @board.puzzle == old @board.puzzle and @tried == old tried and @hints_taken == hints_taken
  claim if board.is_sound(@board.puzzle.kit, placement) { @board.placement == placement }
  claim if placement == old @board.placement {
    @hand == old @hand and @history == old @history
  } else {
    not @can_undo()
  }

  if placement == @board.placement {
    @tried = tried
    @hints_taken = hints_taken
  } else {
    self = Game.resume(@board.puzzle, placement, tried, hints_taken)
  }
}

pub fn Game.kit(self) -> read Kit { @board.puzzle.kit }

pub fn Game.is_holding(self, pair: Int) -> Bool { @hand?.pair == pair }

pub fn Game.hand_fits(self) -> Bool {
  claim result == @hand_has_room()

  @hand is some(held) and @board.fits(held.pair, held.pose)
}

spec fn Game.hand_has_room(self) -> Bool {
  @hand is some(held) and every side: Side {
    @kit().has_room(@board.placement, held.pair, side, held.pose)
  }
}

// The placement once the hand is emptied. Its pair is set down if it fits, and otherwise shelved.
spec fn Game.let_go(self) -> [Pose?] {
  held = @hand else return @board.placement
  @board.placement.with_item_at(held.pair, if @hand_has_room() { some(held.pose) } else { none })
}

// Where a pair is to be seen, or none if it's on the shelf.
pub fn Game.pose_of(self, pair: Int) -> Pose? {
  if @is_holding(pair) { @hand?.pose } else { @board.placement[pair] }
}

// The pair that's seen on a square. The one in the hand is above the others.
pub fn Game.pair_at(self, side: Side, cell: Cell) -> Int? {
  if @hand is some(held) and @kit().covers(held.pair, side, held.pose, cell) { return held.pair }
  @resting_on(side, cell)
}

fn Game.resting_on(self, side: Side, cell: Cell) -> Int? {
  pair = try @board.pair_on(side, cell)
  if @is_holding(pair) { none } else { pair }
}

// How many of a tray's squares are filled.
pub fn Game.filled(self, side: Side) -> Int {
  @kit().tray(side).count(cell => @resting_on(side, cell) is not none)
}

// The squares of the held pair that stick out of a tray, or lie on another piece.
pub fn Game.clashes(self, side: Side) -> List<Cell> {
  // The crosses, and the advice that goes by them, agree with what the board will accept.
  claim if @hand is some(held) {
    result.is_empty() == @kit().has_room(@board.placement, held.pair, side, held.pose)
  }

  held = @hand else return []
  cells = @kit().cells(held.pair, side, held.pose)
  cells.filter(cell => not @kit().is_free(@board.placement, held.pair, side, cell))
}

// Takes a pair by one of its halves. If it's from the shelf, that half starts as near to `over` as
// the grid allows, or else in the middle.
pub fn Game.pick_up(edit self, pair: Int, side: Side, over: Cell? = none) {
  claim @board.puzzle == old @board.puzzle and @hints_taken == old @hints_taken
  claim @board.placement == if old @is_holding(pair) { old @board.placement } else { old @let_go() }
  claim if not @board.is_solved() {
    @hand is some(held) and held.pair == pair and held.side == side
  }

  // Picking a pair up doesn't move it, or tell anything about its tie.
  claim if @hand is some(held) and old @pose_of(pair) is some(seen) { held.pose == seen }
  claim @tried == old @tried

  if not @is_holding(pair) { @free_hand() }
  if @board.is_solved() { return }
  proof board.pin_is_on_grid(@board, pair)
  middle = (@kit().size - 1) / 2
  pin = (over else Cell(middle, middle)).kept_within(@kit().size)
  pose = @pose_of(pair) else @kit().pair_pose(pair, side, Pose { pin })
  @hand = Hand { pair, side, pose }
}

// The pose of the half that's being steered.
pub fn Game.steered(self) -> Pose? {
  held = try @hand
  @kit().half_pose(held.pair, held.side, held.pose)
}

// Moves the steered half's pin as near to `pin` as the grid allows.
pub fn Game.move_to(edit self, pin: Cell) {
  claim only_steered(old self, self)
  claim if old @steered() is some(from) and @steered() returns reached {
    reached is some(to)
      and to.turn == from.turn
      and to.pin.x == pin.x.clamp(0, @kit().size - 1)
      and to.pin.y == pin.y.clamp(0, @kit().size - 1)
  }

  claim only_noted_steps(old self, self)

  (some(held), some(half)) = (@hand, @steered()) else return
  @steer(Pose { pin: pin.kept_within(@kit().size), turn: half.turn })
  moved = @pose_of(held.pair) else return
  for motion in discovery.steps_between(held.pose.pin, moved.pin) { @note(motion) }
}

pub fn Game.step(edit self, step: Cell) {
  claim only_steered(old self, self)
  claim only_noted_steps(old self, self)
  claim if old @steered() is some(from) and @steered() returns reached {
    reached is some(to)
      and to.turn == from.turn
      and to.pin.x == (from.pin.x + step.x).clamp(0, @kit().size - 1)
      and to.pin.y == (from.pin.y + step.y).clamp(0, @kit().size - 1)
  }

  if @steered() is some(half) { @move_to(half.pin.plus(step)) }
}

pub fn Game.turn(edit self, quarters: Int) {
  claim only_steered(old self, self)
  claim if old @steered() is some(from) and @steered() returns reached {
    reached == from.turned(quarters)
  }

  claim every trial: Trial {
    @tried.has(trial)
      == ((old @tried).has(trial) or (@is_holding(trial.pair) and trial.motion == :turn))
  }

  if @steered() is some(half) { @steer(half.turned(quarters)) }
  @note(:turn)
}

// Steering changes the held pair's pose and what's known of the ties, and nothing else.
spec fn only_steered(before: Game, after: Game) -> Bool {
  after.board == before.board
    and after.history == before.history
    and after.hints_taken == before.hints_taken
    and after.hand?.pair == before.hand?.pair
    and after.hand?.side == before.hand?.side
}

// A card learns from the way that the piece really went, whichever half was steered.
spec fn only_noted_steps(before: Game, after: Game) -> Bool {
  (some(from), some(to)) = (before.hand, after.hand) else return after.tried == before.tried
  every trial: Trial {
    after.tried.has(trial)
      == (before.tried.has(trial)
        or (trial.pair == to.pair
          and discovery.steps_between(from.pose.pin, to.pose.pin).has(trial.motion)))
  }
}

// Solving the puzzle gives away whatever was still unknown.
pub fn Game.knows(self, pair: Int, motion: Motion) -> Bool {
  @has_tried(pair, motion) or @board.is_solved()
}

fn Game.has_tried(self, pair: Int, motion: Motion) -> Bool { @tried.has(Trial { pair, motion }) }

fn Game.note(edit self, motion: Motion) {
  pair = @hand?.pair else return
  if not @has_tried(pair, motion) { @tried.push(Trial { pair, motion }) }
}

fn Game.steer(edit self, half: Pose) {
  proved require half.pin.is_within(@board.puzzle.kit.size)

  held = @hand else return
  @hand = Hand { ..held, pose: @kit().pair_pose(held.pair, held.side, half) }
}

// If either half doesn't fit, this returns false and the pair stays in the hand.
pub fn Game.set_down(edit self) -> Bool {
  claim result == old @hand_has_room()
  claim is_one_step(old self, self)
  claim if result {
    @hand is none and @board.placement == old @let_go()
  } else {
    identical(self, old self)
  }

  claim @board.puzzle == old @board.puzzle and @hints_taken == old @hints_taken

  held = @hand else return false
  var next = @board
  if not next.set_down(held.pair, held.pose) { return false }

  // This spares the prover a long search.
  prove @hand_has_room()
  @advance_to(next)
  true
}

pub fn Game.shelve(edit self) {
  claim is_one_step(old self, self)
  claim @hand is none and @board.puzzle == old @board.puzzle and @hints_taken == old @hints_taken
  claim @board.placement == match old @hand {
    some(held) => (old @board.placement).with_item_at(held.pair, none)
    none => old @board.placement
  }

  held = @hand else return
  var next = @board
  next.shelve(held.pair)
  @advance_to(next)
}

fn Game.free_hand(edit self) {
  claim @hand is none and @board.placement == old @let_go()

  if not @set_down() { @shelve() }
}

pub fn Game.take_hint(edit self) -> Hint? {
  claim @hand is none and @board.puzzle == old @board.puzzle
  claim @hints_taken == min(old @hints_taken + Int(result is not none), most_hints)
  claim if result is none { @board.is_solved() }
  claim every pair, place in old @before_hint() {
    @board.placement[pair]
      == if result == :placed(pair) {
        @board.puzzle.solution[pair]
      } else if result == :shelved(pair) {
        none
      } else {
        place
      }
  }

  // A hint that's counted has changed something.
  claim if result is not none { @board.placement != old @before_hint() }

  // Whatever the count was, it never falls, and a hint never goes unnoticed.
  claim @hints_taken >= old @hints_taken and (result is none or @hints_taken > 0)

  // Once the hand is empty, whatever is in its place stays there.
  claim every pair, place in old @before_hint() {
    if place == @board.puzzle.solution[pair] { @board.placement[pair] == place }
  }

  // A hint never costs the player a pair that they had got right, even one that they've lifted.
  claim every pair, place in old @board.placement {
    if place == @board.puzzle.solution[pair] { @board.placement[pair] == place }
  }

  if @has_lifted_good_pair() { @put_back() } else { @free_hand() }
  var next = @board
  hint = try hints.give(edit next)
  @advance_to(next)
  if @hints_taken < most_hints { @hints_taken += 1 }
  hint
}

// Whether the held pair was picked up from where the answer has it.
fn Game.has_lifted_good_pair(self) -> Bool {
  @hand is some(held) and @board.placement[held.pair] == @board.puzzle.solution[held.pair]
}

// The placement that a hint works on.
spec fn Game.before_hint(self) -> [Pose?] {
  if @has_lifted_good_pair() { @board.placement } else { @let_go() }
}

// Returns the held pair to wherever it was picked up from.
pub fn Game.put_back(edit self) {
  claim identical(self, Game { ..old self, hand: none })

  @hand = none
}

pub fn Game.clear(edit self) {
  claim is_one_step(old self, self)
  claim @hand is none and every place in @board.placement { place is none }
  claim @board.puzzle == old @board.puzzle
    and @hints_taken == old @hints_taken
    and @tried == old @tried

  @advance_to(Board(@board.puzzle))
}

pub fn Game.can_undo(self) -> Bool { @hand is not none or @history.can_undo() }

// Picking a pair up is the first thing to be undone.
pub fn Game.undo(edit self) {
  claim @hand is none and @hints_taken == old @hints_taken and @tried == old @tried
  claim @board == if old @hand is none { old @previous() } else { old @board }

  if @hand is none { @history.undo(edit @board) } else { @put_back() }
}

// The board as it was before the last step, or as it is if there's been none. It's for claims,
// which can't edit the history themselves.
fn Game.previous(self) -> Board {
  var history = copy @history, earlier = @board
  history.undo(edit earlier)
  earlier
}

// If the trays changed, Undo brings back the board as it was. If not, there's nothing more to undo.
spec fn is_one_step(before: Game, after: Game) -> Bool {
  if after.board.placement == before.board.placement { return after.history == before.history }
  if after.previous() returns earlier { earlier == before.board }
}

// Empties the hand, and makes a step that can be undone.
fn Game.advance_to(edit self, take next: Board) {
  claim is_one_step(old self, self)

  if next.placement != @board.placement { @history.record(replace(edit @board, next)) }
  @hand = none
}
