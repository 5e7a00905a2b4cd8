// A game is a board, and the pair that the player is holding over it.
import json { Json }
import extra/undo
import ./board { Board }
import ./discovery { Motion }
import ./grid { Cell, Pose }
import ./hints { Hint }
import ./kit { Kit, Side }
import ./puzzle { Puzzle }

// `side` is the half that's being steered. Whichever that is, `pose` is the left half's.
pub data Hand { pair: Int, side: Side, pose: Pose }

// A motion that a pair has been put through. Undo and starting over don't forget these.
pub data Trial { pair: Int, motion: Motion }
Trial is Json

// The board doesn't change while a pair is in the hand, so the pair can always be put back.
pub type Game {
  pub readonly board: Board,
  pub readonly hand: Hand? = none,
  pub readonly tried: List<Trial> = [],
  pub readonly hints_taken: Size = 0,
  history: undo.History<Board> = undo.History<Board>.new(),
}

pub fn Game.new(take puzzle: Puzzle) -> Game { Game { board: Board(puzzle) } }

// What was saved may have been changed by hand, so each pair has to fit all over again.
pub fn Game.resume(
  take puzzle: Puzzle,
  placement: [Pose?],
  take tried: List<Trial>,
  hints_taken: Size,
) -> Game {
  var played = Board(puzzle)
  for pair in 0..min(placement.size, played.placement.size) {
    pose = placement[pair] else continue
    if pose.pin.is_within(played.puzzle.kit.size) { _ = played.set_down(pair, pose) }
  }

  Game { board: played, tried, hints_taken }
}

pub fn Game.kit(self) -> read Kit { @board.puzzle.kit }

pub fn Game.is_holding(self, pair: Int) -> Bool { @hand?.pair == pair }

pub fn Game.hand_fits(self) -> Bool { @hand is some(held) and @board.fits(held.pair, held.pose) }

// Where a pair is to be seen, or none if it's on the shelf.
pub fn Game.pose_of(self, pair: Int) -> Pose? {
  if @is_holding(pair) { @hand?.pose } else { @board.placement[pair] }
}

// The pair that's seen on a square. The one in the hand is above the others.
pub fn Game.pair_at(self, side: Side, cell: Cell) -> Int? {
  if @hand is some(held) and @kit().covers(held.pair, side, held.pose, cell) { return held.pair }
  @resting_on(side, cell)
}

fn Game.resting_on(self, side: Side, cell: Cell) -> Int? {
  pair = try @board.pair_on(side, cell)
  if @is_holding(pair) { none } else { pair }
}

// How many of a tray's squares are filled.
pub fn Game.filled(self, side: Side) -> Int {
  @kit().tray(side).count(cell => @resting_on(side, cell) is not none)
}

// The squares of the held pair that stick out of a tray, or lie on another piece.
pub fn Game.clashes(self, side: Side) -> List<Cell> {
  held = @hand else return []
  cells = @kit().cells(held.pair, side, held.pose)
  cells.filter(cell => not @kit().is_free(@board.placement, held.pair, side, cell))
}

// Takes a pair by one of its halves. A pair from the shelf starts over the middle of the tray.
pub fn Game.pick_up(edit self, pair: Int, side: Side) {
  if not @is_holding(pair) { @free_hand() }
  if @board.is_solved() { return }
  middle = (@kit().size - 1) / 2
  pose = @pose_of(pair) else @kit().pair_pose(pair, side, Pose { pin: Cell(middle, middle) })
  @hand = Hand { pair, side, pose }
}

// The pose of the half that's being steered.
pub fn Game.steered(self) -> Pose? {
  held = try @hand
  @kit().half_pose(held.pair, held.side, held.pose)
}

// Moves the steered half's pin as near to `pin` as the grid allows.
pub fn Game.move_to(edit self, pin: Cell) {
  (some(held), some(half)) = (@hand, @steered()) else return
  last = @kit().size - 1
  @steer(Pose { pin: Cell(pin.x.clamp(0, last), pin.y.clamp(0, last)), turn: half.turn })
  moved = @pose_of(held.pair) else return
  for motion in discovery.steps_between(held.pose.pin, moved.pin) { @note(motion) }
}

pub fn Game.step(edit self, step: Cell) {
  if @steered() is some(half) { @move_to(half.pin.plus(step)) }
}

pub fn Game.turn(edit self, quarters: Int) {
  if @steered() is some(half) { @steer(half.turned(quarters)) }
  @note(:turn)
}

// Solving the puzzle gives away whatever was still unknown.
pub fn Game.knows(self, pair: Int, motion: Motion) -> Bool {
  @has_tried(pair, motion) or @board.is_solved()
}

fn Game.has_tried(self, pair: Int, motion: Motion) -> Bool { @tried.has(Trial { pair, motion }) }

fn Game.note(edit self, motion: Motion) {
  pair = @hand?.pair else return
  if not @has_tried(pair, motion) { @tried.push(Trial { pair, motion }) }
}

fn Game.steer(edit self, half: Pose) {
  held = @hand else return
  @hand = Hand { ..held, pose: @kit().pair_pose(held.pair, held.side, half) }
}

// If either half doesn't fit, this returns false and the pair stays in the hand.
pub fn Game.set_down(edit self) -> Bool {
  held = @hand else return false
  var next = @board
  if not next.set_down(held.pair, held.pose) { return false }
  @advance_to(next)
  true
}

pub fn Game.shelve(edit self) {
  held = @hand else return
  var next = @board
  next.shelve(held.pair)
  @advance_to(next)
}

fn Game.free_hand(edit self) {
  if not @set_down() { @shelve() }
}

pub fn Game.take_hint(edit self) -> Hint? {
  @free_hand()
  var next = @board
  hint = try hints.give(edit next)
  @advance_to(next)
  @hints_taken += 1
  hint
}

// Returns the held pair to wherever it was picked up from.
pub fn Game.put_back(edit self) { @hand = none }

pub fn Game.clear(edit self) { @advance_to(Board(@board.puzzle)) }

pub fn Game.can_undo(self) -> Bool { @hand is not none or @history.can_undo() }

// Picking a pair up is the first thing to be undone.
pub fn Game.undo(edit self) {
  if @hand is none { @history.undo(edit @board) } else { @put_back() }
}

// Empties the hand, and makes a step that can be undone.
fn Game.advance_to(edit self, take next: Board) {
  if next.placement != @board.placement { @history.record(replace(edit @board, next)) }
  @hand = none
}
