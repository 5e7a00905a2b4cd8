// Makes puzzles backward. It sticks each pair's two pins in the trays, as far apart as their tie
// says, and grows a piece round every pin until both trays are full.
import random { Rng }
import ./grid { Cell, Pose }
import ./kit { Kit, Pair, fewest_squares, most_squares }
import ./puzzle { Puzzle }
import ./solver
import ./ties { Tie }

// There's a pair for each tie.
pub data Recipe { size: Int, left: List<Cell>, right: List<Cell>, ties: List<Tie> }

// Returns none if that many attempts didn't find a puzzle that's worth playing.
pub fn deal(recipe: Recipe, edit rng: Rng, attempts: Int) -> Puzzle? {
  for _ in 0..attempts {
    if cut(recipe, edit rng) is some(candidate) and is_worth_playing(candidate.kit) {
      return candidate
    }
  }

  none
}

// There's just one answer, and neither tray gives it away by itself.
fn is_worth_playing(parts: Kit) -> Bool {
  solver.count_answers(parts) == 1 and kit.Side.all.all(side => solver.has_false_trail(parts, side))
}

fn cut(recipe: Recipe, edit rng: Rng) -> Puzzle? {
  (poses, partner_poses) = try stick_pins(recipe, edit rng)
  pieces = try grow_pieces(recipe.left, poses, edit rng)
  partners = try grow_pieces(recipe.right, partner_poses, edit rng)
  pairs = List.filled_by(poses.size, i => Pair {
    piece: pieces[i],
    partner: partners[i],
    tie: recipe.ties[i],
  })

  parts = Kit { size: recipe.size, left: recipe.left, right: recipe.right, pairs }
  Puzzle.checked(parts, poses.map(pose => some(pose)))
}

// Picks a pose for each piece, and gives its partner's too. Every pin has a square of its own.
fn stick_pins(recipe: Recipe, edit rng: Rng) -> (List<Pose>, List<Pose>)? {
  var poses = List<Pose>(), partners = List<Pose>()
  for tie in recipe.ties {
    turn = grid.to_turn(rng.below(4))
    room = unpinned(recipe.right, partners)
    choices = unpinned(recipe.left, poses).map(pin => Pose { pin, turn })
    pose = try rng.choice(choices.filter(choice => room.has(tie.follow(choice, recipe.size).pin)))
    poses.push(pose)
    partners.push(tie.follow(pose, recipe.size))
  }

  (poses, partners)
}

fn unpinned(tray: [Cell], poses: [Pose]) -> List<Cell> {
  tray.filter(cell => poses.all(pose => pose.pin != cell))
}

// Shares a tray out among its pins. Returns none if a square is cut off, or a piece is too small.
fn grow_pieces(tray: [Cell], poses: [Pose], edit rng: Rng) -> List<grid.Shape>? {
  var patches: List<List<Cell>> = poses.map(pose => [pose.pin])
  var unclaimed = unpinned(tray, poses)
  while not unclaimed.is_empty() {
    (index, cell) = try rng.choice(next_growths(patches, unclaimed))
    patches[index].push(cell)
    unclaimed.retain(other => other != cell)
  }

  if patches.any(patch => patch.size < fewest_squares) { return none }
  List.filled_by(poses.size, i => poses[i].shape_covering(patches[i]))
}

// Each patch that may grow next, with a square that it could take. Those that are too small go
// first.
fn next_growths(patches: [List<Cell>], unclaimed: [Cell]) -> List<(Int, Cell)> {
  limit = if patches.any(patch => patch.size < fewest_squares) {
    fewest_squares
  } else {
    most_squares
  }

  var growths = List<(Int, Cell)>()
  for index, patch in patches {
    if patch.size >= limit { continue }
    for cell in unclaimed {
      if can_join(patch, cell) { growths.push((index, cell)) }
    }
  }

  growths
}

// A patch's first square is its pin.
fn can_join(patch: [Cell], cell: Cell) -> Bool {
  kit.is_in_reach(patch[0], cell)
    and patch.any(other => (cell.x - other.x).abs() + (cell.y - other.y).abs() == 1)
}
