// A puzzle that's being made: two painted grids, and a pin and a tie for each pair.
import json { Json }
import ./grid { Cell, Pose }
import ./kit { Side }
import ./ties { Slide, Spin, Tie }

pub const widest = 6
pub const most_pairs = 6

pub type GridSize = Int where 3 <= it <= widest

// A square's color is the number of its pair.
pub type Color = Int where 0 <= it < most_pairs

// What's been chosen for one pair. `pose` is its piece's pin and pointer.
pub data Plan { pose: Pose? = none, slide: Slide? = none, spin: Spin? = none }
Plan is Json

// There's a tie once both its steps and its turns have been chosen.
pub fn Plan.tie(self) -> Tie? {
  claim if result is some(tie) { @slide == tie.slide and @spin == tie.spin }
  claim (result is none) == (@slide is none or @spin is none or not @is_contrary())

  if not @is_contrary() { return none }
  Tie { slide: try @slide, spin: try @spin }
}

pub fn Plan.is_contrary(self) -> Bool {
  not (@slide is some(slide) and @spin is some(spin) and ties.only_copies(slide, spin))
}

// Whatever the size, `squares` has both of the widest grids row by row, with the left one first.
pub type Draft {
  pub readonly size: GridSize,
  pub readonly squares: List<Color?>,
  pub readonly plans: List<Plan>,
}
  claim is_sound(@size, @squares, @plans)

pub Draft is Json

pub const square_count = 2 * widest * widest

// Nothing is painted off the grids, and a pin is always on its own piece.
fn is_sound(size: GridSize, squares: [Color?], plans: [Plan]) -> Bool {
  claim result
    == (squares.size == square_count
      and plans.size == most_pairs
      and (every index, color in squares { color is none or cell_of(index).is_within(size) })
      and every pair, plan in plans {
        if plan.pose is some(pose) {
          pose.pin.is_within(size) and squares[index_of(:left, pose.pin)] == pair
        }
      })

  if squares.size != square_count or plans.size != most_pairs { return false }
  for index, color in squares {
    if color is not none and not cell_of(index).is_within(size) { return false }
  }

  for pair, plan in plans {
    pin = plan.pose?.pin else continue
    if not pin.is_within(size) or squares[index_of(:left, pin)] != pair { return false }
  }

  true
}

fn index_of(side: Side, cell: Cell) -> Int { (Int(side) * widest + cell.y) * widest + cell.x }

fn cell_of(index: Int) -> Cell { Cell(index % widest, index / widest % widest) }

pub fn Draft.new(size: GridSize) -> Draft {
  claim result.size == size and result.is_blank()

  squares: List<Color?> = List.filled(square_count, none)
  Draft { size, squares, plans: List.filled(most_pairs, Plan {}) }
}

// Returns none if the parts don't make a draft.
pub fn Draft.checked(size: GridSize, take squares: List<Color?>, take plans: List<Plan>) -> Draft? {
  claim (result is not none) == is_sound(size, old squares, old plans)
  claim if result is some(made) {
    made.size == size and made.squares == old squares and made.plans == old plans
  }

  if is_sound(size, squares, plans) { Draft { size, squares, plans } } else { none }
}

pub fn Draft.is_blank(self) -> Bool {
  @squares.all(color => color is none) and @plans.all(plan => plan == Plan {})
}

// Every square of one grid, row by row.
pub fn Draft.grid(self) -> List<Cell> {
  claim every cell: Cell { result.has(cell) == cell.is_within(@size) }

  widest_grid = List.filled_by(widest * widest, cell_of)
  prove every cell: Cell {
    if cell.is_within(widest) { widest_grid[index_of(:left, cell)] == cell }
  }

  widest_grid.filter(cell => cell.is_within(@size))
}

pub fn Draft.color_at(self, side: Side, cell: Cell) -> Color? {
  if cell.is_within(@size) { @squares[index_of(side, cell)] } else { none }
}

pub fn Draft.half(self, pair: Int, side: Side) -> List<Cell> {
  claim every cell: Cell { result.has(cell) == (@color_at(side, cell) == pair) }

  @grid().filter(cell => @color_at(side, cell) == pair)
}

pub fn Draft.tray(self, side: Side) -> List<Cell> {
  claim every cell: Cell { result.has(cell) == (@color_at(side, cell) is not none) }

  @grid().filter(cell => @color_at(side, cell) is not none)
}

pub fn Draft.uses(self, pair: Int) -> Bool { @squares.any(color => color == pair) }

// The number of pairs, up to the last color that's used.
pub fn Draft.pair_count(self) -> Int {
  claim 0 <= result <= most_pairs and (result == 0 or @uses(result - 1))
  claim every pair in result..most_pairs { not @uses(pair) }

  for pair in reverse 0..most_pairs {
    if @uses(pair) { return pair + 1 }
  }

  0
}

// The draft without the ties that are left over from colors past the last.
pub fn Draft.tidied(self) -> Draft {
  claim result.size == @size and result.squares == @squares
  claim every pair in 0..@pair_count() { result.plans[pair] == @plans[pair] }
  claim every pair in @pair_count()..most_pairs { result.plans[pair] == Plan {} }

  pairs = @pair_count()
  plans = List.filled_by(most_pairs, pair => if pair < pairs { @plans[pair] } else { Plan {} })
  Draft { ..self, plans }
}

// One half's pin and pointer. A partner's are wherever its tie puts them, even off the partner.
pub fn Draft.pose_of(self, pair: Int, side: Side) -> Pose? {
  pose = try @plans[pair].pose
  if side == :left { pose } else { (try @plans[pair].tie()).follow(pose, @size) }
}

// Paints one square, or erases it if `color` is none.
pub fn Draft.paint(edit self, side: Side, cell: Cell, color: Color?) {
  spec before = old self
  claim @size == before.size
  claim every other_side: Side, other: Cell {
    @color_at(other_side, other)
      == if other_side == side and other == cell and cell.is_within(@size) {
        color
      } else {
        before.color_at(other_side, other)
      }
  }

  claim only_lost_pins(before, self)

  if not cell.is_within(@size) or @color_at(side, cell) == color { return }
  if side == :left and @color_at(side, cell) is some(pair) and @plans[pair].pose?.pin == cell {
    @plans[pair].pose = none
  }

  @squares[index_of(side, cell)] = color
}

// Drops what no longer fits.
pub fn Draft.resize(edit self, size: GridSize) {
  spec before = old self
  claim @size == size
  claim every side: Side, cell: Cell {
    @color_at(side, cell) == if cell.is_within(size) { before.color_at(side, cell) } else { none }
  }

  claim only_lost_pins(before, self)

  squares = List.filled_by(square_count, index => {
    if cell_of(index).is_within(size) { @squares[index] } else { none }
  })

  plans = @plans.map(plan => {
    if plan.pose is some(pose) and pose.pin.is_within(size) {
      plan
    } else {
      Plan { ..plan, pose: none }
    }
  })

  self = Draft { size, squares, plans }
}

// A pin goes just when its square changes color, and the ties stay.
spec fn only_lost_pins(before: Draft, after: Draft) -> Bool {
  every pair, plan in before.plans {
    after.plans[pair]
      == if plan.pose is some(pose) and after.color_at(:left, pose.pin) != pair {
        Plan { ..plan, pose: none }
      } else {
        plan
      }
  }
}

// Changes one pair's pin or tie. It's refused if the pin would be off its piece.
pub fn Draft.set_plan(edit self, pair: Color, plan: Plan) {
  claim @size == old @size and @squares == old @squares
  claim @plans
    == if plan.pose is some(pose) and @color_at(:left, pose.pin) != pair {
      old @plans
    } else {
      (old @plans).with_item_at(pair, plan)
    }

  if plan.pose is some(pose) and @color_at(:left, pose.pin) != pair { return }
  @plans[pair] = plan
}

// Moves the pin of whichever piece is on this square of the left grid. Its pointer stays as it was.
pub fn Draft.put_pin(edit self, pin: Cell) {
  pair = @color_at(:left, pin) else return
  plan = @plans[pair]
  @set_plan(pair, Plan { ..plan, pose: Pose { pin, turn: plan.pose?.turn else 0 } })
}

pub fn Draft.turn_pointer(edit self, pair: Color, quarters: Int) {
  plan = @plans[pair]
  @set_plan(pair, Plan { ..plan, pose: plan.pose.map(pose => pose.turned(quarters)) })
}
