// The draft that's being made, and the tool that's in the maker's hand.
import random
import storage
import extra/undo
import ./checks
import ./draft { Color, Draft, Plan }
import ./grid { Cell }
import ./homemade { Homemade }
import ./kit { Side }
import ./saving
import ./titles { Title }
import ./tying { Setback }

// This leaves time for a slow phone to finish its last attempt, and draw, within two seconds.
const time_for_tying = 1s

pub type Tool = brush | eraser | pin

// It has a slot of its own, so damage to it can't cost any progress.
live slot = storage.slot("two-trays-draft", Draft(4), on.outside_change: catch_up())

pub live current = @slot.value
pub live verdict = homemade.judge(@current)
pub live can_tie = checks.paint_fault(@current) is none

// Why "Tie them for me" has just failed. The next change clears it.
pub var setback: Setback? = none

pub live culprit: Int? = match (@setback, @verdict) {
  (some(:unjoinable(pair)), _) => pair
  (none, :faulty(fault)) => fault.pair()
  else => none
}

pub var is_showing_another = false

// What's on the grids, which is the draft unless another of its answers is being shown.
pub live shown = if @is_showing_another and @verdict is :faulty(:another_answer(other)) {
  homemade.repainted(@current, other)
} else {
  @current
}

var history = undo.History<Draft>.new()
pub live can_undo = @history.can_undo()

// Whether the stroke that's under way has its step in the history yet.
var is_stroke_recorded = false

pub var tool = Tool.brush
pub var chosen_pair: Color = 0
pub live chosen_plan = @current.plans[@chosen_pair]

pub fn choose_color(pair: Color) {
  @chosen_pair = pair
  choose_tool(:brush)
}

pub fn choose_tool(chosen: Tool) {
  @tool = chosen
  show_draft()
}

pub fn show_another() {
  @is_showing_another = @verdict is :faulty(:another_answer(_))
  @setback = none
}

pub fn show_draft() { @is_showing_another = false }

// Undo would wipe out what another tab has done.
fn catch_up() {
  @history.clear()
  end_stroke()
  forget_findings()
}

fn forget_findings() {
  @setback = none
  show_draft()
}

// Uses the tool on one square. For the brush and the eraser, that begins a stroke.
pub fn press(side: Side, cell: Cell) {
  end_stroke()
  if @tool == :pin { press_with_pin(side, cell) } else { continue_stroke([(side, cell)]) }
}

// This chooses the pair that's there. On its piece it moves the pin, or turns one that's there.
fn press_with_pin(side: Side, cell: Cell) {
  @chosen_pair = @current.color_at(side, cell) else return
  if side == :right { return }
  if @chosen_plan.pose?.pin == cell { turn_pointer(1) } else { change(it => it.put_pin(cell)) }
}

pub fn turn_pointer(quarters: Int) { change(it => it.turn_pointer(@chosen_pair, quarters)) }

pub fn change_plan(make_change: fn(edit Plan)) {
  change(it => {
    var plan = copy it.plans[@chosen_pair]
    make_change(edit plan)
    it.set_plan(@chosen_pair, plan)
  })
}

// Paints or erases these squares, as part of the stroke that's under way.
pub fn continue_stroke(squares: [(Side, Cell)]) {
  if @tool == :pin { return }
  color: Color? = if @tool == :eraser { none } else { @chosen_pair }
  apply(it => {
    for (side, cell) in squares { it.paint(side, cell, color) }
  })
}

pub fn end_stroke() { @is_stroke_recorded = false }

// Makes a change that's one step to undo.
pub fn change(make_change: fn(edit Draft)) {
  end_stroke()
  apply(make_change)
  end_stroke()
}

fn apply(make_change: fn(edit Draft)) {
  // A tab that was frozen hasn't heard what the others saved meanwhile.
  @slot.read_again()
  var next = copy @current
  make_change(edit next)
  if next == @current { return }
  if not @is_stroke_recorded { @history.record(@current) }
  @is_stroke_recorded = true
  save(next)
}

pub fn undo_change() {
  @slot.read_again()
  end_stroke()
  var earlier = copy @current
  if @history.undo(edit earlier) { save(earlier) }
}

fn save(next: Draft) {
  @slot.set(next)
  forget_findings()
}

pub fn tie_up() {
  @slot.read_again()
  if not @can_tie { return }
  forget_findings()
  var rng = random.new(Random.below(1 << 32))
  start = Clock.monotonic()
  match tying.tie_up(@current, edit rng, () => Clock.monotonic() - start < time_for_tying) {
    :tied(made) => change(it => it = made.draft)
    :stuck(why) => @setback = why
  }
}

// The puzzle whose link is being shown.
pub var finished: Homemade? = none

pub fn finish() {
  @slot.read_again()
  :ready(made) = @verdict else return
  saving.mark_own(made)
  @finished = made.titled(saving.saved.title(made.key()))
}

pub fn set_title(title: Title?) {
  made = @finished else return
  saving.set_title(made, title)
  @finished = made.titled(title)
}

pub fn close_link() { @finished = none }
