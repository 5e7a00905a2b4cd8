// The line that says how the game stands, and the buttons.
import browser
import icons { Icon }
import ./advice
import ./commands { Order }
import ./gestures
import ./kit { Side }
import ./navigation
import ./play

live message = if gestures.is_off_tray {
  "Let go here to leave this pair on the shelf."
} else {
  advice.about(play.current, play.hint)
}

pub view Standing() {
  <div class="standing">
    <Gauge side={:left}/>
    <Advice>{@message}</Advice>
    <Gauge side={:right}/>
  </div>
}

pub view Advice(children: view(), ...p) {<p class="advice" role="status" ...>children()</p>}

view Gauge(side: Side) {
  (filled, total) = (play.current.filled(side), play.current.kit().tray(side).size)

  <div class="gauge gauge-{side.name}">
    <div class="tube"><div style.width="{filled * 100 / total}%"></div></div>
    <span>
      "{filled} of {total}" <span class="sr-only">" squares filled on the {side.name}"</span>
    </span>
  </div>
}

pub view Controls() {
  is_untouched = play.current.hand is none and play.current.filled(:left) == 0

  <div class="controls">
    if play.current.board.is_solved() { <NextPuzzle/> } else { <HandControls/> }
    <div class="cluster" role="group" aria-label="The puzzle">
      <Control class="ghost" order={:undo} disabled={not play.current.can_undo()}>
        <Icon name={icons.undo_2}/>"Undo"
      </Control>
      <Control class="ghost" order={:hint} disabled={play.current.board.is_solved()}>
        <Icon name={icons.lightbulb}/>"Hint"
      </Control>
      <Control class="ghost" order={:start_over} disabled={is_untouched}>
        <Icon name={icons.eraser}/>"Start over"
      </Control>
    </div>
  </div>
}

view NextPuzzle() {
  // Taking the focus can scroll the page, which it mustn't if a tap has just solved the puzzle.
  var takes_focus = not focus_stage_in_place.running

  <button class="primary next" autofocus={@takes_focus} on.click={navigation.open_next()}>
    "Next puzzle"<Icon name={icons.arrow_right}/>
  </button>
}

view HandControls() {
  is_empty_handed = play.current.hand is none
  fits = play.current.hand_fits()

  <div class="cluster hand" role="group" aria-label="The pair in your hand">
    <Control class="raised" order={:turn(-1)} disabled={is_empty_handed}>
      <Icon name={icons.rotate_ccw}/>"Turn left"
    </Control>
    <Control class="raised" order={:turn(1)} disabled={is_empty_handed}>
      <Icon name={icons.rotate_cw}/>"Turn right"
    </Control>
    <Control class="raised" order={:set_down} class.primary={fits} disabled={is_empty_handed}>
      <Icon name={icons.check}/>"Set down"
    </Control>
    <Control class="raised" order={:shelve} disabled={is_empty_handed}>
      <Icon name={icons.arrow_down_to_line}/>"Shelve"
    </Control>
  </div>
}

view Control(order: Order, children: view(), ...button) {
  fn press(event: PointerEvent) {
    commands.run(order)

    // After a click, Enter should set the pair down, and not press this button again.
    if event.click_count > 0 { focus_stage_in_place() }
  }

  <button type="button" on.click={press(event)} ...>children()</button>
}

// `Window.focus` would scroll to the trays, and take the button from under the finger. This runs
// until the move has been drawn.
action focus_stage_in_place() {
  restart if running

  document.element("svg#stage").focus(prevent_scroll: true)
  await next_draw()
}
