// The screen for making a puzzle.
import icons { Icon }
import ./advice
import ./controls { Advice }
import ./draft { Draft, GridSize, widest }
import ./easel { Easel }
import ./finished { Finished }
import ./making
import ./palette { Palette }

live message = if making.is_showing_another {
  "Here’s another answer. Your draft hasn’t changed."
} else if making.setback is some(why) {
  advice.about_tying(why)
} else {
  advice.about_draft(making.verdict)
}

pub view Maker() {
  <Easel/>
  <Verdict/>
  <Palette/>
  <Actions/>
  if making.finished is some(made) { <Finished made={made} on.close={making.close_link()}/> }
}

view Verdict() {
  <div class="verdict">
    <Advice class="bubble">{@message}</Advice>
    if making.verdict is :faulty(:another_answer(_)) {
      <button
        type="button"
        class="primary another"
        on.click={
          if making.is_showing_another { making.show_draft() } else { making.show_another() }
        }
      >
        if making.is_showing_another { "Back to the draft" } else { "Show another" }
      </button>
    }
  </div>
}

view Actions() {
  <div class="actions">
    <div class="group" role="group" aria-label="The draft">
      <div class="segmented" role="group" aria-label="Squares a side">
        for size in 3..=widest { <SizeButton size={size}/> }
      </div>
      <button
        type="button"
        class="ghost"
        disabled={not making.can_undo}
        on.click={making.undo_change()}
      >
        <Icon name={icons.undo_2}/>"Undo"
      </button>
      <button
        type="button"
        class="ghost"
        disabled={making.current.is_blank()}
        on.click={making.change(it => it = Draft(it.size))}
      >
        <Icon name={icons.trash_2}/>"Clear"
      </button>
    </div>
    <div class="group last-steps">
      <button type="button" class="raised" disabled={not making.can_tie} on.click={making.tie_up()}>
        <Icon name={icons.wand_sparkles}/>"Tie them for me"
      </button>
      <button
        type="button"
        class="primary"
        disabled={making.verdict is not :ready(_)}
        on.click={making.finish()}
      >
        <Icon name={icons.check}/>"Finish"
      </button>
    </div>
  </div>
}

view SizeButton(size: GridSize) {
  <button
    type="button"
    aria-label="{size} by {size}"
    aria-pressed={making.current.size == size}
    on.click={making.change(it => it.resize(size))}
  >
    "{size}×{size}"
  </button>
}
