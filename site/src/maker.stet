// The screen for making a puzzle.
import icons { Icon }
import ./advice
import ./controls { Advice }
import ./draft { Draft, GridSize, widest }
import ./easel { Easel }
import ./making
import ./palette { Palette }

live message = advice.about_draft(making.verdict)

pub view Maker() {
  <Easel/>
  <Advice class="verdict">{@message}</Advice>
  <Palette/>
  <Actions/>
}

view Actions() {
  <div class="actions">
    <div class="group" role="group" aria-label="The draft">
      <div class="segmented" role="group" aria-label="Squares a side">
        for size in 3..=widest { <SizeButton size={size}/> }
      </div>
      <button
        type="button"
        class="ghost"
        disabled={not making.can_undo}
        on.click={making.undo_change()}
      >
        <Icon name={icons.undo_2}/>"Undo"
      </button>
      <button
        type="button"
        class="ghost"
        disabled={making.current.is_blank()}
        on.click={making.change(it => it = Draft(it.size))}
      >
        <Icon name={icons.trash_2}/>"Clear"
      </button>
    </div>
  </div>
}

view SizeButton(size: GridSize) {
  <button
    type="button"
    aria-label="{size} by {size}"
    aria-pressed={making.current.size == size}
    on.click={making.change(it => it.resize(size))}
  >
    "{size}×{size}"
  </button>
}
