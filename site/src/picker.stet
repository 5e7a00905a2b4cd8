// The dialog for choosing a puzzle.
import icons { Icon }
import locale
import widgets/dialog
import ./catalog { Level, Name }
import ./course { lessons }
import ./grid { Cell }
import ./navigation
import ./outline
import ./play
import ./saving

pub view Picker(on.close) {
  var today = locale.local_date(Clock.now())
  live homemade = saving.saved.homemade()

  <dialog.Dialog class="picker" aria-label="Choose a puzzle" on.close={on.close()}>
    <h2>"The course"</h2>
    <div class="lessons">
      for index, lesson in lessons key index {
        (left, right) = lesson.trays
        <Tile
          class="lesson"
          name={:lesson(index + 1)}
          size={left.size()}
          trays={(left.cells(), right.cells())}
          on.click={on.close()}
        />
      }
    </div>
    <h2>"Something new"</h2>
    <div class="others">
      if @today is some(date) {
        <a class="button" href={navigation.address_of(:daily(date))} on.click={on.close()}>
          <Icon name={icons.calendar}/>"Today’s puzzle"
          <Medal name={:daily(date)}/>
        </a>
      }
      for level in Level.all {
        <button
          type="button"
          on.click={
            navigation.open_surprise(level)
            on.close()
          }
        >
          <Icon name={icons.dices}/>"{level.title}, {level.pairs} pairs"
        </button>
      }
    </div>
    if not @homemade.is_empty() {
      <h2>"Homemade"</h2>
      <div class="lessons">
        for made in @homemade key made.key() {
          parts = made.puzzle.kit
          <Tile
            class="homemade"
            name={:homemade(made)}
            size={parts.size}
            trays={(parts.left, parts.right)}
            on.click={on.close()}
          />
        }
      </div>
    }
    <footer>
      <a class="button primary" href={navigation.maker_address} on.click={on.close()}>
        <Icon name={icons.paintbrush}/>"Make a puzzle"
      </a>
      <button type="button" on.click={on.close()}>"Close"</button>
    </footer>
  </dialog.Dialog>
}

// A link to a puzzle, drawn by its trays.
view Tile(name: Name, size: Int, trays: (List<Cell>, List<Cell>), ...a) {
  (left, right) = trays

  <a
    class="tile"
    href={navigation.address_of(name)}
    aria-current={if name.key() == play.name.key() and not navigation.is_making { "page" }}
    ...
  >
    <svg viewBox="-0.5 -0.5 {2 * size + 1} {size}" aria-hidden="true">
      <path class="left" d={outline.path(left, 0.0, 0.3)}/>
      <path class="right" d={outline.path(right, 0.0, 0.3)} transform="translate({size + 1})"/>
    </svg>
    <span class.puzzle-title={name is :homemade(_)} dir="auto">{name.title()}</span>
    <Medal name={name}/>
  </a>
}

view Medal(name: Name) {
  match saving.saved.medal(name) {
    :unsolved => {}
    :solved => <span class="medal" role="img" aria-label="Solved with hints">"✓"</span>
    :solved_by_maker => <span class="medal" role="img" aria-label="Solved by its maker">"✓"</span>
    :solved_unaided => <span class="medal gold" role="img" aria-label="Solved without hints">
      "★"
    </span>
  }
}
