import widgets/dialog
import widgets/shortcuts
import ./commands
import ./cursor
import ./navigation

pub view Help(on.close) {
  title = if navigation.is_making { "How to make a puzzle" } else { "How to play" }

  <dialog.Dialog class="help" aria-label={title} on.close={on.close()}>
    <h2 tabindex="-1" autofocus>{title}</h2>
    if navigation.is_making {
      <Making/>
      <details><summary>"Keys"</summary><shortcuts.Sheet commands={cursor.commands}/></details>
    } else {
      <Playing/>
      <details><summary>"Make a puzzle of your own"</summary><Making/></details>
      <details><summary>"Keys"</summary><shortcuts.Sheet commands={commands.all}/></details>
    }
    <footer><button class="primary" type="button" on.click={on.close()}>"Got it"</button></footer>
  </dialog.Dialog>
}

view Playing() {
  <p>
    "Fill both trays. Each piece on the left is tied to a partner on the right, which answers "
    "every move in its own contrary way. A pair can be set down only when both halves fit."
  </p>
  <ul>
    <li>
      <b>"Drag"</b>" either half to move the pair, or tap an empty square to send its pin there."
    </li>
    <li>
      <b>"Tap"</b>" either half in a tray to turn it round its lettered pin. The pin’s pointer "
      "turns with it, and points up when it’s turned as its card shows it."
    </li>
    <li><b>"Drag it off the tray"</b>" to put the pair back on the shelf."</li>
    <li>
      <b>"Read the cards."</b>
      " They note what you’ve found, so "<span class="example">"→ ←"</span>
      " means that when the piece goes right, its partner goes left."
    </li>
    <li>
      <b>"Some partners tumble."</b>" An answer of "<span class="example">"→↻"</span>
      " means that the partner goes right, and turns clockwise as it goes."
    </li>
    <li>
      <b>"Some partners swing."</b>" An answer of "<span class="example">"↺◎"</span>
      " means that when the piece turns clockwise, its partner turns counterclockwise and swings "
      "a quarter of the way round its tray. A swinging partner’s step notes change with each turn."
    </li>
  </ul>
  <p>
    "Just one way fills both trays. Unless the puzzle is homemade, each tray by itself can be "
    "packed in more than one way, if only by exchanging two pieces of the same shape. In the "
    "course, the daily puzzle and a friend’s puzzle, finding the answer without hints earns a star."
  </p>
}

view Making() {
  <p>
    "In Make a puzzle, which is in Puzzles, you paint the answer, and the painted squares become the "
    "trays. After every change, the advice says what’s still needed."
  </p>
  <ol>
    <li>
      <b>"Paint"</b>
      " two to six pairs, starting from A, by tapping or dragging. Each has a piece on "
      "the left and a partner on the right, of 3 to 6 joined squares. Their shapes must differ, and "
      "so must the trays’, even turned or flipped. Each tray must be in one part."
    </li>
    <li>
      <b>"Pin"</b>" each piece: choose Pin and tap one of its squares. Tap the pin to turn its "
      "pointer. No square may be more than two across or down from its pin."
    </li>
    <li>
      <b>"Tie"</b>" each pair by choosing its steps and its turns. The tie puts the partner’s pin, "
      "which has to land on the partner. Or let "
      <b>"Tie them for me"</b>
      " choose every pin and tie."
    </li>
    <li>
      <b>"Leave just one answer."</b>" A different pin or pointer counts as another, and Show "
      "another displays it. A tray may pack only one way by itself, but that makes for an easier "
      "puzzle, so the advice names it."
    </li>
    <li>
      <b>"Finish"</b>" gives a link to send. You know the answer, so solving it earns you a tick, "
      "and not a star."
    </li>
    <li>
      <b>"Give it a title"</b>" of up to 24 characters there, if you like. It travels in the link, "
      "and shows above the trays and in Puzzles."
    </li>
  </ol>
}
