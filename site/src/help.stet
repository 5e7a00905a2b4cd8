import widgets/dialog
import widgets/shortcuts
import ./commands

pub view Help(on.close) {
  <dialog.Dialog class="help" aria-label="How to play" on.close={on.close()}>
    <h2 tabindex="-1" autofocus>"How to play"</h2>
    <p>
      "Fill both trays. Each piece on the left is tied to a partner on the right, which answers "
      "every move in its own contrary way. A pair can be set down only when both halves fit."
    </p>
    <ul>
      <li>
        <b>"Drag"</b>" either half to move the pair, or tap an empty square to send its pin there."
      </li>
      <li>
        <b>"Tap"</b>" either half in a tray to turn it round its lettered pin. The pin’s pointer "
        "turns with it, and points up when it’s turned as its card shows it."
      </li>
      <li><b>"Drag it off the tray"</b>" to put the pair back on the shelf."</li>
      <li>
        <b>"Read the cards."</b>
        " They note what you’ve found, so "<span class="example">"→ ←"</span>
        " means that when the piece goes right, its partner goes left."
      </li>
      <li>
        <b>"Some partners tumble."</b>" An answer of "<span class="example">"→↻"</span>
        " means that the partner goes right, and turns clockwise as it goes."
      </li>
      <li>
        <b>"Some partners swing."</b>" An answer of "<span class="example">"↺◎"</span>
        " means that when the piece turns clockwise, its partner turns counterclockwise and swings "
        "a quarter of the way round its tray. A swinging partner’s step notes change with each turn."
      </li>
    </ul>
    <p>
      "Just one way fills both trays. Unless the puzzle is homemade, each tray by itself can be "
      "packed in more than one way, if only by exchanging two pieces of the same shape. In the "
      "course, the daily puzzle and a friend’s puzzle, finding the answer without hints earns a star."
    </p>
    <details>
      <summary>"Keys"</summary>
      <shortcuts.Sheet commands={commands.all}/>
    </details>
    <footer><button class="primary" type="button" on.click={on.close()}>"Got it"</button></footer>
  </dialog.Dialog>
}
