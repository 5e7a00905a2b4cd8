// The dialog that gives a finished puzzle's link.
import browser
import icons { Icon }
import widgets/dialog
import ./homemade { Homemade }
import ./making
import ./navigation
import ./titles { Entry, Title }

pub view Finished(made: Homemade, on.close) {
  var page_address = "{window.location.origin}{window.location.pathname}"
  var notice = ""
  live address = navigation.address_of(:homemade(made))
  live whole_link = "{@page_address}{@address}"

  action copy_link() {
    skip if running

    is_copied = await Clipboard.write(@whole_link)
    @notice = if is_copied { "Copied." } else { "This browser wouldn’t copy it. Copy it by hand." }
  }

  <dialog.Dialog class="finished" aria-label="Your puzzle’s link" on.close={on.close()}>
    <h2>"Send it to a friend"</h2>
    <p>"This link holds the whole puzzle. It’s listed in Puzzles too."</p>
    <TitleBox
      first={made.title}
      on.edit={
        making.set_title(value)
        @notice = ""
      }
    />
    <textarea aria-label="Link" readonly spellcheck="false" value={@whole_link}></textarea>
    <footer>
      <span class="notice" role="status">{@notice}</span>
      <button type="button" class="primary" autofocus on.click={copy_link()}>
        <Icon name={icons.link}/>"Copy"
      </button>
      <a class="button" href={@address} on.click={on.close()}><Icon name={icons.play}/>"Play"</a>
      <button type="button" on.click={on.close()}>"Close"</button>
    </footer>
  </dialog.Dialog>
}

// It has no `maxlength`, which would count most emoji as two.
view TitleBox(first: Title?, on.edit: Title?) {
  var shown = first?.text() else ""
  var entry = Entry(@shown.char_list(), [])

  fn take_edit(text: Str, event: TextEvent) {
    caret = event.selection?.1 else text.size
    @entry = Entry(text[..caret].char_list(), text[caret..].char_list())
    on.edit(@entry.title())

    // Changing the box would break off a word that an input method is composing.
    if not event.is_composing { drop_refused() }
  }

  fn drop_refused() {
    if @shown == @entry.text() { return }
    @shown = @entry.text()
    Window.place_caret("title", @shown.first_chars(@entry.caret))
  }

  <label>
    "Title"
    <input
      id="title"
      dir="auto"
      autocomplete="off"
      value={edit @shown}
      on.input={take_edit(value, event)}
      on.compositionend={drop_refused()}
    />
  </label>
}
