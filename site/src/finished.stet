// The dialog that gives a finished puzzle's link.
import browser
import icons { Icon }
import widgets/dialog
import ./homemade { Homemade }
import ./navigation

pub view Finished(made: Homemade, on.close) {
  var page_address = "{window.location.origin}{window.location.pathname}"
  var notice = ""
  live address = navigation.address_of(:homemade(made))
  live whole_link = "{@page_address}{@address}"

  action copy_link() {
    skip if running

    is_copied = await Clipboard.write(@whole_link)
    @notice = if is_copied { "Copied." } else { "This browser wouldn’t copy it. Copy it by hand." }
  }

  <dialog.Dialog class="finished" aria-label="Your puzzle’s link" on.close={on.close()}>
    <h2>"Send it to a friend"</h2>
    <p>"This link holds the whole puzzle. It’s listed in Puzzles too."</p>
    <textarea aria-label="Link" readonly spellcheck="false" value={@whole_link}></textarea>
    <footer>
      <span class="notice" role="status">{@notice}</span>
      <button type="button" class="primary" autofocus on.click={copy_link()}>
        <Icon name={icons.link}/>"Copy"
      </button>
      <a class="button" href={@address} on.click={on.close()}><Icon name={icons.play}/>"Play"</a>
      <button type="button" on.click={on.close()}>"Close"</button>
    </footer>
  </dialog.Dialog>
}
