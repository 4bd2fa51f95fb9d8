// The button that gives a link to a depot.
import browser
import widgets/dialog

import ./rules/design { Design }
import ./rules/link { code_of }

// The depot is after the #, so it's never sent to the server that has the page.
fn link_to(design: Design) -> Text {
  "{window.origin}{window.location.pathname}#{code_of(design)}"
}

pub view ShareButton(design: Design, ...button) {
  var link: Text? = none

  <button on.click={@link = link_to(design)} ...>"Share"</button>
  if @link is some(link) { <LinkDialog link={link} on.close={@link = none}/> }
}

view LinkDialog(link: Text, on.close) {
  var notice = ""

  action copy_link() {
    skip if running

    is_copied = await Clipboard.write(link)
    @notice = if is_copied {
      "Copied."
    } else {
      "This browser wouldn't copy it. Copy it from the box."
    }
  }

  <dialog.Dialog aria-label="Share this depot" on.close={on.close()}>
    <h2>"Share this depot"</h2>
    <p>"The link holds the whole depot as it is now, without your best."</p>
    <input
      id="link"
      aria-label="Link"
      readonly
      value={link}
      on.focus={document.element("input#link").select()}
    />
    <p role="status">{@notice}</p>
    <footer>
      <button on.click={on.close()}>"Close"</button>
      <button class="primary" autofocus on.click={copy_link()}>"Copy link"</button>
    </footer>
  </dialog.Dialog>
}
