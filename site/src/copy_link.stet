// Sending a table. Copying isn't a move, so it's told of in a toast, and leaves the note alone.
import browser
import icons { Icon }
import router
import widgets/dialog
import widgets/toasts

import ./links

// A test can't make the browser's own clipboard refuse, so it stands in for this.
pub port Copier {
  write(text: Str) within forever -> copied | refused
}

pub data BrowserCopier {}

pub BrowserCopier is Copier {
  fn write(self, text: Str) -> Copier.write {
    if await Clipboard.write(text) { :copied } else { :refused }
  }
}

pub view CopyLink() {
  var refused_link: Text? = none

  action copy_link() {
    skip if running

    link = "{window.origin}{router.url.cut('?').0}{links.own_query()}"
    if await Copier.write(link) is :copied {
      toasts.show("Link copied.", kind: :success)
    } else {
      @refused_link = link
    }
  }

  <button class="ghost" on.click={copy_link()}><Icon name={icons.link}/>"Copy link"</button>
  if @refused_link is some(link) { <ShownLink link={link} on.close={@refused_link = none}/> }
}

view ShownLink(link: Str, on.close) {
  <dialog.Dialog aria-label="Copy the link yourself" on.close={on.close()}>
    <h2>"Copy the link yourself"</h2>
    <label>
      "This browser wouldn’t copy it, so here it is."
      <textarea readonly autofocus value={link} on.mount={element.select()}></textarea>
    </label>
    <footer><button class="primary" on.click={on.close()}>"Back to the lily"</button></footer>
  </dialog.Dialog>
}
