// The button that copies the open puzzle's address.
import browser
import icons { Icon }
import router
import widgets/dialog
import widgets/toasts

pub view CopyLink() {
  var refused_link: Text? = none

  action copy_link() {
    skip if running

    link = "{window.origin}{router.url}"
    if await Clipboard.write(link) {
      toasts.show("Link copied.", kind: :success, duration: 3s)
    } else {
      @refused_link = link
    }
  }

  <button class="ghost small" on.click={copy_link()}><Icon name={icons.link}/>"Copy link"</button>
  if @refused_link is some(link) {
    <dialog.Dialog class="by-hand" aria-label="Copy the link" on.close={@refused_link = none}>
      <h2>"Copy the link"</h2>
      <p>"This browser wouldn’t copy it, so here it is to copy by hand."</p>
      <textarea
        aria-label="Link"
        readonly
        autofocus
        value={link}
        on.focus={select_all(event)}
      ></textarea>
      <button on.click={@refused_link = none}>"Close"</button>
    </dialog.Dialog>
  }
}

fn select_all(event: BasicEvent) {
  if browser.event_of(event.handle)?.target?.as<HTMLTextAreaElement>() is some(field) {
    field.select()
  }
}
