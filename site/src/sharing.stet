// Copies a link to the plant, and opens the plant in a link that someone has followed.
import browser
import icons { Icon }
import router
import widgets/toasts
import ./link { read_link, write_link }
import ./offer { offer_plant }
import ./workspace

task follow_link {
  restart on router.fragment()

  text = router.fragment()
  if text.is_empty() { return }
  open_link(text)

  // Otherwise a reload would open the link again, over any changes. Only the fragment may change,
  // or the next link would load the page afresh, and lose what Undo remembers.
  router.replace("#")
}

fn open_link(text: Str) {
  shared = read_link(text) else {
    toasts.show("That link is damaged, so its plant couldn't be opened.", kind: :error)
    return
  }

  offer_plant(shared, "Open the plant in this link?")
}

action copy_link() {
  skip if running

  (path, _) = router.url.cut('#')
  if await Clipboard.write("{window.origin}{path}#{write_link(workspace.design)}") {
    toasts.show("Copied a link to this plant.", kind: :success)
  } else {
    toasts.show("This browser wouldn't copy the link.", kind: :error)
  }
}

pub view Sharing() {
  <button class="ghost" on.click={copy_link()}><Icon name={icons.link}/>"Copy link"</button>
}
