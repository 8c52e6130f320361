// Copies a link to the plant, and opens the plant in a link that someone has followed.
import browser
import icons { Icon }
import router
import widgets/dialog
import widgets/toasts
import ./examples { first_design }
import ./link { read_link, write_link }
import ./workspace
import ./design

// A link's plant, while the person decides whether it should replace their own. This isn't asked by
// dialog.confirm, since a change of address can decline that.
var offered: design.Design? = none

task follow_link {
  restart on router.fragment()

  text = router.fragment()
  if text.is_empty() { return }
  open_link(text)

  // Otherwise a reload would open the link again, over any changes. Only the fragment may change,
  // or the next link would load the page afresh, and lose what Undo remembers.
  router.replace("#")
}

fn open_link(text: Str) {
  shared = read_link(text) else {
    toasts.show("That link is damaged, so its plant couldn't be opened.", kind: :error)
    return
  }

  mine = workspace.newest_design()
  has_own_work = mine != first_design and mine != shared
  if has_own_work { @offered = shared } else { accept(shared) }
}

fn accept(shared: design.Design) {
  workspace.replace_design(shared)
  @offered = none
}

action copy_link() {
  skip if running

  (path, _) = router.url.cut('#')
  if await Clipboard.write("{window.origin}{path}#{write_link(workspace.design)}") {
    toasts.show("Copied a link to this plant.", kind: :success)
  } else {
    toasts.show("This browser wouldn't copy the link.", kind: :error)
  }
}

pub view Sharing() {
  <button class="ghost" on.click={copy_link()}><Icon name={icons.link}/>"Copy link"</button>
  if @offered is some(shared) {
    <dialog.AlertDialog
      class="confirm"
      aria-label="Open the plant in this link?"
      on.close={@offered = none}
    >
      <h2>"Open the plant in this link?"</h2>
      <p>"It will replace the one that's saved in this browser."</p>
      <div class="confirm-buttons">
        <button on.click={@offered = none}>"Keep mine"</button>
        <button class="primary" on.click={accept(shared)}>"Open it"</button>
      </div>
    </dialog.AlertDialog>
  }
}
