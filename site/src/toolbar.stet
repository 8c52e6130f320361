// The buttons along the top of the page, and the keyboard's shortcuts.
import icons { Icon }
import widgets/menus
import widgets/shortcuts { Command }
import ./examples { Example }
import ./offer { offer_plant }
import ./saving
import ./selection
import ./sharing { Sharing }

pub type Action = undo | redo | reopen

pub const commands = [
  Command { id: Action.undo, label: "Undo", keys: "mod+z" },
  Command { id: Action.redo, label: "Redo", keys: "mod+shift+z" },
  Command { id: Action.reopen, label: "Reopen the valves", keys: "escape" },
]

pub fn run(command: Action) {
  match command {
    :undo => saving.submit(:undo)
    :redo => saving.submit(:redo)
    :reopen => selection.put_plan_away()
  }
}

pub view Toolbar() {
  <div class="row toolbar">
    <button
      class="ghost icon"
      aria-label="Undo"
      data-tip="Undo"
      disabled={not saving.history.can_undo()}
      on.click={run(:undo)}
    >
      <Icon name={icons.undo_2}/>
    </button>
    <button
      class="ghost icon"
      aria-label="Redo"
      data-tip="Redo"
      disabled={not saving.history.can_redo()}
      on.click={run(:redo)}
    >
      <Icon name={icons.redo_2}/>
    </button>
    <Examples/>
    <Sharing/>
  </div>
}

view Examples() {
  fn open(example: Example) { offer_plant(example.design(), "Open this example plant?") }

  <menus.Menu class="ghost">
    view label() { "Examples" <Icon name={icons.chevron_down}/> }
    for example in Example.all {
      <menus.MenuItem on.click={open(example)}>{example.title}</menus.MenuItem>
    }
  </menus.Menu>
}
