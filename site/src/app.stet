import browser
import widgets/dialog
import widgets/shortcuts
import widgets/toasts
import widgets/tooltips
import ./board { Board }
import ./offer { OfferDialog }
import ./permit { Permit }
import ./reports { Reports }
import ./saving
import ./settings { Settings }
import ./toolbar { Toolbar, commands, run }
import ./verdict { Verdict }
import ./worklist { WorkList }
import ./workspace

view Page() {
  var keys = shortcuts.Listener()

  <div
    class="app"
    on.keydown={if @keys.press(event, commands) is some(command) { run(command) }}
    on.beforeinput={keep_undo_in_its_field(event)}
  >
    <header class="masthead">
      <hgroup>
        <h1>"Cooling Plant With Spares"</h1>
        <p>"Can you repair any one part without a server hall going warm?"</p>
      </hgroup>
      <Toolbar/>
    </header>
    <LostPlantNotice/>
    <main class="bench">
      <Board/>
      <aside class="findings" aria-label="Findings" tabindex="-1">
        <Verdict/>
        <WorkList/>
        if workspace.repair is some(repair) and workspace.outlook is some(outlook) {
          <Permit repair={repair} outlook={outlook}/>
        } else {
          <Introduction/>
        }
      </aside>
      <Settings/>
      <Reports/>
    </main>
    <OfferDialog/>
    <dialog.ConfirmDialog/>
    <toasts.ToastList/>
    <tooltips.Tooltips/>
  </div>
}

// The browser has one history for all the fields, so its next step may belong to any of them.
fn keep_undo_in_its_field(event: TextEvent) {
  if event.input_type is not "historyUndo" | "historyRedo" { return }
  field = browser.event_of(event.handle)?.target?.as<Element>() else return
  if not field.matches(":focus") { event.prevent_default() }
}

// This isn't a toast, since it has to go by itself once the plant is changed.
view LostPlantNotice() {
  var is_dismissed = false

  if saving.has_lost_plant and not @is_dismissed {
    <div class="alert warning lost-plant" role="alert">
      <p>"Your saved plant couldn't be read, so this is the starting plant."</p>
      <button class="small" on.click={@is_dismissed = true}>"Dismiss"</button>
    </div>
  }
}

view Introduction() {
  <section class="introduction">
    <h2>"How it's checked"</h2>
    <ol>
      <li>"Each machine, pipe, tee and valve is taken out in turn. Valves wear out too."</li>
      <li>"The nearest valves round it are closed, and everything inside them counts as lost."</li>
      <li>"What's left has to pump water through a chiller to every hall, and back again."</li>
    </ol>
    <p>"The plant is maintainable only if every hall gets its full load every time."</p>
  </section>
}
