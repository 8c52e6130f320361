// The drawing in its frame, with its key.
import icons { Icon }
import extra/zoomable { Zoomable }
import ./drawing { Drawing }
import ./symbols { Line, ValveSymbol }
import ./workspace

pub view Board() {
  var is_fitting = false

  <section id="board" class="board dark" aria-label="Drawing">
    <header>
      <div class="segmented" role="group" aria-label="What a click does">
        <button aria-pressed={not @is_fitting} on.click={@is_fitting = false}>
          <Icon name={icons.wrench}/>"Try a repair"
        </button>
        <button aria-pressed={@is_fitting} on.click={@is_fitting = true}>
          <Icon name={icons.circle_plus}/>"Fit valves"
        </button>
      </div>
      <p>
        if @is_fitting {
          "Pick a + to fit a valve, or a valve to take it out."
        } else {
          "Pick any machine, pipe, tee or valve."
        }
      </p>
    </header>
    <Zoomable label="The plant" most={4.0}><Drawing is_fitting={@is_fitting}/></Zoomable>
    <ul class="key">
      <KeyEntry label="Open valve"><ValveSymbol/></KeyEntry>
      <KeyEntry label="Closed valve"><g class="closed"><ValveSymbol/></g></KeyEntry>
      <KeyEntry label="Isolated"><g class="lost"><Line path="M-11 0H11"/></g></KeyEntry>
      <KeyEntry label="Can't be repaired while running">
        <g class="blocked"><ValveSymbol/></g>
      </KeyEntry>
      if not workspace.jobs.is_empty() {
        <KeyEntry label="Held shut"><g class="held"><ValveSymbol/></g></KeyEntry>
        <KeyEntry label="Out for a job"><g class="in-job"><Line path="M-11 0H11"/></g></KeyEntry>
        <KeyEntry label="Has to wait"><g class="waiting"><ValveSymbol/></g></KeyEntry>
      }
    </ul>
  </section>
}

view KeyEntry(label: Str, children: view()) {
  <li><svg viewBox="-15 -15 30 30" aria-hidden="true">children()</svg>{label}</li>
}
