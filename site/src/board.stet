// The drawing in its frame, with its key.
import extra/zoomable { Zoomable }
import ./drawing { Drawing }
import ./symbols { Line, ValveSymbol }

pub view Board() {
  <section id="board" class="board dark" aria-label="Drawing">
    <header><p>"Pick any machine, pipe, tee or valve to isolate it."</p></header>
    <Zoomable label="The plant" most={4.0}><Drawing/></Zoomable>
    <ul class="key">
      <KeyEntry label="Open valve"><ValveSymbol/></KeyEntry>
      <KeyEntry label="Closed valve"><g class="closed"><ValveSymbol/></g></KeyEntry>
      <KeyEntry label="Isolated"><g class="lost"><Line path="M-12 0H12"/></g></KeyEntry>
      <KeyEntry label="Can't be repaired while running">
        <g class="blocked"><ValveSymbol/></g>
      </KeyEntry>
    </ul>
  </section>
}

view KeyEntry(label: Str, children: view()) {
  <li><svg viewBox="-15 -15 30 30" aria-hidden="true">children()</svg>{label}</li>
}
