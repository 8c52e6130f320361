import ./drawing { Drawing }
import ./settings { Settings }
import ./verdict { Verdict }

view Page() {
  <div class="app">
    <header class="masthead">
      <hgroup>
        <h1>"Cooling Plant With Spares"</h1>
        <p>"Can you repair any one part without a server hall going warm?"</p>
      </hgroup>
    </header>
    <main class="bench">
      <section class="board" aria-label="Drawing"><Drawing/></section>
      <aside class="findings" aria-label="Findings"><Verdict/></aside>
      <Settings/>
    </main>
  </div>
}
