// Keeps one press of the mouse from doing a second thing that the person hasn't had time to see.
import browser

var is_dropping = false

// One press can make two edits, by leaving a field and then clicking, or as a double click. If the
// first is refused for a newer plant, the second would land on that one.
pub fn drop_the_rest() { @is_dropping = true }

task drop_clicks_until_the_next_press {
  document.on_mousedown(event => if event.detail < 2 { @is_dropping = false }, capture: true)
  document.on_click(
    event => if @is_dropping and event.detail > 0 { event.stop_propagation() },
    capture: true,
  )
}

// A button that can take the place of one that has just been clicked, and so ignores the second
// half of a double click.
pub view SingleClickButton(children: view(), on.press, ...button) {
  <button on.click={if event.click_count < 2 { on.press() }} ...>
    children()
  </button>
}
