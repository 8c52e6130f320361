// Says whether the plant is maintainable.
import icons { Icon }
import ./remedy_buttons { MendButton, TrimButton }
import ./selection
import ./workspace

pub view Verdict() {
  review = workspace.review

  <div class="verdict" class.passes={review.is_maintainable()} role="status">
    if review.is_maintainable() {
      <h2><Icon name={icons.shield_check}/>"Maintainable"</h2>
      <p>"All {review.repairs.size} repairs can be done while running."</p>
      <TrimButton/>
    } else {
      <h2><Icon name={icons.triangle_alert}/>"Not maintainable"</h2>
      <p>"{review.blocked.size} of {review.repairs.size} repairs can't be done while running."</p>
      <div class="row">
        <button class="primary" on.click={select_next_blocked()}>
          if workspace.repair?.is_safe == false { "Show the next" } else { "Show me one" }
        </button>
        <MendButton/>
      </div>
    }
  </div>
}

// Goes to the next of the repairs that can't be done while running, and round to the first again.
fn select_next_blocked() {
  blocked = workspace.review.blocked
  at = blocked.find_where(it => it.item == selection.selected) else -1
  next = blocked.get(at + 1) else blocked.first() else return
  selection.select(next.item)
}
