// Opens a plant from a link or an example. It asks first if that would replace someone's own, or
// one that this tab hadn't shown.
import widgets/dialog
import ./design { Design }
import ./examples { Example }
import ./saving
import ./selection

data Offer { design: Design, question: Text }

// This isn't asked by dialog.confirm, since a change of address can decline that.
var waiting: Offer? = none

pub fn offer_plant(design: Design, question: Str) {
  was_behind = not saving.is_newest(saving.design)
  mine = saving.design
  has_own_work = mine != design and not Example.all.any(example => example.design() == mine)
  if has_own_work or was_behind { @waiting = Offer { design, question } } else { accept(design) }
}

fn accept(design: Design) {
  if not saving.submit(:replace_plant_and_jobs(design)) { return }
  selection.put_plan_away()
  @waiting = none
}

pub view OfferDialog() {
  offer = @waiting else return

  <dialog.AlertDialog class="confirm" aria-label={offer.question} on.close={@waiting = none}>
    <h2>{offer.question}</h2>
    <p>"It will replace the one that's saved in this browser."</p>
    <div class="confirm-buttons">
      <button on.click={@waiting = none}>"Keep mine"</button>
      <button class="primary" on.click={accept(offer.design)}>"Open it"</button>
    </div>
  </dialog.AlertDialog>
}
