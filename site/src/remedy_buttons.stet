// The buttons that offer the advice, the fix and the trim.
import icons { Icon }
import widgets/toasts
import ./advice { allow_repair }
import ./fix { make_maintainable }
import ./names { Item }
import ./presses { SingleClickButton }
import ./saving
import ./trim { trim_valves }
import ./wording { describe_remedy }
import ./workspace

pub view RepairAdvice(item: Item) {
  live remedy = allow_repair(workspace.survey, item)

  <div class="advice">
    <p>"To allow it, {describe_remedy(@remedy)}."</p>
    <button class="small" on.click={saving.submit(:change_design(@remedy.after))}>"Do that"</button>
  </div>
}

pub view MendButton() {
  fn mend() {
    remedy = make_maintainable(workspace.design)
    fix = describe_remedy(remedy)
    if saving.submit(:change_design(remedy.after)) { toasts.show("The fix was to {fix}.") }
  }

  <button on.click={mend()}>"Fix them all"</button>
}

pub view TrimButton() {
  fn trim() {
    before = workspace.plant.valves().size
    if not saving.submit(:change_design(trim_valves(workspace.design))) { return }
    saved = before - workspace.plant.valves().size
    toasts.show(
      if saved == 0 {
        "It needs every valve on its mains."
      } else {
        "Took out {saved} of the {before} valves."
      }
    )
  }

  // It takes the place of MendButton.
  <SingleClickButton on.press={trim()}>
    <Icon name={icons.scissors}/>"Take out unneeded valves"
  </SingleClickButton>
}
