// The part of a plan that starts its job, or hands that back.
import widgets/dialog
import ./jobs { Job }
import ./presses { SingleClickButton }
import ./saving
import ./selection
import ./shortage { Shortage }
import ./wording { describe_clash, describe_shortage, in_words }
import ./workspace

// `shortage` is with this job and all the others out together.
pub view StartJob(job: Job, shortage: Shortage) {
  live clashing = workspace.jobs.filter(other => other.clashes_with(job))

  fn start() {
    (seen, item) = (copy workspace.design, job.item)
    if describe_shortage(shortage) is some(harm) {
      is_wanted = await dialog.confirm(
        "Start {item.tag()} anyway?",
        detail: "That would leave {harm}.",
        accept: "Start it",
        is_destructive: true,
      )

      if not is_wanted { return }
    }

    saving.submit(:start_job(item), seen)
  }

  <section class="handover">
    for other in @clashing key other.item.tag() {
      <p class="clash">{describe_clash(job, other)}</p>
    }
    <button disabled={not @clashing.is_empty()} on.click={await start()}>"Start this job"</button>
  </section>
}

pub view HandBack(job: Job) {
  live opened = job.valves_to_open(workspace.jobs).map(site => site.tag())

  fn hand_back() {
    // If its plan stayed open, it would be drawn as a repair that's being tried, with its valves
    // shut.
    if saving.submit(:hand_back(job.item)) { selection.put_plan_away() }
  }

  <section class="handover">
    <p>
      "Handing it back opens {if @opened.is_empty() { "no valves" } else { in_words(@opened, "and") }}."
    </p>
    for joint in job.isolation.closed key joint.site.tag() {
      others = job.others_holding(joint.site, workspace.jobs).map(item => item.tag())
      if others.is_empty() { continue }
      <p>"{joint.site.tag()} stays shut for {in_words(others, "and")}."</p>
    }

    // It takes the place of the button that starts the job.
    <SingleClickButton on.press={hand_back()}>"Hand back"</SingleClickButton>
  </section>
}
