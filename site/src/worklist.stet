// The jobs that are under way, and what they mean for the other repairs and the halls.
import ./jobs { Job }
import ./selection
import ./wording { describe, describe_shortage }
import ./workspace

pub view WorkList() {
  jobs = workspace.jobs

  if jobs.is_empty() { return }

  under_way = jobs.size.with_noun("job", "jobs")
  others = workspace.review.repairs.size - jobs.size

  <section class="work" aria-label="Work under way">
    <p role="status">
      "With {under_way} under way, {workspace.waiting_items.size} of the other {others} repairs have to wait."
    </p>
    if describe_shortage(workspace.jobs_shortage) is some(shortage) {
      <p class="alert danger" role="alert">"The work under way leaves {shortage}."</p>
    }
    <h2>"Work under way"</h2>
    <ol>
      for job in jobs key job.item.tag() { <JobLine job={job}/> }
    </ol>
  </section>
}

view JobLine(job: Job) {
  valves = job.isolation.closed.map(joint => joint.site.tag())

  <li>
    <button
      class="plain"
      aria-current={selection.selected == job.item}
      on.click={selection.select(job.item)}
    >
      <span><b>{job.item.tag()}</b>" {describe(job.item)}"</span>
      <small>
        if valves.is_empty() { "The whole plant is drained." } else { "{valves.join(", ")}" }
      </small>
    </button>
  </li>
}
