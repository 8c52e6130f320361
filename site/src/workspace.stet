// All that the views show, worked out from the saved plant and the item that's selected.
import ./cooling { intact_circuits }
import ./duty { duty_of }
import ./isolation { Isolation, items_inside }
import ./jobs { job_on }
import ./names { Item }
import ./outlook { Now, judge, outage_for }
import ./saving
import ./selection
import ./sheet { Sheet }
import ./shortage { shortage_of }
import ./survey { Survey }

pub live design = saving.design
pub live survey = Survey(@design)
pub live plant = @survey.plant
pub live sheet = Sheet(@design)
pub live review = @survey.review
pub live entries = @survey.entries
pub live blocked_items = Set.of(@review.blocked.map(blocked => blocked.item))

pub live jobs = @design.jobs.map(item => job_on(@plant, item))
pub live job_items = Set.of(@jobs.flat_map(job => items_inside(@plant, job.isolation)))
pub live held_sites = Set.of(@jobs.flat_map(job => job.isolation.closed.map(joint => joint.site)))
live jobs_outage = outage_for(@plant, @jobs)
pub live jobs_shortage = shortage_of(@plant, @jobs_outage.flows)

// Each repair's answer with the jobs out, in the review's order. It's empty if there are no jobs.
pub live answers: Map<Item, Now> = if @jobs.is_empty() {
  Map()
} else {
  Map.of(@review.repairs, it => (it.item, judge(@plant, @jobs, it).now))
}

pub live waiting_items = Set.of(@answers.keys().filter(item => @answers.get(item) == :wait))

// The drawing shows the plant with its jobs out, and during this repair if there is one.
pub live repair = @review.repairs.first_where(it => it.item == selection.selected)
pub live outlook = @repair.map(it => judge(@plant, @jobs, it))
live outage = @outlook?.outage else @jobs_outage
pub live flows = @outage.flows
pub live shortage = shortage_of(@plant, @flows)
pub live isolation = @repair?.isolation else Isolation.nothing(@plant)
pub live lost_items = Set.of(items_inside(@plant, @isolation))
live circuits = intact_circuits(@plant, @outage.lost)

pub live duties = Map.of(
  @plant.machines(),
  machine => (machine.unit, duty_of(machine, @outage.lost, @circuits, @flows)),
)
