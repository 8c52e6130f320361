// The repairs that are under way, and the valves that they hold shut.
import ./design { Design }
import ./isolation { Isolation, isolate, isolates }
import ./names { Item, Site }
import ./pipework { build }
import ./plant { Plant }

// A job holds shut the valves that it would close alone, whatever else is under way.
pub data Job { item: Item, isolation: Isolation }

pub fn job_on(plant: Plant, item: Item) -> Job {
  claim result.item == item and isolates(plant, item, result.isolation)

  Job { item, isolation: isolate(plant, item) }
}

pub fn Job.holds(self, site: Site) -> Bool {
  claim result == any joint in @isolation.closed { joint.site == site }

  @isolation.closed.any(joint => joint.site == site)
}

pub spec fn clash(a: Job, b: Job) -> Bool {
  (any joint in a.isolation.closed { b.item == :valve(joint.site) })
    or (any joint in b.isolation.closed { a.item == :valve(joint.site) })
}

// A valve can't be both held shut and repaired.
pub fn Job.clashes_with(self, other: Job) -> Bool {
  claim result == clash(self, other)

  (other.item is :valve(theirs) and @holds(theirs)) or (@item is :valve(mine) and other.holds(mine))
}

// A link or a saved plant may have jobs that could never have been started.
pub fn has_possible_jobs(design: Design) -> Bool {
  claim if build(design) returns plant {
    result == every later, item in design.jobs {
      plant.items().has(item) and every earlier in design.jobs[..later] {
        earlier != item and not clash(job_on(plant, earlier), job_on(plant, item))
      }
    }
  }

  plant = build(design)
  items = plant.items()
  var started = List<Job>()
  for item in design.jobs {
    if not items.has(item) { return false }
    job = job_on(plant, item)
    if started.any(earlier => earlier.item == item or earlier.clashes_with(job)) { return false }
    started.push(job)
  }

  true
}
