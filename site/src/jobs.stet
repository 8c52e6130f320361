// The repairs that are under way, and the valves that they hold shut.
import ./design { Design }
import ./isolation { Isolation, isolate, isolates, items_inside }
import ./names { Item, Site }
import ./pipework { build }
import ./plant { Plant }

// A job holds shut the valves that it would close alone, whatever else is under way.
pub data Job { item: Item, isolation: Isolation }

pub fn job_on(plant: Plant, item: Item) -> Job {
  claim result.item == item and isolates(plant, item, result.isolation)

  Job { item, isolation: isolate(plant, item) }
}

pub fn Job.holds(self, site: Site) -> Bool {
  claim result == any joint in @isolation.closed { joint.site == site }

  @isolation.closed.any(joint => joint.site == site)
}

// The jobs for which this valve stays shut, once this one has been handed back.
pub fn Job.others_holding(self, site: Site, jobs: [Job]) -> List<Item> {
  claim every item: Item {
    result.has(item) == (item != @item and any job in jobs { job.item == item and job.holds(site) })
  }

  jobs.filter(job => job.item != @item and job.holds(site)).map(job => job.item)
}

pub fn Job.valves_to_open(self, jobs: [Job]) -> List<Site> {
  // Water is never let into another job.
  claim every job in jobs {
    job.item == @item or every joint in job.isolation.closed { not result.has(joint.site) }
  }

  // No valve is left shut for nobody, and none is opened that this job didn't close.
  claim every site: Site {
    is_needed = any job in jobs { job.item != @item and job.holds(site) }
    result.has(site) == (@holds(site) and not is_needed)
  }

  @isolation.closed.map(joint => joint.site).filter(site => @others_holding(site, jobs).is_empty())
}

pub spec fn clash(a: Job, b: Job) -> Bool {
  (any joint in a.isolation.closed { b.item == :valve(joint.site) })
    or (any joint in b.isolation.closed { a.item == :valve(joint.site) })
}

// A valve can't be both held shut and repaired.
pub fn Job.clashes_with(self, other: Job) -> Bool {
  claim result == clash(self, other)

  (other.item is :valve(theirs) and @holds(theirs)) or (@item is :valve(mine) and other.holds(mine))
}

// A link or a saved plant may have jobs that could never have been started.
pub fn has_possible_jobs(design: Design) -> Bool {
  claim if build(design) returns plant {
    result == every later, item in design.jobs {
      plant.items().has(item) and every earlier in design.jobs[..later] {
        earlier != item and not clash(job_on(plant, earlier), job_on(plant, item))
      }
    }
  }

  plant = build(design)
  items = plant.items()
  var started = List<Job>()
  for item in design.jobs {
    if not items.has(item) { return false }
    job = job_on(plant, item)
    if started.any(earlier => earlier.item == item or earlier.clashes_with(job)) { return false }
    started.push(job)
  }

  true
}

// The job's part is still there, with the same valves round it and the same things inside them.
spec fn is_undisturbed(before: Plant, after: Plant, item: Item) -> Bool {
  (was, now) = (job_on(before, item), job_on(after, item))
  after.items().has(item)
    and (every site: Site { was.holds(site) == now.holds(site) })
    and (every other: Item {
      items_inside(before, was.isolation).has(other)
        == items_inside(after, now.isolation).has(other)
    })
}

// The earliest job that has to be handed back before the design can be changed in this way.
pub fn first_in_the_way(before: Design, after: Design) -> Item? {
  claim result
    == before.jobs.first_where(item => not is_undisturbed(build(before), build(after), item))

  if before.jobs.is_empty() { return none }
  (was, next) = (build(before), build(after))
  before.jobs.first_where(item => not leaves_alone(was, next, item))
}

fn leaves_alone(before: Plant, after: Plant, item: Item) -> Bool {
  claim result == is_undisturbed(before, after, item)

  (was, now) = (job_on(before, item), job_on(after, item))
  (was_inside, now_inside) =
    (items_inside(before, was.isolation), items_inside(after, now.isolation))

  // A change elsewhere can put the same things in another order.
  after.items().has(item)
    and was.isolation.closed.all(joint => now.holds(joint.site))
    and now.isolation.closed.all(joint => was.holds(joint.site))
    and was_inside.all(other => now_inside.has(other))
    and now_inside.all(other => was_inside.has(other))
}
