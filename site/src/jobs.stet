// The repairs that are under way, and the valves that they hold shut.
import ./design { Design }
import ./isolation { Isolation, isolate, isolates, items_inside }
import ./names { HallIndex, Item, Site, Unit }
import ./pipework { build }
import ./plant { Plant }

// A job holds shut the valves that it would close alone, whatever else is under way.
pub data Job { item: Item, isolation: Isolation }

pub fn job_on(plant: Plant, item: Item) -> Job {
  claim result.item == item and isolates(plant, item, result.isolation)

  Job { item, isolation: isolate(plant, item) }
}

pub fn Job.holds(self, site: Site) -> Bool {
  claim result == any joint in @isolation.closed { joint.site == site }

  @isolation.closed.any(joint => joint.site == site)
}

// The jobs for which this valve stays shut, once this one has been handed back.
pub fn Job.others_holding(self, site: Site, jobs: [Job]) -> List<Item> {
  claim every item: Item {
    result.has(item) == (item != @item and any job in jobs { job.item == item and job.holds(site) })
  }

  jobs.filter(job => job.item != @item and job.holds(site)).map(job => job.item)
}

pub fn Job.valves_to_open(self, jobs: [Job]) -> List<Site> {
  // Water is never let into another job.
  claim every job in jobs {
    job.item == @item or every joint in job.isolation.closed { not result.has(joint.site) }
  }

  // No valve is left shut for nobody, and none is opened that this job didn't close.
  claim every site: Site {
    is_needed = any job in jobs { job.item != @item and job.holds(site) }
    result.has(site) == (@holds(site) and not is_needed)
  }

  @isolation.closed.map(joint => joint.site).filter(site => @others_holding(site, jobs).is_empty())
}

pub spec fn clash(a: Job, b: Job) -> Bool {
  (any joint in a.isolation.closed { b.item == :valve(joint.site) })
    or (any joint in b.isolation.closed { a.item == :valve(joint.site) })
}

// A valve can't be both held shut and repaired.
pub fn Job.clashes_with(self, other: Job) -> Bool {
  claim result == clash(self, other)

  (other.item is :valve(theirs) and @holds(theirs)) or (@item is :valve(mine) and other.holds(mine))
}

// A link or a saved plant may have jobs that could never have been started.
pub fn has_possible_jobs(design: Design) -> Bool {
  plant = build(design)
  items = plant.items()
  design.jobs.all(item => items.has(item))
    and Set.of(design.jobs).size == design.jobs.size
    and not has_clash(design.jobs.map(item => job_on(plant, item)))
}

fn has_clash(jobs: [Job]) -> Bool {
  claim result == any a in jobs {
    any b in jobs { clash(a, b) }
  }

  jobs.any(job => jobs.any(other => job.clashes_with(other)))
}

// The job's part is still there, with the same valves round it and the same things inside them.
spec fn is_undisturbed(before: Plant, after: Plant, item: Item, removed_hall: HallIndex?) -> Bool {
  (was, now) = (job_on(before, item), job_on(after, item))
  after.items().has(item)
    and not (removed_hall is some(hall)
      and touches_a_cooler_that_goes_or_moves_up(before, was, hall))
    and (every site: Site { was.holds(site) == now.holds(site) })
    and (every other: Item {
      items_inside(before, was.isolation).has(other)
        == items_inside(after, now.isolation).has(other)
    })
}

// The removed hall's coolers go, and later halls' move up a letter. One of those is inside the
// job's valves, or the job holds its inlet or outlet valve.
spec fn touches_a_cooler_that_goes_or_moves_up(
  plant: Plant,
  job: Job,
  removed_hall: HallIndex,
) -> Bool {
  (any item in items_inside(plant, job.isolation) {
    item is :part(:machine(:cooler(hall, _))) and hall >= removed_hall
  })
    or (any joint in job.isolation.closed {
      joint.site.arm == :branch and joint.site.tee.unit is :cooler(hall, _) and hall >= removed_hall
    })
}

// The earliest job that has to be handed back before the design can be changed in this way. The two
// designs don't show which hall was removed, since the next one's coolers take over its tags.
pub fn first_in_the_way(before: Design, after: Design, removed_hall: HallIndex? = none) -> Item? {
  claim if build(before) returns old_plant and build(after) returns new_plant {
    match result {
      none => every item in before.jobs { is_undisturbed(old_plant, new_plant, item, removed_hall) }
      some(named) => any at, item in before.jobs {
        item == named
          and not is_undisturbed(old_plant, new_plant, item, removed_hall)
          and every earlier in before.jobs[..at] {
            is_undisturbed(old_plant, new_plant, earlier, removed_hall)
          }
      }
    }
  }

  // Nobody who's working on a cooler finds that it has gone, or that its tag now means another.
  claim if result is none and removed_hall is some(removed) and build(before) returns plant {
    every item in before.jobs {
      if item is :part(:machine(:cooler(hall, index))) and hall >= removed {
        not plant.parts.has(:machine(:cooler(hall, index)))
      }
    }
  }

  if before.jobs.is_empty() { return none }
  (was, next) = (build(before), build(after))
  for item in before.jobs {
    if not leaves_alone(was, next, item, removed_hall) { return item }
  }

  none
}

fn leaves_alone(before: Plant, after: Plant, item: Item, removed_hall: HallIndex?) -> Bool {
  claim result == is_undisturbed(before, after, item, removed_hall)

  (was, now) = (job_on(before, item), job_on(after, item))
  (was_inside, now_inside) =
    (items_inside(before, was.isolation), items_inside(after, now.isolation))

  if removed_hall is some(hall) and has_cooler_from(before, was, hall) { return false }

  // A change elsewhere can put the same things in another order.
  after.items().has(item)
    and was.isolation.closed.all(joint => now.holds(joint.site))
    and now.isolation.closed.all(joint => was.holds(joint.site))
    and was_inside.all(other => now_inside.has(other))
    and now_inside.all(other => was_inside.has(other))
}

fn has_cooler_from(plant: Plant, job: Job, first_hall: HallIndex) -> Bool {
  require job.isolation.lost.size == plant.parts.size
  claim result == touches_a_cooler_that_goes_or_moves_up(plant, job, first_hall)

  branches = job.isolation.closed.filter(joint => joint.site.arm == :branch)
  branches.any(joint => is_cooler_from(joint.site.tee.unit, first_hall))
    or items_inside(plant, job.isolation)
      .any(item => item is :part(:machine(unit)) and is_cooler_from(unit, first_hall))
}

fn is_cooler_from(unit: Unit, first_hall: HallIndex) -> Bool {
  unit is :cooler(hall, _) and hall >= first_hall
}
