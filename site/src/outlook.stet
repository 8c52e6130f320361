// Judges each repair with all the jobs out too.
import ./cooling { Flow, is_shared_in_turn, is_workable, share_cooling }
import ./jobs { Job, clash }
import ./names { Item }
import ./plant { Plant }
import ./review { Repair }
import ./shortage { cools_every_hall, shortage_of }

pub table Now | label: Str {
  yes         | "Yes"
  wait        | "Wait"
  no          | "No"
  under_way   | "Under way"
}

// How the plant runs with some jobs out. `lost` is as in an Isolation.
pub data Outage { lost: List<Bool>, flows: List<Flow> }

pub spec fn is_outage_for(plant: Plant, jobs: [Job], outage: Outage) -> Bool {
  outage.lost.size == plant.parts.size
    and (every part in 0..plant.parts.size {
      outage.lost[part] == any job in jobs { job.isolation.lost.get(part) == true }
    })
    and is_workable(plant, outage.lost, outage.flows)
    and is_shared_in_turn(plant, outage.lost, outage.flows)
}

pub fn outage_for(plant: Plant, jobs: [Job]) -> Outage {
  claim is_outage_for(plant, jobs, result)

  lost = List.filled_by(plant.parts.size, part => jobs.any(job => job.isolation.lost[part]))
  Outage { flows: share_cooling(plant, lost), lost }
}

// `outage` has the repair and all the jobs out together.
pub data Outlook { now: Now, outage: Outage }

pub fn judge(plant: Plant, jobs: [Job], repair: Repair) -> Outlook {
  spec is_started = any job in jobs { job.item == repair.item }
  spec has_clash = any job in jobs { clash(job, as_job(repair)) }
  claim is_outage_for(plant, jobs + [as_job(repair)], result.outage)
  claim result.now
    == if is_started {
      :under_way
    } else if not has_clash and cools_every_hall(plant, result.outage.flows) {
      :yes
    } else if repair.is_safe {
      :wait
    } else {
      :no
    }

  tried = as_job(repair)
  outage = outage_for(plant, jobs + [tried])
  now: Now = if jobs.any(job => job.item == repair.item) {
    :under_way
  } else if shortage_of(plant, outage.flows).is_empty()
      and not jobs.any(job => job.clashes_with(tried)) {
    :yes
  } else if repair.is_safe {
    :wait
  } else {
    :no
  }

  Outlook { now, outage }
}

pub fn as_job(repair: Repair) -> Job {
  claim result.item == repair.item and result.isolation == repair.isolation

  Job { item: repair.item, isolation: repair.isolation }
}

// The jobs of which any one, if it were handed back, would allow the repair.
pub fn waits_for(plant: Plant, jobs: [Job], repair: Repair) -> List<Item> {
  jobs
    .map(job => job.item)
    .filter(item => judge(plant, jobs.filter(job => job.item != item), repair).now == :yes)
}
