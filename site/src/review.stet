// Tries every repair, and says whether the plant is maintainable.
import ./cooling { Flow, is_shared_in_turn, is_workable, live_mains, share_cooling }
import ./isolation { Isolation, isolate, isolates }
import ./names { Item }
import ./plant { Plant }
import ./shortage { cools_every_hall, shortage_of }

// `is_safe` says that every hall stays cool, so the repair can be done while the plant is running.
pub data Repair { item: Item, isolation: Isolation, flows: List<Flow>, is_safe: Bool }

pub spec fn is_true_to(plant: Plant, repair: Repair) -> Bool {
  isolates(plant, repair.item, repair.isolation)
    and is_workable(plant, repair.isolation.lost, repair.flows)
    and is_shared_in_turn(plant, repair.isolation.lost, repair.flows)
    and repair.is_safe == cools_every_hall(plant, repair.flows)
}

pub fn plan_repair(plant: Plant, item: Item) -> Repair {
  claim result.item == item and is_true_to(plant, result)

  // No hall counts on a machine that's inside the closed valves, or on water passing one of those.
  claim every flow in result.flows {
    every machine in [flow.circuit.pump, flow.circuit.chiller, flow.circuit.cooler] {
      every part in [machine.part, machine.inlet, machine.outlet] {
        result.isolation.lost.get(part) == false
      }
    }
  }

  claim every joint in live_mains(plant, result.isolation.lost) {
    result.isolation.lost.get(joint.a) == false and not result.isolation.closed.has(joint)
  }

  // Nobody is told to rely on the very machine that they're taking apart.
  claim every flow in result.flows {
    every machine in [flow.circuit.pump, flow.circuit.chiller, flow.circuit.cooler] {
      if plant.parts.get(machine.part) is some(part) { item != :part(part) }
    }
  }

  isolation = isolate(plant, item)
  flows = share_cooling(plant, isolation.lost)
  Repair { item, isolation, flows, is_safe: shortage_of(plant, flows).is_empty() }
}

// `blocked` has those of the repairs that can't be done while running.
pub data Review { repairs: List<Repair>, blocked: List<Repair> }

pub fn Review.is_maintainable(self) -> Bool { @blocked.is_empty() }

pub spec fn is_review_of(plant: Plant, review: Review) -> Bool {
  review.repairs.map(repair => repair.item) == plant.items()
    and (every repair in review.repairs { is_true_to(plant, repair) })
    and review.blocked == review.repairs.filter(repair => not repair.is_safe)
}

pub fn review_plant(plant: Plant) -> Review {
  claim is_review_of(plant, result)
  claim result.is_maintainable()
    == (every repair in result.repairs { cools_every_hall(plant, repair.flows) })

  repairs = plant.items().map(item => plan_repair(plant, item))
  Review { blocked: repairs.filter(repair => not repair.is_safe), repairs }
}
