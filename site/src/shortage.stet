// Which halls go short. The verdict, the schedule, the warnings and the drawing all ask here, so
// they can't disagree.
import ./cooling { Flow, received, total_to }
import ./plant { Plant }

pub spec fn cools_every_hall(plant: Plant, flows: [Flow]) -> Bool {
  every index, hall in plant.halls { total_to(flows, index) >= hall.load }
}

pub spec fn missing_from(plant: Plant, flows: [Flow], hall: Int) -> Int {
  (plant.halls.get(hall)?.load else 0) - total_to(flows, hall)
}

// The halls that get less than their loads, among the first `count`.
pub spec fn left_short(plant: Plant, flows: [Flow], count: Int) -> [Int] {
  range_list(0, count).filter(hall => missing_from(plant, flows, hall) > 0)
}

// The positions of the halls that get less than their loads, and what the halls lack in all.
pub data Shortage { halls: List<Int>, kw: Int }

pub fn Shortage.is_empty(self) -> Bool { @halls.is_empty() }

pub fn shortage_of(plant: Plant, flows: [Flow]) -> Shortage {
  claim result.is_empty() == cools_every_hall(plant, flows)
  claim result.halls == left_short(plant, flows, plant.halls.size)
  claim result.kw == range_list(0, plant.halls.size).sum(hall => missing_from(plant, flows, hall))

  var halls = List<Int>(), kw = 0
  for index, hall in plant.halls {
    invariant halls == left_short(plant, flows, index)
    invariant kw == range_list(0, index).sum(earlier => missing_from(plant, flows, earlier))

    missing = hall.load - received(flows, index)
    if missing > 0 { halls.push(index) }
    kw += missing
  }

  Shortage { halls, kw }
}
