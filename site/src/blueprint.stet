// What a design's network has to be, for the proofs to hold `build` to. It's written apart from
// pipework.stet, and mustn't share its helpers, or one slip would change both.
import ./design { Design }
import ./names { HallIndex, Part, Tee, Unit }
import ./plant { Hall, Machine, Plant }

// The machine is this unit, at this rating, and its part and its two tees are its own.
pub spec fn is_installed(parts: [Part], machine: Machine, unit: Unit, rating: Int) -> Bool {
  machine.unit == unit
    and machine.rating == rating
    and parts.get(machine.part) == some(Part.machine(unit))
    and parts.get(machine.inlet) == some(Part.tee(Tee { unit, end: :inlet }))
    and parts.get(machine.outlet) == some(Part.tee(Tee { unit, end: :outlet }))
}

pub spec fn has_chillers_of(design: Design, plant: Plant) -> Bool {
  plant.chillers.size == design.chillers and every index, chiller in plant.chillers {
    is_installed(plant.parts, chiller, :chiller(index), design.chiller_kw)
  }
}

pub spec fn has_pumps_of(design: Design, plant: Plant) -> Bool {
  plant.pumps.size == design.pumps and every index, pump in plant.pumps {
    is_installed(plant.parts, pump, :pump(index), design.pump_flow * 25)
  }
}

pub spec fn is_hall(parts: [Part], hall: Hall, index: HallIndex, load: Int) -> Bool {
  hall.load == load
    and hall.coolers.size == 2
    and is_installed(parts, hall.coolers[0], :cooler(index, 0), load)
    and is_installed(parts, hall.coolers[1], :cooler(index, 1), load)
}

pub spec fn has_halls_of(design: Design, plant: Plant) -> Bool {
  plant.halls.size == design.hall_loads.size and every index, hall in plant.halls {
    is_hall(plant.parts, hall, index, design.hall_loads[index])
  }
}
