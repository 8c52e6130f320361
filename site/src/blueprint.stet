// What a design's network has to be, for the proofs to hold `build` to. It's written apart from
// pipework.stet, and mustn't share its helpers, or one slip would change both.
import ./design { Design }
import ./names { HallIndex, Main, Part, Site, Tee, Unit }
import ./plant { Hall, Joint, Machine, Plant }

// The machine is this unit, at this rating, and its part and its two tees are its own.
pub spec fn is_installed(parts: [Part], machine: Machine, unit: Unit, rating: Int) -> Bool {
  machine.unit == unit
    and machine.rating == rating
    and parts.get(machine.part) == some(Part.machine(unit))
    and parts.get(machine.inlet) == some(Part.tee(Tee { unit, end: :inlet }))
    and parts.get(machine.outlet) == some(Part.tee(Tee { unit, end: :outlet }))
}

pub spec fn has_chillers_of(design: Design, plant: Plant) -> Bool {
  plant.chillers.size == design.chillers and every index, chiller in plant.chillers {
    is_installed(plant.parts, chiller, :chiller(index), design.chiller_kw)
  }
}

pub spec fn has_pumps_of(design: Design, plant: Plant) -> Bool {
  plant.pumps.size == design.pumps and every index, pump in plant.pumps {
    is_installed(plant.parts, pump, :pump(index), design.pump_flow * 25)
  }
}

pub spec fn is_hall(parts: [Part], hall: Hall, index: HallIndex, load: Int) -> Bool {
  hall.load == load
    and hall.coolers.size == 2
    and is_installed(parts, hall.coolers[0], :cooler(index, 0), load)
    and is_installed(parts, hall.coolers[1], :cooler(index, 1), load)
}

pub spec fn has_halls_of(design: Design, plant: Plant) -> Bool {
  plant.halls.size == design.hall_loads.size and every index, hall in plant.halls {
    is_hall(plant.parts, hall, index, design.hall_loads[index])
  }
}

pub spec fn calls_for_unit(design: Design, unit: Unit) -> Bool {
  match unit {
    :pump(index) => index < design.pumps
    :chiller(index) => index < design.chillers
    :cooler(hall, _) => hall < design.hall_loads.size
  }
}

// Each kind of machine draws from one main, and feeds the next.
pub spec fn main_of(tee: Tee) -> Main {
  match tee.unit {
    :pump(_) => if tee.end == :inlet { :returning } else { :pumped }
    :chiller(_) => if tee.end == :inlet { :pumped } else { :supply }
    :cooler(_, _) => if tee.end == :inlet { :supply } else { :returning }
  }
}

pub spec fn is_on(design: Design, main: Main, tee: Tee) -> Bool {
  calls_for_unit(design, tee.unit) and main_of(tee) == main
}

// A number that grows clockwise along a main. The pumped main goes from the last pump to the first,
// and on from the first chiller to the last. The others come in by halls F, D and B, pass their
// machines from the last to the first, and go out by halls A, C and E.
pub spec fn rank(tee: Tee) -> Int {
  match tee.unit {
    :pump(index) => -1 - index
    :chiller(index) => if tee.end == :inlet { index } else { -1 - index }
    :cooler(hall, index) => if hall is 0 | 2 | 4 {
      2 * hall + index
    } else {
      -10 - 2 * hall - index
    }
  }
}

// A pipe joins each tee to the next on its main, and on a ring, the last to the first.
pub spec fn is_piped(design: Design, from: Tee, to: Tee) -> Bool {
  main = main_of(from)
  is_next = rank(from) < rank(to) and every other: Tee {
    if is_on(design, main, other) { not (rank(from) < rank(other) < rank(to)) }
  }

  are_ends = every other: Tee {
    if is_on(design, main, other) { rank(to) <= rank(other) <= rank(from) }
  }

  is_on(design, main, from)
    and is_on(design, main, to)
    and (is_next or (are_ends and design.layout == :ring))
}

pub spec fn is_clockwise(tees: [Tee]) -> Bool {
  every later in 0..tees.size {
    every earlier in 0..later { rank(tees[earlier]) < rank(tees[later]) }
  }
}

pub spec fn calls_for_part(design: Design, part: Part) -> Bool {
  match part {
    :machine(unit) => calls_for_unit(design, unit)
    :tee(tee) => calls_for_unit(design, tee.unit)
    :pipe(from) => any to: Tee { is_piped(design, from, to) }
  }
}

// The design has this site, and this is the part that meets the site's tee there.
pub spec fn leads_to(design: Design, site: Site, part: Part) -> Bool {
  match (site.arm, part) {
    (:branch, :machine(unit)) => unit == site.tee.unit and calls_for_unit(design, unit)
    (:after, :pipe(from)) => from == site.tee and calls_for_part(design, part)
    (:before, :pipe(from)) => is_piped(design, from, site.tee)
    else => false
  }
}

// The design has a place for a valve here, whether or not one is fitted.
pub spec fn calls_for_site(design: Design, site: Site) -> Bool {
  any part: Part { leads_to(design, site, part) }
}

pub spec fn is_fitted(design: Design, parts: [Part], joint: Joint) -> Bool {
  parts.get(joint.a) == some(Part.tee(joint.site.tee))
    and joint.b < parts.size
    and leads_to(design, joint.site, parts[joint.b])
    and joint.has_valve == design.has_valve(joint.site)
}

pub spec fn has_joint_at(joints: [Joint], site: Site) -> Bool {
  any joint in joints { joint.site == site }
}

pub spec fn has_parts_of(design: Design, plant: Plant) -> Bool {
  plant.parts.all_distinct(part => part)
    and every part: Part { plant.parts.has(part) == calls_for_part(design, part) }
}

pub spec fn has_joints_of(design: Design, plant: Plant) -> Bool {
  (every joint in plant.joints { is_fitted(design, plant.parts, joint) })
    and (every site: Site {
      every part: Part {
        if leads_to(design, site, part) { has_joint_at(plant.joints, site) }
      }
    })
}

pub spec fn is_built_to(design: Design, plant: Plant) -> Bool {
  has_chillers_of(design, plant)
    and has_pumps_of(design, plant)
    and has_halls_of(design, plant)
    and has_parts_of(design, plant)
    and has_joints_of(design, plant)
}
