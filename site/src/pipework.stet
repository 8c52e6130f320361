// Lays the pipes that a design calls for.
import ./design { Design }
import ./names { HallIndex, Main, Part, Site, Tee, Unit, coolers_per_hall }
import ./plant { Hall, Joint, Machine, Plant }

// The halls take turns, so that A, C and E are on the north side and the others are on the south.
pub fn is_north(hall: HallIndex) -> Bool { hall % 2 == 0 }

fn pumps(design: Design) -> List<Unit> { List.filled_by(design.pumps, index => Unit.pump(index)) }

fn chillers(design: Design) -> List<Unit> {
  List.filled_by(design.chillers, index => Unit.chiller(index))
}

fn coolers(hall: HallIndex) -> List<Unit> {
  List.filled_by(coolers_per_hall, index => Unit.cooler(hall, index))
}

// A main's tees, in clockwise order. A branching main ends at the first and the last of them, and a
// ring has one more pipe, which joins those two.
pub fn tees_along(design: Design, main: Main) -> List<Tee> {
  var north = List<Unit>(), south = List<Unit>()
  for hall in 0..design.hall_loads.size {
    edit side = if is_north(hall) { north } else { south }
    side.append(coolers(hall))
  }

  units = match main {
    :pumped => pumps(design).reversed() + chillers(design)
    :supply => south.reversed() + chillers(design).reversed() + north
    :returning => south.reversed() + pumps(design).reversed() + north
  }

  units.map(unit => tee_on(main, unit))
}

fn tee_on(main: Main, unit: Unit) -> Tee {
  inlet = Tee { unit, end: :inlet }
  if inlet.main() == main { inlet } else { Tee { unit, end: :outlet } }
}

// The tees at the start and the end of each of a main's pipes, in clockwise order.
pub fn pipes_along(design: Design, main: Main) -> List<(Tee, Tee)> {
  tees = tees_along(design, main)
  count = if design.layout == :ring { tees.size } else { tees.size - 1 }
  List.filled_by(count, index => (tees[index], tees[(index + 1) % tees.size]))
}

type Builder { design: Design, parts: List<Part> = [], joints: List<Joint> = [] }
  claim every joint in @joints { joint.has_valve == @design.has_valve(joint.site) }

// Returns the part's position, and adds the part if it's new.
fn Builder.place(edit self, part: Part) -> Size {
  if @parts.find(part) is some(position) { return position }
  @parts.push(part)
  @parts.size - 1
}

fn Builder.join(edit self, site: Site, part: Part) {
  a = @place(:tee(site.tee))
  b = @place(part)
  @joints.push(Joint { site, a, b, has_valve: @design.has_valve(site) })
}

fn Builder.add_machines(edit self, units: [Unit], rating: Size) -> List<Machine> {
  var machines = List<Machine>()
  for unit in units {
    (inlet, outlet) = (Tee { unit, end: :inlet }, Tee { unit, end: :outlet })
    part = @place(:machine(unit))
    @join(Site { tee: inlet, arm: :branch }, :machine(unit))
    @join(Site { tee: outlet, arm: :branch }, :machine(unit))
    machines.push(Machine {
      unit,
      part,
      inlet: @place(:tee(inlet)),
      outlet: @place(:tee(outlet)),
      rating,
    })
  }

  machines
}

pub fn build(design: Design) -> Plant {
  claim every joint in result.joints { joint.has_valve == design.has_valve(joint.site) }
  claim result.halls.size == design.hall_loads.size
  claim every index, hall in result.halls { hall.load == design.hall_loads[index] }

  // The machines are the first parts, so that they head the schedule.
  var units = chillers(design) + pumps(design)
  for hall in 0..design.hall_loads.size { units.append(coolers(hall)) }
  var builder = Builder { design, parts: units.map(unit => Part.machine(unit)) }

  built_chillers = builder.add_machines(chillers(design), design.chiller_kw)
  built_pumps = builder.add_machines(pumps(design), design.pump_kw())

  // Either of a hall's coolers can carry its whole load, so the other is a spare.
  var halls = List<Hall>()
  for hall, load in design.hall_loads {
    halls.push(Hall { load, coolers: builder.add_machines(coolers(hall), load) })
  }

  for main in Main.all {
    for (from, to) in pipes_along(design, main) {
      builder.join(Site { tee: from, arm: :after }, :pipe(from))
      builder.join(Site { tee: to, arm: :before }, :pipe(from))
    }
  }

  Plant {
    parts: builder.parts,
    joints: builder.joints,
    pumps: built_pumps,
    chillers: built_chillers,
    halls,
  }
}
