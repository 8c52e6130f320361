// Lays the pipes that a design calls for.
import ./blueprint {
  has_chillers_of, has_halls_of, has_pumps_of, is_clockwise, is_hall, is_installed, is_on, is_piped,
  main_of,
}
import ./design { Design, HallLoad }
import ./names { HallIndex, Main, Part, Site, Tee, Unit, coolers_per_hall, max_halls }
import ./plant { Hall, Joint, Machine, Plant }

// The halls take turns, so that A, C and E are on the north side and the others are on the south.
pub fn is_north(hall: HallIndex) -> Bool { hall % 2 == 0 }

fn pumps(design: Design) -> List<Unit> { List.filled_by(design.pumps, index => Unit.pump(index)) }

fn chillers(design: Design) -> List<Unit> {
  List.filled_by(design.chillers, index => Unit.chiller(index))
}

fn coolers(hall: HallIndex) -> List<Unit> {
  List.filled_by(coolers_per_hall, index => Unit.cooler(hall, index))
}

// A main's tees, in clockwise order. A branching main ends at the first and the last of them, and a
// ring has one more pipe, which joins those two.
pub fn tees_along(design: Design, main: Main) -> List<Tee> {
  claim every tee in result { is_on(design, main, tee) }
  claim every tee: Tee {
    if is_on(design, main, tee) { result.has(tee) }
  }

  claim is_clockwise(result)

  var north = List<Unit>(), south = List<Unit>()
  for hall in 0..design.hall_loads.size {
    edit side = if is_north(hall) { north } else { south }
    side.append(coolers(hall))
  }

  units = match main {
    :pumped => pumps(design).reversed() + chillers(design)
    :supply => south.reversed() + chillers(design).reversed() + north
    :returning => south.reversed() + pumps(design).reversed() + north
  }

  units.map(unit => tee_on(main, unit))
}

fn tee_on(main: Main, unit: Unit) -> Tee {
  inlet = Tee { unit, end: :inlet }
  if inlet.main() == main { inlet } else { Tee { unit, end: :outlet } }
}

// The tees at the start and the end of each of a main's pipes, in clockwise order.
pub fn pipes_along(design: Design, main: Main) -> List<(Tee, Tee)> {
  claim every (from, to) in result { main_of(from) == main and is_piped(design, from, to) }
  claim every from: Tee {
    every to: Tee {
      if main_of(from) == main and is_piped(design, from, to) { result.has((from, to)) }
    }
  }

  tees = tees_along(design, main)
  count = if design.layout == :ring { tees.size } else { tees.size - 1 }
  List.filled_by(count, index => (tees[index], tees[(index + 1) % tees.size]))
}

type Builder { design: Design, parts: List<Part> = [], joints: List<Joint> = [] }
  claim every joint in @joints { joint.has_valve == @design.has_valve(joint.site) }

// Returns the part's position, and adds the part if it's new.
fn Builder.place(edit self, part: Part) -> Size {
  claim (old @parts).is_prefix_of(@parts) and @parts.get(result) == some(part)
  claim @joints == old @joints

  if @parts.find(part) is some(position) { return position }
  @parts.push(part)
  @parts.size - 1
}

fn Builder.join(edit self, site: Site, part: Part) {
  claim (old @parts).is_prefix_of(@parts)

  a = @place(:tee(site.tee))
  b = @place(part)
  @joints.push(Joint { site, a, b, has_valve: @design.has_valve(site) })
}

fn Builder.add_machines(edit self, units: [Unit], rating: Size) -> List<Machine> {
  claim (old @parts).is_prefix_of(@parts)
  claim result.size == units.size
  claim every index, machine in result { is_installed(@parts, machine, units[index], rating) }

  var machines = List<Machine>()
  for unit in units {
    (inlet, outlet) = (Tee { unit, end: :inlet }, Tee { unit, end: :outlet })
    part = @place(:machine(unit))
    @join(Site { tee: inlet, arm: :branch }, :machine(unit))
    @join(Site { tee: outlet, arm: :branch }, :machine(unit))
    machines.push(Machine {
      unit,
      part,
      inlet: @place(:tee(inlet)),
      outlet: @place(:tee(outlet)),
      rating,
    })
  }

  machines
}

// Either of a hall's coolers can carry its whole load, so the other is a spare.
fn Builder.add_halls(edit self, loads: [HallLoad]) -> List<Hall> {
  require loads.size <= max_halls
  claim (old @parts).is_prefix_of(@parts)
  claim result.size == loads.size
  claim every index, hall in result { is_hall(@parts, hall, index, loads[index]) }

  var halls = List<Hall>()
  for hall, load in loads {
    halls.push(Hall { load, coolers: @add_machines(coolers(hall), load) })
  }

  halls
}

fn Builder.add_pipes(edit self, pipes: [(Tee, Tee)]) {
  claim (old @parts).is_prefix_of(@parts)

  for (from, to) in pipes {
    @join(Site { tee: from, arm: :after }, :pipe(from))
    @join(Site { tee: to, arm: :before }, :pipe(from))
  }
}

pub fn build(design: Design) -> Plant {
  claim every joint in result.joints { joint.has_valve == design.has_valve(joint.site) }
  claim has_chillers_of(design, result)
  claim has_pumps_of(design, result)
  claim has_halls_of(design, result)

  // The machines are the first parts, so that they head the schedule.
  var units = chillers(design) + pumps(design)
  for hall in 0..design.hall_loads.size { units.append(coolers(hall)) }
  var builder = Builder { design, parts: units.map(unit => Part.machine(unit)) }

  built_chillers = builder.add_machines(chillers(design), design.chiller_kw)
  built_pumps = builder.add_machines(pumps(design), design.pump_kw())
  halls = builder.add_halls(design.hall_loads)
  for main in Main.all { builder.add_pipes(pipes_along(design, main)) }

  Plant {
    parts: builder.parts,
    joints: builder.joints,
    pumps: built_pumps,
    chillers: built_chillers,
    halls,
  }
}
