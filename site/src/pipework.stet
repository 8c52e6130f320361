// Lays the pipes that a design calls for.
import ./blueprint {
  calls_for_part, calls_for_unit, has_joint_at, has_joints_of, has_parts_of, is_fitted, leads_to,
  has_chillers_of, has_halls_of, has_pumps_of, is_clockwise, is_hall, is_installed, is_on, is_piped,
  main_of,
}
import ./design { Design, HallLoad }
import ./names { HallIndex, Main, Part, Site, Tee, Unit, coolers_per_hall }
import ./plant { Hall, Joint, Machine, Plant }

// The halls take turns, so that A, C and E are on the north side and the others are on the south.
pub fn is_north(hall: HallIndex) -> Bool { hall % 2 == 0 }

fn pumps(design: Design) -> List<Unit> { List.filled_by(design.pumps, index => Unit.pump(index)) }

fn chillers(design: Design) -> List<Unit> {
  List.filled_by(design.chillers, index => Unit.chiller(index))
}

fn coolers(hall: HallIndex) -> List<Unit> {
  List.filled_by(coolers_per_hall, index => Unit.cooler(hall, index))
}

// A main's tees, in clockwise order. A branching main ends at the first and the last of them, and a
// ring has one more pipe, which joins those two.
pub fn tees_along(design: Design, main: Main) -> List<Tee> {
  claim every tee in result { is_on(design, main, tee) }
  claim every tee: Tee {
    if is_on(design, main, tee) { result.has(tee) }
  }

  claim is_clockwise(result)

  var north = List<Unit>(), south = List<Unit>()
  for hall in 0..design.hall_loads.size {
    edit side = if is_north(hall) { north } else { south }
    side.append(coolers(hall))
  }

  units = match main {
    :pumped => pumps(design).reversed() + chillers(design)
    :supply => south.reversed() + chillers(design).reversed() + north
    :returning => south.reversed() + pumps(design).reversed() + north
  }

  units.map(unit => tee_on(main, unit))
}

fn tee_on(main: Main, unit: Unit) -> Tee {
  inlet = Tee { unit, end: :inlet }
  if inlet.main() == main { inlet } else { Tee { unit, end: :outlet } }
}

// The tees at the start and the end of each of a main's pipes, in clockwise order.
pub fn pipes_along(design: Design, main: Main) -> List<(Tee, Tee)> {
  claim every (from, to) in result { main_of(from) == main and is_piped(design, from, to) }
  claim every from: Tee {
    every to: Tee {
      if main_of(from) == main and is_piped(design, from, to) { result.has((from, to)) }
    }
  }

  tees = tees_along(design, main)
  count = if design.layout == :ring { tees.size } else { tees.size - 1 }
  List.filled_by(count, index => (tees[index], tees[(index + 1) % tees.size]))
}

type Builder { design: Design, parts: List<Part> = [], joints: List<Joint> = [] }
  claim @parts.all_distinct(part => part)
  claim every part in @parts { calls_for_part(@design, part) }
  claim every joint in @joints { is_fitted(@design, @parts, joint) }

spec fn Builder.adds_to(self, before: Builder) -> Bool {
  identical(@design, before.design)
    and before.parts.is_prefix_of(@parts)
    and before.joints.is_prefix_of(@joints)
}

spec fn Builder.has_branches(self, unit: Unit) -> Bool {
  has_joint_at(@joints, Site { tee: Tee { unit, end: :inlet }, arm: :branch })
    and has_joint_at(@joints, Site { tee: Tee { unit, end: :outlet }, arm: :branch })
}

spec fn Builder.has_pipe(self, from: Tee, to: Tee) -> Bool {
  has_joint_at(@joints, Site { tee: from, arm: :after })
    and has_joint_at(@joints, Site { tee: to, arm: :before })
}

// Returns the part's position, and adds the part if it's new.
fn Builder.place(edit self, part: Part) -> Size {
  proved require calls_for_part(@design, part)
  claim @adds_to(old self) and @parts.get(result) == some(part)

  if @parts.find(part) is some(position) { return position }
  @parts.push(part)
  @parts.size - 1
}

fn Builder.join(edit self, site: Site, part: Part) {
  proved require leads_to(@design, site, part)
  claim @adds_to(old self)
  claim has_joint_at(@joints, site)

  a = @place(:tee(site.tee))
  b = @place(part)
  @joints.push(Joint { site, a, b, has_valve: @design.has_valve(site) })
}

fn Builder.add_machines(edit self, units: [Unit], rating: Size) -> List<Machine> {
  proved require every unit in units { calls_for_unit(@design, unit) }
  claim @adds_to(old self)
  claim every unit in units { @has_branches(unit) }
  claim result.size == units.size
  claim every index, machine in result { is_installed(@parts, machine, units[index], rating) }

  var machines = List<Machine>()
  for unit in units {
    (inlet, outlet) = (Tee { unit, end: :inlet }, Tee { unit, end: :outlet })
    part = @place(:machine(unit))
    @join(Site { tee: inlet, arm: :branch }, :machine(unit))
    @join(Site { tee: outlet, arm: :branch }, :machine(unit))
    machines.push(Machine {
      unit,
      part,
      inlet: @place(:tee(inlet)),
      outlet: @place(:tee(outlet)),
      rating,
    })
  }

  machines
}

// Either of a hall's coolers can carry its whole load, so the other is a spare.
fn Builder.add_halls(edit self, loads: [HallLoad]) -> List<Hall> {
  proved require loads == @design.hall_loads
  claim @adds_to(old self)
  claim every hall in 0..loads.size {
    @has_branches(:cooler(hall, 0)) and @has_branches(:cooler(hall, 1))
  }

  claim result.size == loads.size
  claim every index, hall in result { is_hall(@parts, hall, index, loads[index]) }

  var halls = List<Hall>()
  for hall, load in loads {
    halls.push(Hall { load, coolers: @add_machines(coolers(hall), load) })
  }

  halls
}

fn Builder.add_pipes(edit self, pipes: [(Tee, Tee)]) {
  proved require every (from, to) in pipes { is_piped(@design, from, to) }
  claim @adds_to(old self)
  claim every (from, to) in pipes { @has_pipe(from, to) }

  for (from, to) in pipes {
    @join(Site { tee: from, arm: :after }, :pipe(from))
    @join(Site { tee: to, arm: :before }, :pipe(from))
  }
}

fn Builder.add_mains(edit self) {
  claim @adds_to(old self)
  claim every from: Tee {
    every to: Tee {
      if is_piped(@design, from, to) { @has_pipe(from, to) }
    }
  }

  for main in Main.all { @add_pipes(pipes_along(@design, main)) }
}

pub fn build(design: Design) -> Plant {
  claim has_joints_of(design, result)
  claim has_parts_of(design, result)
  claim has_chillers_of(design, result)
  claim has_pumps_of(design, result)
  claim has_halls_of(design, result)

  // The machines are the first parts, so that they head the schedule.
  var units = chillers(design) + pumps(design)
  for hall in 0..design.hall_loads.size { units.append(coolers(hall)) }
  var builder = Builder { design, parts: units.map(unit => Part.machine(unit)) }

  built_chillers = builder.add_machines(chillers(design), design.chiller_kw)
  built_pumps = builder.add_machines(pumps(design), design.pump_kw())
  halls = builder.add_halls(design.hall_loads)
  prove every index in 0..design.chillers {
    chillers(design)[index] == :chiller(index) and builder.has_branches(:chiller(index))
  }

  prove every index in 0..design.pumps {
    pumps(design)[index] == :pump(index) and builder.has_branches(:pump(index))
  }

  prove every unit: Unit {
    if calls_for_unit(design, unit) { builder.has_branches(unit) }
  }

  builder.add_mains()
  proof nothing_is_left_out(builder)

  Plant {
    parts: builder.parts,
    joints: builder.joints,
    pumps: built_pumps,
    chillers: built_chillers,
    halls,
  }
}

// Every site is on a machine's branch or at the end of a pipe, and every part meets some site.
proof fn nothing_is_left_out(builder: Builder) {
  require every unit: Unit {
    if calls_for_unit(builder.design, unit) { builder.has_branches(unit) }
  }

  require every from: Tee {
    every to: Tee {
      if is_piped(builder.design, from, to) { builder.has_pipe(from, to) }
    }
  }

  claim every site: Site {
    every part: Part {
      if leads_to(builder.design, site, part) { has_joint_at(builder.joints, site) }
    }
  }

  claim every part: Part {
    if calls_for_part(builder.design, part) { builder.parts.has(part) }
  }
}
