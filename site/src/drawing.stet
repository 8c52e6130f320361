// The drawing of the plant.
import ./names { End, HallIndex, Item, Main, Site, Tee, Unit, hall_letter }
import ./pipework { pipes_along, tees_along }
import ./plant { Machine }
import ./sheet { is_upright, path_through }
import ./symbols { MachineSymbol, Racks, ValveSymbol }
import ./workspace

pub view Drawing() {
  <svg
    class="drawing"
    viewBox="0 0 {workspace.sheet.width} {workspace.sheet.height}"
    role="group"
    aria-label="Pipework"
  >
    <Captions/>
    for hall in 0..workspace.plant.halls.size { <Room hall={hall}/> }
    for main in Main.all { <Pipes main={main}/> }
    for machine in workspace.plant.machines() key machine.unit.tag() {
      <Equipment machine={machine}/>
    }
    for joint in workspace.plant.valves() key joint.site.tag() { <Valve site={joint.site}/> }
  </svg>
}

view Captions() {
  (sheet, design) = (workspace.sheet, workspace.design)
  (pumped, supply) = (sheet.frame(:pumped), sheet.frame(:supply))

  <g class="caption" transform="translate({sheet.machine_at(:pump(0)).x} {supply.top - 44})">
    <text class="heading">"Pumps"</text>
    <text y="20">"{design.pumps} × {design.pump_flow.with_commas()} L/s"</text>
  </g>
  <g class="caption" transform="translate({sheet.machine_at(:chiller(0)).x} {supply.top - 44})">
    <text class="heading">"Chillers"</text>
    <text y="20">"{design.chillers} × {design.chiller_kw.with_commas()} kW"</text>
  </g>

  middle = (pumped.left + pumped.right) / 2

  <text class="main-name returning" x={middle} y={sheet.frame(:returning).top + 22}>"Return"</text>
  <text class="main-name pumped" transform="translate({middle} {sheet.height / 2}) rotate(-90)">
    "Pumped"
  </text>
  <text
    class="main-name supply"
    transform="translate({supply.left + 28} {sheet.height / 2}) rotate(-90)"
  >
    "Supply"
  </text>
}

view Room(hall: HallIndex) {
  middle = workspace.sheet.hall_at(hall)
  load = workspace.plant.halls.get(hall)?.load else return

  <g class="room" transform="translate({middle.x} {middle.y})">
    <rect class="walls" x="-98" y="-46" width="196" height="92" rx="8"/>
    <text class="heading" y="-27">"Hall {hall_letter(hall)}"</text>
    <Racks/>
    <text class="reading" y="30">"{load.with_commas()} kW"</text>
  </g>
}

view Pipes(main: Main) {
  <g class={main.name}>
    for (from, to) in pipes_along(workspace.design, main) key from.unit.tag() {
      <Piece item={:part(:pipe(from))}>
        <Line path={path_through(workspace.sheet.pipe_line(from, to))}/>
      </Piece>
    }
    for tee in tees_along(workspace.design, main) key tee.unit.tag() { <Junction tee={tee}/> }
  </g>
}

view Junction(tee: Tee) {
  middle = workspace.sheet.tee_at(tee)
  joints = workspace.plant.joints.filter(joint => joint.site.tee == tee)
  arms = joints.map(joint => path_through([middle, workspace.sheet.site_at(joint.site)]))

  <Piece item={:part(:tee(tee))}>
    <Line path={arms.join("")}/>
    <circle class="weld" cx={middle.x} cy={middle.y} r="5"/>
  </Piece>
}

view Equipment(machine: Machine) {
  middle = workspace.sheet.machine_at(machine.unit)

  <Piece item={:part(:machine(machine.unit))}>
    for end in End.all {
      tee = Tee { unit: machine.unit, end }
      <g class={tee.main().name}>
        <Line path={path_through([middle, workspace.sheet.site_at(Site { tee, arm: :branch })])}/>
      </g>
    }
    <g class="machine" transform="translate({middle.x} {middle.y})">
      <MachineSymbol unit={machine.unit}/>
    </g>
  </Piece>
}

view Valve(site: Site) {
  middle = workspace.sheet.site_at(site)

  <Piece item={:valve(site)}>
    <g transform="translate({middle.x} {middle.y})">
      <ValveSymbol is_upright={is_upright(site)}/>
    </g>
  </Piece>
}

view Line(path: Str) {
  <path class="halo" d={path}/>
  <path class="line" d={path}/>
}

// All that's drawn for one item.
view Piece(item: Item, children: view()) {
  <g class="piece" aria-label={item.tag()}>children()</g>
}
