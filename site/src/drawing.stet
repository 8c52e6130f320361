// The drawing of the plant.
import ./backdrop { Backdrop }
import ./currents { currents }
import ./names { End, Item, Main, Site, Tee, Unit }
import ./pipework { pipes_along, tees_along }
import ./saving
import ./selection
import ./sheet { is_upright, path_through }
import ./symbols { Line, MachineSymbol, ValveSymbol }
import ./wording { describe }
import ./workspace

pub view Drawing(is_fitting: Bool) {
  <svg
    class="drawing"
    class.repairing={workspace.repair is not none}
    viewBox="0 0 {workspace.sheet.width} {workspace.sheet.height}"
    role="group"
    aria-label="Pipework"
  >
    <Backdrop/>
    for main in Main.all { <Pipes main={main}/> }
    for machine in workspace.plant.machines() key machine.unit.tag() {
      <Equipment unit={machine.unit}/>
    }
    for joint in workspace.plant.valves() key joint.site.tag() { <Valve site={joint.site}/> }
    if is_fitting {
      for joint in workspace.plant.joints key joint.site.tag() {
        <Socket site={joint.site} has_valve={joint.has_valve}/>
      }
    }
    for index, joint in workspace.isolation.closed key index {
      <Lock site={joint.site} number={index + 1}/>
    }
  </svg>
}

view Pipes(main: Main) {
  <g class={main.name}>
    for (from, to) in pipes_along(workspace.design, main) key from.unit.tag() {
      <Piece item={:part(:pipe(from))}>
        <Line path={path_through(workspace.sheet.pipe_line(from, to))}/>
      </Piece>
    }
    for tee in tees_along(workspace.design, main) key tee.unit.tag() { <Junction tee={tee}/> }
    <Currents main={main}/>
  </g>
}

view Currents(main: Main) {
  lost = workspace.lost_items.union(workspace.job_items)

  for current in currents(workspace.design, main, lost, workspace.flows)
      key current.from.unit.tag() {
    <path
      class="current"
      class.backward={not current.is_clockwise}
      d={path_through(workspace.sheet.tee_to_tee(current.from, current.to))}
    />
  }
}

view Junction(tee: Tee) {
  middle = workspace.sheet.tee_at(tee)
  joints = workspace.plant.joints.filter(joint => joint.site.tee == tee)
  arms = joints.map(joint => path_through([middle, workspace.sheet.site_at(joint.site)]))

  <Piece item={:part(:tee(tee))}>
    <Line path={arms.join("")}/>
    <circle class="weld" cx={middle.x} cy={middle.y} r="5"/>
  </Piece>
}

view Equipment(unit: Unit) {
  middle = workspace.sheet.machine_at(unit)
  duty = workspace.duties.get(unit) else return

  <Piece item={:part(:machine(unit))}>
    for end in End.all {
      tee = Tee { unit, end }
      stub = path_through([middle, workspace.sheet.site_at(Site { tee, arm: :branch })])
      <g class={tee.main().name}><Line path={stub}/></g>
      if duty is :running(_) {
        <path class="current" class.backward={end == :inlet} d={stub}/>
      }
    }
    <g
      class.running={duty is :running(_)}
      class.cut-off={duty == :cut_off}
      transform="translate({middle.x} {middle.y})"
    >
      <MachineSymbol unit={unit}/>
      if unit is not :cooler(_, _) { <text class="duty" y="36">{duty.label()}</text> }
    </g>
  </Piece>
}

view Valve(site: Site) {
  middle = workspace.sheet.site_at(site)

  <Piece
    item={:valve(site)}
    class.closed={workspace.isolation.closed.any(joint => joint.site == site)}
    class.held={workspace.held_sites.has(site)}
    transform="translate({middle.x} {middle.y})"
  >
    <ValveSymbol is_upright={is_upright(site)}/>
  </Piece>
}

// It lies over a site, and fits a valve there or takes it out.
view Socket(site: Site, has_valve: Bool) {
  fn toggle() {
    saving.change_design(design => design.set_valve(site, not has_valve))
  }

  middle = workspace.sheet.site_at(site)

  <g
    class="socket"
    transform="translate({middle.x} {middle.y})"
    role="checkbox"
    tabindex="0"
    aria-label="Fit {site.tag()}: {describe(:valve(site))}"
    aria-checked={has_valve}
    data-tip="{if has_valve { "Take out" } else { "Fit" }} {site.tag()}"
    on.click={toggle()}
    on.keydown.space.prevent={if not event.repeat { toggle() }}
    on.dblclick={event.stop_propagation()}
  >
    <circle class="spot" r="14"/>
    if not has_valve {
      <circle class="vacancy" r="9"/>
      <path class="vacancy" d="M-4 0H4M0 -4V4"/>
    }
  </g>
}

// A closed valve's number in the plan for the repair.
view Lock(site: Site, number: Int) {
  middle = workspace.sheet.label_at(site)

  <g
    class="lock"
    class.held={workspace.held_sites.has(site)}
    transform="translate({middle.x} {middle.y})"
  >
    <circle r="10"/><text>{number}</text>
  </g>
}

// All that's drawn for one item. Tab stops only at the machines, as there are hundreds of the rest.
view Piece(item: Item, children: view(), ...g) {
  live label = "{item.tag()}: {describe(item)}"
  live is_selected = selection.selected == item

  fn pick() {
    if @is_selected { selection.put_plan_away() } else { selection.select(item) }
  }

  <g
    class="piece"
    class.selected={@is_selected}
    class.lost={workspace.lost_items.has(item)}
    class.in-job={workspace.job_items.has(item)}
    class.blocked={workspace.blocked_items.has(item)}
    class.waiting={workspace.waiting_items.has(item)}
    role="button"
    tabindex={if item is :part(:machine(_)) { 0 } else { -1 }}
    aria-label={@label}
    aria-pressed={@is_selected}
    data-tip={@label}
    on.click={pick()}
    on.keydown.enter={if not event.repeat { pick() }}
    on.keydown.space.prevent={if not event.repeat { pick() }}
    on.dblclick={event.stop_propagation()}
    ...
  >
    children()
  </g>
}
