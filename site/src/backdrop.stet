// What's on the drawing behind the pipes: the halls, the captions and the total.
import ./cooling { received }
import ./names { HallIndex, hall_letter }
import ./symbols { Racks }
import ./workspace

pub view Backdrop() {
  <Captions/>
  <Total/>
  for index, hall in workspace.plant.halls key index { <Room hall={index} load={hall.load}/> }
  <g transform="translate(76 {workspace.sheet.height - 76})">
    <path class="detail" d="M0 -14L8 12L0 6L-8 12Z"/>
    <text y="-26">"N"</text>
  </g>
}

view Captions() {
  (sheet, design) = (workspace.sheet, workspace.design)
  (pumped, supply) = (sheet.frame(:pumped), sheet.frame(:supply))

  <g class="caption" transform="translate({sheet.machine_at(:pump(0)).x} {supply.top - 44})">
    <text class="heading">"Pumps"</text>
    <text y="20">"{design.pumps} × {design.pump_flow.with_commas()} L/s"</text>
  </g>
  <g class="caption" transform="translate({sheet.machine_at(:chiller(0)).x} {supply.top - 44})">
    <text class="heading">"Chillers"</text>
    <text y="20">"{design.chillers} × {design.chiller_kw.with_commas()} kW"</text>
  </g>

  middle = (pumped.left + pumped.right) / 2

  <text class="main-name returning" x={middle} y={sheet.frame(:returning).top + 22}>"Return"</text>
  <text class="main-name pumped" x={middle} y={pumped.top - 20}>"Pumped"</text>
  <text
    class="main-name supply"
    transform="translate({supply.left + 40} {sheet.height / 2}) rotate(-90)"
  >
    "Supply"
  </text>
}

view Total() {
  live delivered = workspace.flows.sum(flow => Int(flow.kw))
  live load = workspace.design.load()

  ring = workspace.sheet.frame(:supply)

  <g
    class="total"
    class.short={not workspace.shortage.is_empty()}
    transform="translate({(ring.left + ring.right) / 2} {workspace.sheet.height / 2})"
  >
    <text class="heading" y="-44">
      if workspace.repair is some(repair) {
        "Repairing {repair.item.tag()}"
      } else if workspace.jobs.is_empty() {
        "All valves open"
      } else {
        "{workspace.jobs.size.with_noun("job", "jobs")} under way"
      }
    </text>
    <text class="figure">"{@delivered.with_commas()} kW"</text>
    <text y="40">"delivered, of {@load.with_commas()} needed"</text>
  </g>
}

view Room(hall: HallIndex, load: Int) {
  middle = workspace.sheet.hall_at(hall)
  kw = received(workspace.flows, hall)
  is_short = workspace.shortage.halls.has(hall)

  <g class="room" class.short={is_short} transform="translate({middle.x} {middle.y})">
    <rect class="walls" x="-98" y="-46" width="196" height="92" rx="8"/>
    <text class="heading" y="-27">"Hall {hall_letter(hall)}"</text>
    <Racks/>
    <text class="reading" y="30">
      if is_short { "gets {kw * 100 / load}%" } else { "{load.with_commas()} kW" }
    </text>
  </g>
}
