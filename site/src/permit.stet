// The plan for one repair: what to close, what goes with it, and how the halls fare.
import icons { Icon }
import ./advice { RepairAdvice }
import ./cooling { received }
import ./isolation { items_inside }
import ./names { Item, hall_letter }
import ./review { Repair }
import ./wording { describe }
import ./workspace

pub view Permit(repair: Repair) {
  live also_lost =
    items_inside(workspace.plant, repair.isolation).filter(item => item != repair.item)
  live cut_off = workspace.plant.machines()
    .filter(machine => workspace.duties.get(machine.unit) == :cut_off)
    .map(machine => Item.part(:machine(machine.unit)))

  <article class="permit">
    <header>
      <hgroup><h2>"Repairing {repair.item.tag()}"</h2><p>{describe(repair.item)}</p></hgroup>
      <button class="ghost icon" aria-label="Reopen the valves" on.click={workspace.select(none)}>
        <Icon name={icons.x}/>
      </button>
    </header>
    <p class="outcome" class.passes={repair.is_safe} role="status">
      if repair.is_safe { "Can be done while running" } else { "Can't be done while running" }
    </p>
    <HallMeters repair={repair}/>
    if not repair.is_safe { <RepairAdvice item={repair.item}/> }
    <ValvesToClose repair={repair}/>
    <Tags class="also-lost" heading="Lost along with it" items={@also_lost}/>
    <Tags class="left-idle" heading="Outside the valves, but cut off" items={@cut_off}/>
  </article>
}

view HallMeters(repair: Repair) {
  <ul class="meters">
    for index, hall in workspace.plant.halls key index {
      kw = received(repair.flows, index)
      <li class.short={kw < hall.load}>
        <b>"Hall {hall_letter(index)}"</b>
        <span class="meter"><span style.width="{kw * 100 / hall.load}%"></span></span>
        <span class="number">"{kw.with_commas()} of {hall.load.with_commas()} kW"</span>
      </li>
    }
  </ul>
}

view ValvesToClose(repair: Repair) {
  closed = repair.isolation.closed

  <section>
    if closed.is_empty() {
      <p>"No valves can shut this off, so the whole plant has to be drained."</p>
    } else {
      <h3>"Close {closed.size.with_noun("valve", "valves")}"</h3>
      <ol class="to-close">
        for joint in closed key joint.site.tag() {
          <li><code>{joint.site.tag()}</code><span>{describe(:valve(joint.site))}</span></li>
        }
      </ol>
    }
  </section>
}

view Tags(heading: Str, items: [Item], ...section) {
  if items.is_empty() { return }
  <section ...>
    <h3>{heading}</h3>
    <ul class="tags">
      for item in items key item.tag() {
        <li data-tip={describe(item)}><code>{item.tag()}</code></li>
      }
    </ul>
  </section>
}
