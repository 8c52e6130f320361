// The plan for one repair: what to close, what goes with it, and how the halls fare.
import icons { Icon }
import ./remedy_buttons { RepairAdvice }
import ./cooling { received }
import ./handover { HandBack, StartJob }
import ./isolation { items_inside }
import ./names { Item, hall_letter }
import ./outlook { Now, Outlook, as_job, waits_for }
import ./review { Repair }
import ./selection
import ./wording { describe, describe_wait }
import ./workspace

pub view Permit(repair: Repair, outlook: Outlook) {
  live also_lost =
    items_inside(workspace.plant, repair.isolation).filter(item => item != repair.item)
  live cut_off = workspace.plant.machines()
    .filter(machine => workspace.duties.get(machine.unit) == :cut_off)
    .map(machine => Item.part(:machine(machine.unit)))

  <article class="permit">
    <header>
      <hgroup><h2>"Repairing {repair.item.tag()}"</h2><p>{describe(repair.item)}</p></hgroup>
      <button
        class="ghost icon"
        aria-label={if outlook.now == :under_way { "Close the plan" } else { "Reopen the valves" }}
        on.click={selection.put_plan_away()}
      >
        <Icon name={icons.x}/>
      </button>
    </header>
    <Outcome repair={repair} now={outlook.now}/>
    <HallMeters/>
    if outlook.now == :no { <RepairAdvice item={repair.item}/> }
    <ValvesToClose repair={repair} is_started={outlook.now == :under_way}/>
    if outlook.now == :under_way {
      <HandBack job={as_job(repair)}/>
    } else {
      <StartJob job={as_job(repair)} shortage={workspace.shortage}/>
    }
    <Tags class="also-lost" heading="Lost along with it" items={@also_lost}/>
    <Tags class="left-idle" heading="Outside the valves, but cut off" items={@cut_off}/>
  </article>
}

view Outcome(repair: Repair, now: Now) {
  <p
    class="outcome"
    class.passes={now == :yes}
    class.waits={now == :wait}
    class.started={now == :under_way}
    role="status"
  >
    match now {
      :yes => "Can be done while running"
      :wait => "{describe_wait(waits_for(workspace.plant, workspace.jobs, repair))}"
      :no => "Can't be done while running"
      :under_way => "Under way"
    }
  </p>
}

view HallMeters() {
  <ul class="meters">
    for index, hall in workspace.plant.halls key index {
      kw = received(workspace.flows, index)
      <li class.short={workspace.shortage.halls.has(index)}>
        <b>"Hall {hall_letter(index)}"</b>
        <span class="meter"><span style.width="{kw * 100 / hall.load}%"></span></span>
        <span class="number">"{kw.with_commas()} of {hall.load.with_commas()} kW"</span>
      </li>
    }
  </ul>
}

view ValvesToClose(repair: Repair, is_started: Bool) {
  closed = repair.isolation.closed

  <section>
    if closed.is_empty() {
      <p>"No valves can shut this off, so the whole plant has to be drained."</p>
    } else {
      valves = closed.size.with_noun("valve", "valves")
      <h3>
        if is_started { "Holds {valves} shut" } else { "Close {valves}" }
      </h3>
      <ol class="to-close">
        for joint in closed key joint.site.tag() {
          is_held = workspace.held_sites.has(joint.site)
          <li class.held={is_held}>
            <code>{joint.site.tag()}</code>
            <span>{describe(:valve(joint.site))}</span>
            if is_held and not is_started {
              <small class="badge">"Already shut"</small>
            }
          </li>
        }
      </ol>
    }
  </section>
}

view Tags(heading: Str, items: [Item], ...section) {
  if items.is_empty() { return }
  <section ...>
    <h3>{heading}</h3>
    <ul class="tags">
      for item in items key item.tag() {
        <li data-tip={describe(item)}><code>{item.tag()}</code></li>
      }
    </ul>
  </section>
}
