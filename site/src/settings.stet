// The controls for the plant's machines, halls and pipes.
import icons { Icon }
import widgets/toasts
import ./design { Layout, Pattern, max_chiller_kw, max_hall_load, max_pump_flow }
import ./names { HallIndex, hall_letter, max_halls, max_machines }
import ./presses { SingleClickButton }
import ./saving { change_design }
import ./selection
import ./workspace

pub view Settings() {
  design = workspace.design

  <aside class="settings" aria-label="Design">
    <PipeSettings/>
    <MachineSettings
      kind={:chiller}
      count={design.chillers}
      needed={design.chillers_needed()}
      size={design.chiller_kw}
      on.step={change_design(it => it.chillers += value)}
      on.resize={change_design(it => it.chiller_kw = value)}
    />
    <MachineSettings
      kind={:pump}
      count={design.pumps}
      needed={design.pumps_needed()}
      size={design.pump_flow}
      on.step={change_design(it => it.pumps += value)}
      on.resize={change_design(it => it.pump_flow = value)}
    >
      <small>"Each moves {design.pump_kw().with_commas()} kW, at a 6 °C rise."</small>
    </MachineSettings>
    <HallSettings/>
  </aside>
}

view PipeSettings() {
  design = workspace.design
  is_by_hand = workspace.plant.joints.any(joint => design.exceptions.has(joint.site))
  followed: Pattern? = if is_by_hand { none } else { design.pattern }

  <section>
    <header><h2>"Pipework"</h2></header>
    <div class="segmented" role="group" aria-label="Layout">
      for layout in Layout.all {
        <button
          aria-pressed={design.layout == layout}
          on.click={change_design(it => it.layout = layout)}
        >
          {layout.label}
        </button>
      }
    </div>
    <label class="setting">
      "Valves"
      <select
        value={followed}
        on.change={if value is some(pattern) { change_design(it => it.set_pattern(pattern)) }}
      >
        if is_by_hand { <option value="">"Chosen one by one"</option> }
        for pattern in Pattern.all { <option value={pattern.name}>{pattern.label}</option> }
      </select>
    </label>
  </section>
}

table MachineKind | label: Str | unit: Str | max_size: Int {
  chiller         | "Chiller"  | "kW"      | max_chiller_kw
  pump            | "Pump"     | "L/s"     | max_pump_flow
}

view MachineSettings(
  kind: MachineKind,
  count: Int,
  needed: Int,
  size: Int,
  children: view(),
  on.step: Int,
  on.resize: Int,
) {
  <section>
    <header><h2>"{kind.label}s"</h2><Spares count={count - needed}/></header>
    <div class="setting">
      <Stepper noun={kind.name} count={count} most={max_machines} on.step={on.step(value)}/>
      "×"
      <Amount
        label="{kind.label} size"
        unit={kind.unit}
        amount={size}
        most={kind.max_size}
        on.enter={on.resize(value)}
      />
    </div>
    children()
  </section>
}

view HallSettings() {
  design = workspace.design

  // It takes the focus when the last row goes.
  <section tabindex="-1">
    <header><h2>"Server halls"</h2></header>
    <div class="setting">
      <Stepper
        noun="hall"
        count={design.hall_loads.size}
        most={max_halls}
        on.step={change_design(it => it.set_hall_count(it.hall_loads.size + value))}
      />
      <span class="muted">"{design.load().with_commas()} kW in all"</span>
    </div>
    for hall, load in design.hall_loads key hall {
      <HallRow hall={hall} load={load} count={design.hall_loads.size}/>
    }
    <small>
      "Either of a hall's two coolers can carry it. When cooling is short, halls are served from A onward."
    </small>
  </section>
}

view HallRow(hall: HallIndex, load: Int, count: Int) {
  fn remove() {
    if saving.submit(:remove_hall(hall)) { selection.put_plan_away() }
  }

  <div class="setting hall">
    <label class="setting">
      "Hall {hall_letter(hall)}"
      // The key drops a load that's half typed, since another hall may have moved into this row.
      <Amount
        key={count}
        label="Hall {hall_letter(hall)} load"
        unit="kW"
        amount={load}
        most={max_hall_load}
        on.enter={change_design(it => it.hall_loads[hall] = value)}
      />
    </label>

    // The next hall takes this one's place.
    <SingleClickButton
      class="ghost icon small"
      aria-label="Remove hall {hall_letter(hall)}"
      disabled={count == 1}
      on.press={remove()}
    >
      <Icon name={icons.x}/>
    </SingleClickButton>
  </div>
}

view Amount(label: Str, unit: Str, amount: Int, most: Int, on.enter: Int) {
  // A handler that names `value` isn't run for text that isn't a number. A tied var is none then.
  var typed: Int? = amount
  var entries = 0

  // An entry may be refused, here or by the plant, and then the field goes back to the amount.
  task follow_amount {
    restart on amount, @entries

    @typed = amount
  }

  fn enter() {
    if @typed is some(number) and 1 <= number <= most {
      on.enter(number)
    } else {
      rule = "{label} has to be a whole number from 1 to {most.with_commas()} {unit}."
      toasts.show(rule, kind: :warning)
    }

    @entries += 1
  }

  <span class="input">
    <input
      aria-label="{label} in {unit}"
      inputmode="numeric"
      value={edit @typed}
      on.change={enter()}
    />
    {unit}
  </span>
}

view Stepper(noun: Str, count: Int, most: Int, on.step: Int) {
  <span class="stepper">
    <button class="icon" aria-label="Remove a {noun}" disabled={count <= 1} on.click={on.step(-1)}>
      <Icon name={icons.minus}/>
    </button>
    <output aria-label="Number of {noun}s">{count}</output>
    <button class="icon" aria-label="Add a {noun}" disabled={count >= most} on.click={on.step(1)}>
      <Icon name={icons.plus}/>
    </button>
  </span>
}

view Spares(count: Int) {
  // The count is the design's, though its spare may be out for a job.
  prefix = if workspace.jobs.is_empty() { "" } else { "Design: " }

  if count > 0 {
    <span class="badge success">"{prefix}{count.with_noun("spare", "spares")}"</span>
  } else if count == 0 {
    <span class="badge warning">"{prefix}No spare"</span>
  } else {
    <span class="badge danger">"{prefix}{(-count).with_commas()} too few"</span>
  }
}
