// What no control may do to someone's plant. The controls are found by pressing Tab, so that a new
// one is tried as soon as it's on the page.
import test_tabs { BrowserTab, css, open_tab }
import ./design { Design }
import ./examples { Example, first_design }
import ./isolation { isolate, items_inside }
import ./link { write_link }
import ./pipework { build }
import ./samples { largest, sound, with_jobs }
import ./steps {
  changed_elsewhere, hear_of_a_change, loads, messages, miss_a_change, saved_plant, unreadable,
}

with test_tabs

type Use =
  | press(button: Text)
  | tick(box: Text, is_wanted: Bool)
  | fill(field: Text, entry: Text)
  | choose(menu: Text, item: Text)
  | follow_link

// One chiller and its sockets stand for all that's drawn, and the zoom needs a real browser.
const left_out = ".zoomable :not([aria-label*='CH1'])"

// Works back from the tables, which only show results, to the top of the page.
fn every_use(tab: BrowserTab) -> List<Use> {
  var uses: List<Use> = [:follow_link]
  tab.press_in("Fit valves", "enter")
  tab.press_in(css("[role=tab][aria-selected=true]"), "shift+tab")
  while is_on(tab, "body :not(.reports *)") {
    if not is_on(tab, left_out) { uses.append(uses_of_focused(tab)) }
    if is_on(tab, ".zoomable-frame") { tab.focus("Fit valves") } else { tab.press("shift+tab") }
  }

  expect uses.has(:press("Add a hall")) and uses.has(:choose("Examples", "The lowest bid"))
  uses
}

fn uses_of_focused(tab: BrowserTab) -> List<Use> {
  name = tab.name_of(css(":focus"))
  if is_on(tab, "input") { return [:fill(name, "77")] }
  if is_on(tab, "select") { return [:fill(name, "At machines only")] }
  if is_on(tab, "[role=checkbox]") { return [:tick(name, not tab.is_checked(name))] }
  if not is_on(tab, "[aria-haspopup=menu]") { return [:press(name)] }
  tab.press("enter")
  items = tab.texts(css("[role=menuitem]"))
  tab.press("escape")
  items.map(item => Use.choose(name, item))
}

fn is_on(tab: BrowserTab, selector: Str) -> Bool { tab.count(css("{selector}:focus")) > 0 }

fn can_use(tab: BrowserTab, name: Str) -> Bool { tab.count(name) == 1 and tab.is_enabled(name) }

// Does nothing if the page hasn't got the control, and leaves any question unanswered.
fn Use.try_on(self, tab: BrowserTab) {
  match self {
    :press(button) => if can_use(tab, button) { tab.press_in(button, "enter") }
    :tick(box, is_wanted) => {
      tab.press_in("Fit valves", "enter")
      if can_use(tab, box) and tab.is_checked(box) != is_wanted { tab.press_in(box, "space") }
    }
    :fill(field, entry) => if can_use(tab, field) {
      tab.type(field, entry)
      tab.press("tab")
    }
    :choose(menu, item) => for name in [menu, item] { tab.press_in(name, "enter") }
    :follow_link => tab.visit("/#{write_link(largest)}")
  }
}

// Shows this plant, with a blocked repair and its advice if there is one.
fn start_from(tab: BrowserTab, design: Design) {
  for answer in ["Keep mine", "Cancel"] { Use.press(answer).try_on(tab) }
  hear_of_a_change(tab, design)
  Use.press("Show me one").try_on(tab)
}

// Its sizes are like no other plant's here, and its counts are at their limits.
const own_plant = Design {
  layout: :ring,
  chillers: 1,
  chiller_kw: 911,
  pumps: 6,
  pump_flow: 13,
  hall_loads: [321],
  pattern: :double,
}

// What the settings and their fields show.
fn settings_in(tab: BrowserTab) -> List<Text> {
  fields = ["Valves", "Chiller size in kW", "Pump size in L/s"].map(field => tab.value(field))
  tab.texts(css(".settings :is(output, [aria-pressed=true])")) + fields + loads(tab)
}

// The first newer plant is an example, with the same sizes and loads as the one that's shown.
test "a tab that has fallen behind saves nothing, and meets any edit with the newer plant" {
  set_time_limit(1200s)
  (shown, newer) = each(
    (first_design, Example.dead_ends.design()),
    (Design { ..sound, chillers: 2, pumps: 2, hall_loads: [500] }, own_plant),
  )

  (behind, up_to_date) = (open_tab("/"), open_tab("/", browser: "other"))
  start_from(behind, newer)
  newer_settings = settings_in(behind)
  start_from(behind, shown)
  var harmful = List<Use>()
  for use in every_use(behind) {
    for tab in [behind, up_to_date] { start_from(tab, shown) }
    miss_a_change(behind, newer)
    for tab in [behind, up_to_date] { use.try_on(tab) }
    is_edit = saved_plant(up_to_date) != shown
    is_told = match use {
      :follow_link | :choose("Examples", _) => behind.is_visible("Keep mine")
      else => messages(behind) == [changed_elsewhere]
    }

    Use.press("Keep mine").try_on(behind)
    is_refused = is_told and settings_in(behind) == newer_settings
    if saved_plant(behind) != newer or (is_edit and not is_refused) { harmful.push(use) }
    if not messages(behind).is_empty() { behind.reload() }
  }

  expect harmful == []
}

// Counts the sections of the settings in which two plants differ.
fn sections_changed(a: Design, b: Design) -> Int {
  [
    (a.layout, a.pattern, a.exceptions) != (b.layout, b.pattern, b.exceptions),
    (a.chillers, a.chiller_kw) != (b.chillers, b.chiller_kw),
    (a.pumps, a.pump_flow) != (b.pumps, b.pump_flow),
    a.hall_loads != b.hall_loads,
  ].count(differs => differs)
}

// All that this plant lacks is a spare chiller, so even its remedies change just one section.
test "nothing replaces more than one section of someone's own plant without asking" {
  set_time_limit(1200s)
  tab = open_tab("/")
  start_from(tab, own_plant)
  var harmful = List<Use>()
  for use in every_use(tab) {
    start_from(tab, own_plant)
    use.try_on(tab)
    saved = saved_plant(tab) else panic("a plant is saved")
    if sections_changed(own_plant, saved) > 1 { harmful.push(use) }
  }

  expect harmful == []
}

test "the starting plant never passes for a saved one that couldn't be read, until it's changed" {
  set_time_limit(1200s)
  tab = open_tab("/")
  start_from(tab, first_design)
  var misleading = List<Use>()
  for use in every_use(tab) {
    tab.store(:local, "design", "damaged")
    tab.reload()
    Use.press("Show me one").try_on(tab)
    use.try_on(tab)
    is_unchanged = (saved_plant(tab) else first_design) == first_design
    if tab.is_visible(unreadable) != is_unchanged { misleading.push(use) }
  }

  expect misleading == []
}

// The tags of each job, of its valves and of what's inside them.
fn work_in(design: Design) -> List<List<Text>> {
  plant = build(design)
  design.jobs.map(item => {
    isolation = isolate(plant, item)
    valves = isolation.closed.map(joint => "shut {joint.site.tag()}")
    ([item.tag()] + valves + items_inside(plant, isolation).map(inside => inside.tag())).sorted()
  })
}

test "nothing alters a job's valves or what's inside them, even in a tab that hasn't seen the job" {
  set_time_limit(1200s)
  idle = Design { ..sound, chillers: 2, pumps: 2, hall_loads: [500, 400], pattern: :single }
  busy = with_jobs(idle, ["PT-CH1", "B1", "RP-P2", "SP-A2"])
  tab = open_tab("/")
  start_from(tab, idle)
  var harmful = List<Use>()
  is_seen = each(true, false)
  for use in every_use(tab) {
    start_from(tab, if is_seen { busy } else { idle })
    miss_a_change(tab, busy)
    use.try_on(tab)
    saved = saved_plant(tab) else panic("a plant is saved")
    if not work_in(saved).starts_with(work_in(busy)) { harmful.push(use) }
  }

  expect harmful == []
}
