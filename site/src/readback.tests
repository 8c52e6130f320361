// Reads the whole page back, and compares it with a design. The answers come from a Survey, which
// is proved to match its design, so what's tested here is that the page shows them.
import test_tabs { BrowserTab, css }
import ./cooling { received }
import ./design { Design }
import ./isolation { Isolation, items_inside }
import ./jobs { job_on }
import ./names { Item, hall_letter }
import ./outlook { Now, judge, outage_for, waits_for }
import ./review { Repair }
import ./samples { jobs_in }
import ./schedule { Entry }
import ./sheet { Sheet }
import ./shortage { shortage_of }
import ./steps { has_plan, labeled, listed_jobs, verdict }
import ./survey { Survey }
import ./wording { describe_shortage, describe_wait }

// `picked` may be something that this plant hasn't got, and then no repair should show.
pub fn expect_page_shows(tab: BrowserTab, survey: Survey, picked: Item?) {
  repair = survey.review.repairs.first_where(it => it.item == picked)
  expect_settings(tab, survey.design)
  expect_verdict(tab, survey)
  answers = answers_in(survey)
  expect_work(tab, survey, answers)
  expect_drawing(tab, survey)
  expect_marks(tab, survey, repair)
  expect_rooms(tab, survey, repair)
  expect_plan(tab, survey, repair)
  expect_open_table(tab, survey, answers)
}

// What the schedule's Now column should have, which is nothing if there are no jobs.
pub fn answers_in(survey: Survey) -> Map<Item, Now> {
  jobs = jobs_in(survey.design)
  if jobs.is_empty() { return Map() }
  Map.of(survey.review.repairs, repair => (repair.item, judge(survey.plant, jobs, repair).now))
}

fn expect_work(tab: BrowserTab, survey: Survey, answers: Map<Item, Now>) {
  (plant, jobs) = (survey.plant, jobs_in(survey.design))
  waiting = survey.entries.filter(entry => answers.get(entry.item) == :wait)
  inside = Set.of(jobs.flat_map(job => items_inside(plant, job.isolation)))
  held = Set.of(jobs.flat_map(job => job.isolation.closed))
  expect listed_jobs(tab) == jobs.map(job => job.item.tag())
  expect_drawn(tab, ".waiting", waiting.map(entry => labeled(entry.tag)))
  expect_drawn(tab, ".in-job", inside.map(item => labeled(item.tag())))
  expect_drawn(tab, ".piece.held", held.map(joint => labeled(joint.site.tag())))

  var lines = List<Text>()
  if not jobs.is_empty() {
    counted = "{waiting.size} of the other {survey.entries.size - jobs.size}"
    lines.push(
      "With {jobs.size.with_noun("job", "jobs")} under way, {counted} repairs have to wait."
    )
    if describe_shortage(shortage_of(plant, outage_for(plant, jobs).flows)) is some(shortage) {
      lines.push("The work under way leaves {shortage}.")
    }
  }

  expect tab.texts(css(".work > p")) == lines
}

fn expect_settings(tab: BrowserTab, design: Design) {
  counts = [Int(design.chillers), design.pumps, design.hall_loads.size]
  expect tab.texts(css(".settings output")) == counts.map(count => "{count}")
  expect tab.texts(css(".settings [aria-pressed=true]")) == [design.layout.label]
  expect tab.value(field("Chiller size")) == "{design.chiller_kw}"
  expect tab.value(field("Pump size")) == "{design.pump_flow}"
  for hall, load in design.hall_loads {
    expect tab.value(field("Hall {hall_letter(hall)} load")) == "{load}"
  }

  expect tab.count(css(".settings .hall button")) == design.hall_loads.size
  expect tab.count(css(".settings .hall button:disabled")) == Int(design.hall_loads.size == 1)
  expect tab.texts(css(".settings .badge")).map(badge => badge.starts_with("Design: "))
    == List.filled(2, not design.jobs.is_empty())
}

fn field(label: Str) -> Text { css(".settings input[aria-label^='{label}']") }

fn expect_verdict(tab: BrowserTab, survey: Survey) {
  (blocked, all) = (survey.review.blocked.size, survey.review.repairs.size)
  expect verdict(tab)
    == if blocked == 0 {
      "Maintainable: All {all} repairs can be done while running."
    } else {
      "Not maintainable: {blocked} of {all} repairs can't be done while running."
    }

  expect tab.count(css(".verdict.passes")) == Int(blocked == 0)
  expect tab.texts(css("[role=tab]"))
    == ["Can't be done while running ({blocked})", "Equipment schedule ({all})"]
}

// As many things in the drawing match the selector as are wanted, and each is one of those.
fn expect_drawn(tab: BrowserTab, selector: Str, wanted: [Text]) {
  expect (selector, tab.count(css(".drawing {selector}"))) == (selector, wanted.size)
  if wanted.is_empty() { return }
  expect (selector, tab.count(css(".drawing {selector}:is({wanted.join(",")})")))
    == (selector, wanted.size)
}

fn expect_drawing(tab: BrowserTab, survey: Survey) {
  (design, sheet) = (survey.design, Sheet(survey.design))
  expect_drawn(tab, ".piece", survey.entries.map(entry => labeled(entry.tag)))
  expect_drawn(tab, ".blocked", survey.review.blocked.map(it => labeled(it.item.tag())))
  valves = survey.plant.valves().map(joint => {
    at = sheet.site_at(joint.site)
    "{labeled(joint.site.tag())}[transform='translate({at.x} {at.y})']"
  })

  expect_drawn(tab, ".piece[transform]", valves)
  expect tab.count(css(".drawing .valve")) == valves.size
  expect tab.texts(css(".caption text")) == [
    "Pumps",
    "{design.pumps} × {design.pump_flow.with_commas()} L/s",
    "Chillers",
    "{design.chillers} × {design.chiller_kw.with_commas()} kW",
  ]
}

fn expect_marks(tab: BrowserTab, survey: Survey, repair: Repair?) {
  isolation = repair?.isolation else Isolation.nothing(survey.plant)
  expect_drawn(tab, ".selected", if repair is some(it) { [labeled(it.item.tag())] } else { [] })
  expect_drawn(tab, ".closed", isolation.closed.map(joint => labeled(joint.site.tag())))
  expect_drawn(tab, ".lost", items_inside(survey.plant, isolation).map(item => labeled(item.tag())))
  expect tab.count(css(".drawing .lock")) == isolation.closed.size
}

fn expect_rooms(tab: BrowserTab, survey: Survey, repair: Repair?) {
  items = survey.design.jobs + if repair is some(it) { [it.item] } else { [] }
  flows = outage_for(survey.plant, items.map(item => job_on(survey.plant, item))).flows
  var readings = List<Text>(), short = List<Text>(), delivered = 0, needed = 0
  for hall, load in survey.design.hall_loads {
    kw = received(flows, hall)
    readings.push(if kw == load { "{load.with_commas()} kW" } else { "gets {kw * 100 / load}%" })
    if kw != load { short.push("Hall {hall_letter(hall)}") }
    delivered += kw
    needed += load
  }

  heading = match (repair, survey.design.jobs.size) {
    (some(it), _) => "Repairing {it.item.tag()}"
    (none, 0) => "All valves open"
    (none, jobs) => "{jobs.with_noun("job", "jobs")} under way"
  }

  expect tab.texts(css(".room .reading")) == readings
  expect tab.texts(css(".room.short .heading")) == short
  expect tab.texts(css(".total text"))
    == [heading, "{delivered.with_commas()} kW", "delivered, of {needed.with_commas()} needed"]
}

fn expect_plan(tab: BrowserTab, survey: Survey, shown: Repair?) {
  expect has_plan(tab) == (shown is not none)
  repair = shown else return
  jobs = jobs_in(survey.design)
  outlook = judge(survey.plant, jobs, repair)
  outcome = match outlook.now {
    :yes => Text("Can be done while running")
    :wait => describe_wait(waits_for(survey.plant, jobs, repair))
    :no => "Can't be done while running"
    :under_way => "Under way"
  }

  also_lost = items_inside(survey.plant, repair.isolation).filter(item => item != repair.item)
  var meters = List<Text>()
  for hall, load in survey.design.hall_loads {
    meters.push("{received(outlook.outage.flows, hall).with_commas()} of {load.with_commas()} kW")
  }

  expect tab.texts(css(".permit :is(h2, .outcome)")) == ["Repairing {repair.item.tag()}", outcome]
  expect tab.count(css(".outcome.passes")) == Int(outlook.now == :yes)
  expect tab.count(css(".advice")) == Int(outlook.now == :no)
  expect tab.texts(css(".meters .number")) == meters
  expect tab.texts(css(".to-close code")) == repair.isolation.closed.map(it => it.site.tag())
  expect tab.texts(css(".also-lost li")) == also_lost.map(item => item.tag())
}

const rows_on_a_page = 25

// Whichever page of whichever table is open, it's a whole page of this plant's.
fn expect_open_table(tab: BrowserTab, survey: Survey, answers: Map<Item, Now>) {
  is_schedule = tab.has_text(css("[role=tab][aria-selected=true]"), "Equipment schedule")
  wanted = if is_schedule { schedule_rows(survey, answers) } else { blocked_rows(survey) }
  shown = tab.texts(css(".reports tbody tr"))
  if wanted.is_empty() {
    expect shown.is_empty()
  } else {
    expect wanted.chunks(rows_on_a_page).any(page => page == shown)
  }
}

pub fn schedule_rows(survey: Survey, answers: Map<Item, Now> = Map()) -> List<Text> {
  survey.entries.map(it => {
    now = answers.get(it.item)?.label else ""
    row(it, [it.rating, it.to_close, if it.is_safe { "Yes" } else { "No" }, now])
  })
}

pub fn blocked_rows(survey: Survey) -> List<Text> {
  survey.entries
    .filter(it => not it.is_safe)
    .sorted_by(it => -it.shortfall)
    .map(it => row(it, [it.to_close, it.short_halls, "{it.shortfall.with_commas()} kW"]))
}

fn row(entry: Entry, rest: [Text]) -> Text {
  "{entry.tag} {entry.kind} {entry.description} {rest.filter(cell => not cell.is_empty()).join(" ")}"
}
