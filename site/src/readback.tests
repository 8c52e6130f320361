// Reads the whole page back, and compares it with a design. The answers come from a Survey, which
// is proved to match its design, so what's tested here is that the page shows them.
import test_tabs { BrowserTab, css }
import ./cooling { received, share_cooling }
import ./design { Design }
import ./isolation { Isolation, items_inside }
import ./names { Item, hall_letter }
import ./review { Repair }
import ./schedule { Entry }
import ./sheet { Sheet }
import ./steps { labeled, verdict }
import ./survey { Survey }

// `picked` may be something that this plant hasn't got, and then no repair should show.
pub fn expect_page_shows(tab: BrowserTab, survey: Survey, picked: Item?) {
  repair = survey.review.repairs.first_where(it => it.item == picked)
  expect_settings(tab, survey.design)
  expect_verdict(tab, survey)
  expect_drawing(tab, survey)
  expect_marks(tab, survey, repair)
  expect_rooms(tab, survey, repair)
  expect_plan(tab, survey, repair)
  expect_open_table(tab, survey)
}

fn expect_settings(tab: BrowserTab, design: Design) {
  counts = [Int(design.chillers), design.pumps, design.hall_loads.size]
  expect tab.texts(css(".settings output")) == counts.map(count => "{count}")
  expect tab.texts(css(".settings [aria-pressed=true]")) == [design.layout.label]
  expect tab.value(field("Chiller size")) == "{design.chiller_kw}"
  expect tab.value(field("Pump size")) == "{design.pump_flow}"
  for hall, load in design.hall_loads {
    expect tab.value(field("Hall {hall_letter(hall)} load")) == "{load}"
  }
}

fn field(label: Str) -> Text { css(".settings input[aria-label^='{label}']") }

fn expect_verdict(tab: BrowserTab, survey: Survey) {
  (blocked, all) = (survey.review.blocked.size, survey.review.repairs.size)
  expect verdict(tab)
    == if blocked == 0 {
      "Maintainable: All {all} repairs can be done while running."
    } else {
      "Not maintainable: {blocked} of {all} repairs can't be done while running."
    }

  expect tab.count(css(".verdict.passes")) == Int(blocked == 0)
  expect tab.texts(css("[role=tab]"))
    == ["Can't be done while running ({blocked})", "Equipment schedule ({all})"]
}

// As many things in the drawing match the selector as are wanted, and each is one of those.
fn expect_drawn(tab: BrowserTab, selector: Str, wanted: [Text]) {
  expect (selector, tab.count(css(".drawing {selector}"))) == (selector, wanted.size)
  if wanted.is_empty() { return }
  expect (selector, tab.count(css(".drawing {selector}:is({wanted.join(",")})")))
    == (selector, wanted.size)
}

fn expect_drawing(tab: BrowserTab, survey: Survey) {
  (design, sheet) = (survey.design, Sheet(survey.design))
  expect_drawn(tab, ".piece", survey.entries.map(entry => labeled(entry.tag)))
  expect_drawn(tab, ".blocked", survey.review.blocked.map(it => labeled(it.item.tag())))
  valves = survey.plant.valves().map(joint => {
    at = sheet.site_at(joint.site)
    "{labeled(joint.site.tag())}[transform='translate({at.x} {at.y})']"
  })

  expect_drawn(tab, ".piece[transform]", valves)
  expect tab.count(css(".drawing .valve")) == valves.size
  expect tab.texts(css(".caption text")) == [
    "Pumps",
    "{design.pumps} × {design.pump_flow.with_commas()} L/s",
    "Chillers",
    "{design.chillers} × {design.chiller_kw.with_commas()} kW",
  ]
}

fn expect_marks(tab: BrowserTab, survey: Survey, repair: Repair?) {
  isolation = repair?.isolation else Isolation.nothing(survey.plant)
  expect_drawn(tab, ".selected", if repair is some(it) { [labeled(it.item.tag())] } else { [] })
  expect_drawn(tab, ".closed", isolation.closed.map(joint => labeled(joint.site.tag())))
  expect_drawn(tab, ".lost", items_inside(survey.plant, isolation).map(item => labeled(item.tag())))
  expect tab.count(css(".drawing .lock")) == isolation.closed.size
}

fn expect_rooms(tab: BrowserTab, survey: Survey, repair: Repair?) {
  flows = repair?.flows else share_cooling(survey.plant, Isolation.nothing(survey.plant).lost)
  var readings = List<Text>(), short = List<Text>(), delivered = 0, needed = 0
  for hall, load in survey.design.hall_loads {
    kw = received(flows, hall)
    readings.push(if kw == load { "{load.with_commas()} kW" } else { "gets {kw * 100 / load}%" })
    if kw != load { short.push("Hall {hall_letter(hall)}") }
    delivered += kw
    needed += load
  }

  heading = if repair is some(it) { "Repairing {it.item.tag()}" } else { "All valves open" }
  expect tab.texts(css(".room .reading")) == readings
  expect tab.texts(css(".room.short .heading")) == short
  expect tab.texts(css(".total text"))
    == [heading, "{delivered.with_commas()} kW", "delivered, of {needed.with_commas()} needed"]
}

fn expect_plan(tab: BrowserTab, survey: Survey, shown: Repair?) {
  expect tab.count(css(".permit")) == Int(shown is not none)
  repair = shown else return
  outcome = if repair.is_safe { "Can" } else { "Can't" }
  also_lost = items_inside(survey.plant, repair.isolation).filter(item => item != repair.item)
  var meters = List<Text>()
  for hall, load in survey.design.hall_loads {
    meters.push("{received(repair.flows, hall).with_commas()} of {load.with_commas()} kW")
  }

  expect tab.texts(css(".permit :is(h2, .outcome)"))
    == ["Repairing {repair.item.tag()}", "{outcome} be done while running"]
  expect tab.count(css(".outcome.passes")) == Int(repair.is_safe)
  expect tab.count(css(".advice")) == Int(not repair.is_safe)
  expect tab.texts(css(".meters .number")) == meters
  expect tab.texts(css(".to-close code")) == repair.isolation.closed.map(it => it.site.tag())
  expect tab.texts(css(".also-lost li")) == also_lost.map(item => item.tag())
}

const rows_on_a_page = 25

// Whichever page of whichever table is open, it's a whole page of this plant's.
fn expect_open_table(tab: BrowserTab, survey: Survey) {
  is_schedule = tab.has_text(css("[role=tab][aria-selected=true]"), "Equipment schedule")
  wanted = if is_schedule { schedule_rows(survey) } else { blocked_rows(survey) }
  shown = tab.texts(css(".reports tbody tr"))
  if wanted.is_empty() {
    expect shown.is_empty()
  } else {
    expect wanted.chunks(rows_on_a_page).any(page => page == shown)
  }
}

pub fn schedule_rows(survey: Survey) -> List<Text> {
  survey.entries.map(it => row(it, [it.rating, it.to_close, if it.is_safe { "Yes" } else { "No" }]))
}

pub fn blocked_rows(survey: Survey) -> List<Text> {
  survey.entries
    .filter(it => not it.is_safe)
    .sorted_by(it => -it.shortfall)
    .map(it => row(it, [it.to_close, it.short_halls, "{it.shortfall.with_commas()} kW"]))
}

fn row(entry: Entry, rest: [Text]) -> Text {
  "{entry.tag} {entry.kind} {entry.description} {rest.filter(cell => not cell.is_empty()).join(" ")}"
}
