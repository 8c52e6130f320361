// Steps and readings for the page tests to share.
import json
import test_tabs { BrowserTab, css }
import ./design { Design }
import ./link { write_link }
import ./pipework { build }
import ./samples { largest, roomy, with_jobs }

pub const unreadable = "Your saved plant couldn't be read, so this is the starting plant."
pub const changed_elsewhere = "The plant was changed in another tab. Have a look, and try again."

pub fn enter(tab: BrowserTab, field: Str, text: Str) {
  tab.type(field, text)
  tab.press("enter")
}

// The link to the page's first plant with two valves between tees, and these jobs under way.
pub fn roomy_with(jobs: [Str]) -> Text { "/#{write_link(with_jobs(roomy, jobs))}" }

// The page's own toasts, and whatever Stet says of a field by itself.
pub fn messages(tab: BrowserTab) -> List<Text> {
  tab.texts(css(".toast > :not(button), #notices > *, .field-error"))
}

pub fn verdict(tab: BrowserTab) -> Text { tab.texts(css(".verdict h2, .verdict p")).join(": ") }

// The numbers between the plus and minus buttons, as in "3 chillers, 1 pump, 4 halls".
pub fn equipment(tab: BrowserTab) -> Text {
  counts = tab.texts(css("output")).map(text => text.to_int() else panic("each is a number"))
  [chillers, pumps, halls] = counts else panic("the page has three counts")
  [
    chillers.with_noun("chiller", "chillers"),
    pumps.with_noun("pump", "pumps"),
    halls.with_noun("hall", "halls"),
  ].join(", ")
}

pub fn has_plan(tab: BrowserTab) -> Bool {
  plans = tab.count(css(".permit"))
  expect plans <= 1
  plans == 1
}

pub fn loads(tab: BrowserTab) -> List<Text> {
  letters = ["A", "B", "C", "D", "E", "F"][..tab.count(css(".settings .hall"))]
  letters.map(letter => tab.value("Hall {letter} load in kW"))
}

// Presses "Copy link", and returns the part of the link that holds the plant.
pub fn copied_link(tab: BrowserTab) -> Text {
  tab.click("Copy link")
  copied = tab.copied() else panic("the link was copied")
  expect copied.starts_with("http")
  copied.cut('#').1 else panic("it has a plant")
}

pub fn saved_text(tab: BrowserTab) -> Text? { tab.stored(:local, "design") }

pub fn saved_plant(tab: BrowserTab) -> Design? { json.try_decode<Design>(try saved_text(tab)) }

pub fn saved_jobs(tab: BrowserTab) -> List<Text> {
  design = saved_plant(tab) else panic("a plant is saved")
  design.jobs.map(item => item.tag())
}

// Another tab saves this plant.
pub fn hear_of_a_change(tab: BrowserTab, theirs: Design) {
  tab.store(:local, "design", json.encode(theirs))
}

// Another tab saves this plant while this one is frozen, so it goes on showing the older one.
pub fn miss_a_change(tab: BrowserTab, theirs: Design) {
  tab.store(:local, "design", json.encode(theirs), is_heard: false)
}

// Leaves any question unanswered.
pub fn choose_example(tab: BrowserTab, title: Str) {
  tab.click("Examples")
  tab.click(title)
}

pub fn listed_jobs(tab: BrowserTab) -> List<Text> { tab.texts(css(".work li b")) }

pub fn piece(tag: Str) -> Text { css(".drawing {labeled(tag)}") }

pub fn labeled(tag: Str) -> Text { "[aria-label^=\"{tag}:\"]" }

pub fn pick(tab: BrowserTab, tag: Str) { tab.click(piece(tag)) }

// The middle of a tee's box may be under one of its valves, where a click can't reach it.
pub fn pick_by_key(tab: BrowserTab, tag: Str) { tab.press_in(piece(tag), "enter") }

pub fn start(tab: BrowserTab, tag: Str) {
  pick_by_key(tab, tag)
  tab.click("Start this job")
}

pub fn toggle_valve(tab: BrowserTab, tag: Str) { tab.click(css(".socket{labeled("Fit {tag}")}")) }

// The sorted tags of the things in the drawing that match a selector, once for each time they're
// drawn.
pub fn drawn(tab: BrowserTab, selector: Str) -> List<Text> {
  every_tag = build(largest).items().map(item => item.tag()).sorted()
  drawn_among(tab, selector, every_tag)
}

// A tab can count its elements but can't list their labels, so this looks for them by halves.
fn drawn_among(tab: BrowserTab, selector: Str, tags: [Text]) -> List<Text> {
  count = tab.count(css(".drawing {selector}:is({tags.map(tag => labeled(tag)).join(",")})"))
  if count == 0 or tags.size == 1 { return List.filled(count, tags[0]) }
  half = tags.size / 2
  drawn_among(tab, selector, tags[..half]) + drawn_among(tab, selector, tags[half..])
}
