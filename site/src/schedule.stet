// The equipment schedule, which has a line for everything that's drawn.
import csv
import fields
import ./design { kw_per_liter }
import ./names { Item, Site, hall_letter, tags_differ }
import ./outlook { Now }
import ./plant { Plant }
import ./review { Repair, is_true_to }
import ./shortage { left_short, missing_from, shortage_of }
import ./wording { describe }

pub data Entry {
  item: Item,
  tag: Text,
  kind: Text,
  description: Text,
  rating: Text,
  to_close: Text,
  is_safe: Bool,
  short_halls: Text,
  shortfall: Int,
  // Only the schedule of a plant that has jobs gives this. All the rest is about it without them.
  now: Now? = none,
}

pub Entry is fields.Fields

spec fn letter_of(hall: Int) -> [u8] {
  match hall {
    0 => "A"
    1 => "B"
    2 => "C"
    3 => "D"
    4 => "E"
    else => "F"
  }
}

// A line says what was found for its repair.
pub spec fn reports(plant: Plant, repair: Repair, entry: Entry) -> Bool {
  closed = repair.isolation.closed
  entry.item == repair.item
    and entry.tag == repair.item.tag()
    and entry.is_safe == repair.is_safe
    and (if closed.is_empty() {
      entry.to_close == "Drain the whole plant"
    } else {
      entry.to_close == closed.map(joint => joint.site.tag()).join(", ")
    })
    and entry.short_halls
      == left_short(plant, repair.flows, plant.halls.size).map(letter_of).join(", ")
    and entry.shortfall
      == range_list(0, plant.halls.size).sum(hall => missing_from(plant, repair.flows, hall))
}

// A line never says Yes beside a hall that's short, or No without saying who is and by how much.
pub spec fn agrees_with_itself(entry: Entry) -> Bool {
  entry.is_safe == entry.short_halls.is_empty()
    and if entry.is_safe { entry.shortfall == 0 } else { entry.shortfall > 0 }
}

// Each fitted valve's tag is on exactly one line, and no other valve's is on any.
pub spec fn lists_each_valve_once(plant: Plant, entries: [Entry]) -> Bool {
  every site: Site {
    has_valve_there = any joint in plant.joints { joint.site == site and joint.has_valve }
    entries.count(entry => entry.tag == site.tag()) == if has_valve_there { 1 } else { 0 }
  }
}

pub fn entries_for(plant: Plant, repairs: [Repair]) -> List<Entry> {
  require repairs.map(repair => repair.item) == plant.items()
  claim result.map(entry => entry.item) == plant.items()
  claim every index, entry in result { reports(plant, repairs[index], entry) }
  claim every index, entry in result {
    if is_true_to(plant, repairs[index]) { agrees_with_itself(entry) }
  }

  claim lists_each_valve_once(plant, result)

  entries = repairs.map(repair => entry_for(plant, repair))

  // Each fitted valve is the item of one line, and no other valve is that of any.
  prove entries.map(entry => entry.item) == plant.items()
  prove every joint in plant.valves() {
    entries.count(entry => entry.item == :valve(joint.site)) == 1
  }

  prove every entry in entries {
    if entry.item is :valve(site) {
      any joint in plant.valves() { joint.site == site }
    }
  }

  // What holds of the items then holds of the tags, which are what a person reads.
  prove every site: Site {
    entries.count(entry => entry.tag == site.tag())
      == entries.count(entry => entry.item == :valve(site))
  } by {
    tags_count_as_items(entries, site)
  }

  entries
}

proof fn tags_count_as_items(entries: [Entry], site: Site) {
  require every entry in entries { entry.tag == entry.item.tag() }
  claim entries.count(entry => entry.tag == site.tag())
    == entries.count(entry => entry.item == :valve(site))

  // Nothing else has this valve's tag.
  prove every entry in entries { (entry.tag == site.tag()) == (entry.item == :valve(site)) } by {
    tags_differ(entry.item, :valve(site))
  }
}

// The lines for the repairs that can't be done while running.
pub fn blocked_among(entries: [Entry]) -> List<Entry> {
  claim every entry: Entry {
    result.count_of(entry) == if entry.is_safe { 0 } else { entries.count_of(entry) }
  }

  entries.filter(entry => not entry.is_safe)
}

// `answers` has each repair's answer with the jobs out, or is empty if there are none.
pub fn with_answers(entries: [Entry], answers: Map<Item, Now>) -> List<Entry> {
  claim result.size == entries.size
  claim every index, entry in entries {
    result[index] == Entry { ..entry, now: answers.get(entry.item) }
  }

  entries.map(entry => Entry { ..entry, now: answers.get(entry.item) })
}

fn entry_for(plant: Plant, repair: Repair) -> Entry {
  claim reports(plant, repair, result)
  claim if is_true_to(plant, repair) { agrees_with_itself(result) }

  shortage = shortage_of(plant, repair.flows)
  valves = repair.isolation.closed.map(joint => joint.site.tag())
  Entry {
    item: repair.item,
    tag: repair.item.tag(),
    kind: kind_of(repair.item),
    description: describe(repair.item),
    rating: rating_of(plant, repair.item),
    to_close: if valves.is_empty() { "Drain the whole plant" } else { valves.join(", ") },
    is_safe: repair.is_safe,
    short_halls: shortage.halls.map(hall => hall_letter(hall)).join(", "),
    shortfall: shortage.kw,
  }
}

fn kind_of(item: Item) -> Text {
  match item {
    :part(:machine(:chiller(_))) => "Chiller"
    :part(:machine(:pump(_))) => "Pump"
    :part(:machine(:cooler(_, _))) => "Cooler"
    :part(:tee(_)) => "Tee"
    :part(:pipe(_)) => "Pipe"
    :valve(_) => "Valve"
  }
}

fn rating_of(plant: Plant, item: Item) -> Text {
  :part(:machine(unit)) = item else return ""
  machines = plant.machines()
  machine =
    machines.first_where(it => it.unit == unit) else panic("it's one of the plant's machines")
  if unit is :pump(_) {
    "{(machine.rating / kw_per_liter).with_commas()} L/s"
  } else {
    "{machine.rating.with_commas()} kW"
  }
}

const headings: List<Text> = [
  "Tag",
  "Kind",
  "Description",
  "Size",
  "Valves to close",
  "Repair while running",
  "Halls left short",
  "Short by (kW)",
]

fn Entry.cells(self) -> List<Text> {
  answer = if @is_safe { "Yes" } else { "No" }
  var cells: List<Text> = [
    @tag,
    @kind,
    @description,
    @rating,
    @to_close,
    answer,
    @short_halls,
    "{@shortfall}",
  ]
  if @now is some(now) { cells.push(now.label) }
  cells
}

pub fn to_csv(entries: [Entry]) -> Text {
  var writer = csv.Writer.for_people(',')
  has_jobs = entries.any(entry => entry.now is not none)
  writer.write_row(if has_jobs { headings + ["Now"] } else { headings })
  for entry in entries { writer.write_row(entry.cells()) }
  writer.take_text()
}
